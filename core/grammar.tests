import ./parser { parse }
import ./samples { printed_samples }

fn use_at(name: Str, column: Int) -> Use {
  Use { name, in_rule: "top", position: Position { line: 1, column } }
}

test "undefined rules are listed in order, each with all its uses" {
  rules: List<Rule> = [
    Rule { name: "top", body: :text("") },
    Rule { name: "added", body: :text(""), is_only_added_to: true },
  ]
  uses: List<Use> = [use_at("b", 1), use_at("top", 2), use_at("added", 3), use_at("b", 4)]
  mentions = uses.map(use => Mention { use, role: :call(0) })
  expect Grammar.new(rules, mentions).undefined_rules() == [
    UndefinedRule { name: "b", uses: [use_at("b", 1), use_at("b", 4)] },
    UndefinedRule { name: "added", uses: [use_at("added", 3)] },
  ]
}

test "each use in a rule is recorded, at the place where its name is written" (seed: Int) {
  for (style, text) in printed_samples(seed) {
    grammar = parse(text, style)

    var in_rules = List<(Text, Text)>()
    for rule in grammar.rules {
      if rule.is_only_added_to { in_rules.push((rule.name, rule.name)) }
      rule.body.walk(part => if part is :rule(name, _) { in_rules.push((name, rule.name)) })
    }

    expect grammar.uses.map(use => (use.name, use.in_rule)) == in_rules
    lines = text.lines()
    for use in grammar.uses {
      line = lines[use.position.line - 1]
      rest = line.trim_prefix(line.first_chars(use.position.column - 1))
      expect rest.trim_prefix("<").starts_with(use.name)
    }
  }
}
