import ./gaps { Gap, Inexpressible }
import ./oracle { Window, accepted }
import ./outline { outline_rules }
import ./parser { parse }
import ./samples { has_too_long_name, sample, with_long_names }
import ./style { Style }

pub fn as_rules(productions: [Production]) -> List<Rule> {
  var alternatives = Map<Text, List<Expr>>()
  for production in productions {
    items = production.symbols.map(symbol => match symbol {
      :rule(name) => Expr.rule(name, [])
      :text(text) => Expr.text(text)
      :chars(set) => Expr.chars(set)
      :prose(words) => Expr.prose(words)
    })

    alternatives.get_or_insert(production.name, []).push(:sequence(items))
  }

  alternatives.map((name, all) => Rule { name, body: :choice(all) })
}

fn lowered(style: Style, text: Str) -> Text {
  outline_rules(as_rules(lower(parse(text, style).rules, 1000)))
}

test lowered {
  :abnf, `a = ["x1"] <words> b`     => "a = ((a_1 <words> b)); a_1 = (([88-88 120-120] '1') | ())"
  :abnf, "a = <Any Word> <any> B c" => "a = ((<Any Word> <any> B c))"
  :iso, `a = b, 0 * (c - "xy");`    => "a = ((b))"
  :lark, `a: some{"x"} some{x}: x+` => "a = ((some_1)); some_1 = (('x' some_2)); some_2 = (('x' some_2) | ())"
}

test "every construct that can't be lowered is reported" {
  rules = parse("a ::= b - 'if' b ::= [a-z]+ c ::= (b - a)*", :w3c).rules
  gaps: List<Gap> = [
    Gap { rule: "a", construct: :exception },
    Gap { rule: "c", construct: :exception },
  ]
  expect lower(rules, 1000) fails Inexpressible { gaps }
}

test "a rule that's only added to is reported, along with any other gaps" {
  addition = Gap { rule: "b", construct: :addition }
  expect lower(parse("a = \"(\" b \")\"\nb =/ \"x\"", :abnf).rules, 1000) fails Inexpressible {
    gaps: [addition],
  }

  expect lower(parse("a: f\{b}\n%extend b: \"x\"", :lark).rules, 1000) fails Inexpressible {
    gaps: [addition, Gap { rule: "a", construct: :parameters }],
  }
}

test "additions are lowered with their definition, which may be a core rule" {
  expect lowered(:abnf, "a = \"(\" b \")\"\nb =/ \"x\"\nb = \"y\"")
    == "a = (('(' b ')')); b = (([88-88 120-120]) | ([89-89 121-121]))"
  expect lowered(:abnf, "a = DIGIT\nDIGIT =/ \"x\"")
    == "a = ((DIGIT)); DIGIT = (([48-57]) | ([88-88 120-120]))"
}

test "huge and nested counts stay small" {
  most = Int.max_value()
  expect lower(parse("a = {most / 2}*{most}b", :abnf).rules, 0).size < 400
  expect lower(parse("a = {"3*8(".repeat(150)}b{")".repeat(150)}", :abnf).rules, 0).size < 2000
}

// Returns false if the rules can't be lowered.
pub fn compare_lowered(rules: [Rule], window: Window) -> Bool {
  productions = lower(rules, 100_000) catch Inexpressible { gaps } {
    for gap in gaps {
      is_added_to = rules.any(rule => rule.name == gap.rule and rule.is_only_added_to)
      expect gap.construct is :exception | :endless_arguments | :parameters
        or gap.construct is :addition and is_added_to
    }

    return false
  }

  plain = as_rules(productions)
  expect not has_too_long_name(plain)
  for rule in rules.filter(each => each.parameters.is_empty()) {
    expect accepted(plain, rule.name, window) == accepted(rules, rule.name, window)
  }

  true
}

test "lowering keeps the strings that each rule accepts" (seed: Int) {
  var compared = 0
  for index in 0..20 {
    grammar = sample(seed, index)
    as_defined = grammar.rules.map(rule => Rule { ..rule, is_only_added_to: false })
    if as_defined != grammar.rules { _ = compare_lowered(grammar.rules, grammar.window) }
    if compare_lowered(as_defined, grammar.window) { compared += 1 }
  }

  expect compared >= 8
}

test "that also holds if the names leave no room for a helper's number" (seed: Int) {
  grammar = with_long_names(sample(seed, 0), seed)
  _ = compare_lowered(grammar.rules, grammar.window)
}
