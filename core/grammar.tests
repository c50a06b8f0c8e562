fn use_at(name: Str, column: Int) -> Use {
  Use { name, in_rule: "top", position: Position { line: 1, column } }
}

test "undefined rules are listed in order, each with all its uses" {
  rules: List<Rule> = [
    Rule { name: "top", body: :text("") },
    Rule { name: "added", body: :text(""), is_only_added_to: true },
  ]
  uses: List<Use> = [use_at("b", 1), use_at("top", 2), use_at("added", 3), use_at("b", 4)]
  expect Grammar.new(rules, uses).undefined_rules() == [
    UndefinedRule { name: "b", uses: [use_at("b", 1), use_at("b", 4)] },
    UndefinedRule { name: "added", uses: [use_at("added", 3)] },
  ]
}
