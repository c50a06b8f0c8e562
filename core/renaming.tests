import ./outline { outline_rules }
import ./parser { parse }

fn renamed(style: Style) -> Text {
  rules = parse("<a b> ::= <ab> <a-b> <a_b> <AB> <digit> <2nd> <é'>", :bnf).rules
  new_names = choose_names(rules, grammar.all_names(rules), style)
  outline_rules(rules.map(rule => rename_rule(rule, new_names)))
}

test renamed {
  :bnf   => "a b = (ab a-b a_b AB digit 2nd é')"
  :abnf  => "a-b-2 = (ab a-b a-b-3 AB-2 digit-2 rule-2nd rule)"
  :iso   => "a b = (ab 2 a b 3 a b 4 AB digit rule 2nd é)"
  :wirth => "a_b_2 = (ab a_b_3 a_b AB digit rule_2nd é)"
  :w3c   => "a_b_2 = (ab a-b a_b AB digit rule_2nd é)"
  :lark  => "a_b_2 = (ab a_b_3 a_b ab_2 digit rule_2nd rule)"
}
