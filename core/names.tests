import ./outline { reading }
import ./parser { parse }
import ./style { Style }

test "a name keeps all its hyphens" {
  undefined = parse("a = b--c\nb-c = a", :abnf).undefined_rules()
  expect undefined.map(rule => rule.name) == ["b--c"]
  expect reading(:abnf, "a = a-\na- = a") == "a = a-; a- = a"
}
