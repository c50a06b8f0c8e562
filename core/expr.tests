fn word(text: Str) -> Expr { :text(text) }

test "nested sequences and choices are flattened" {
  (a, b, c) = (word("a"), word("b"), word("c"))
  expect sequence([a, sequence([b, empty(), c])]) == :sequence([a, b, c])
  expect choice([choice([a, empty()]), c]) == :choice([a, empty(), c])
  expect sequence([a]) == a and choice([a]) == a
}

test "no items match the empty text, and no alternatives match nothing" {
  expect sequence([]) == word("")
  expect choice([]) == :chars(CharSet.of([]))
}

test "a terminal with one spelling is plain text" {
  expect caseless("1+") == word("1+") and caseless("If") == :caseless("if")
  expect code(0x41) == word("A")
  expect code(0xD800) == :chars(CharSet.between(0xD800, 0xD800))
}

test "a rule and a parameter that are spelled alike are renamed together or apart" {
  names = Map<Text, Text>.of_pairs([("x", "y")])
  call = Expr.rule("x", [:parameter("x")])
  expect call.renamed(names) == :rule("y", [:parameter("y")])
  expect call.renamed(names, only: :rules) == :rule("y", [:parameter("x")])
  expect call.renamed(names, only: :parameters) == :rule("x", [:parameter("y")])
}
