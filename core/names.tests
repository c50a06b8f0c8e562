import ./grammar
import ./oracle { Window, accepted }
import ./outline { reading }
import ./parser { parse }
import ./printing
import ./style { Style }

test "a name keeps all its hyphens" {
  undefined = parse("a = b--c\nb-c = a", :abnf).undefined_rules()
  expect undefined.map(rule => rule.name) == ["b--c"]
  expect reading(:abnf, "a = a-\na- = a") == "a = a-; a- = a"
}

// Every name of up to five characters that's an `a`, and then any of these.
fn names_from(chars: Str) -> List<Text> {
  var all: List<Text> = ["a"], longest = all
  for _ in 0..4 {
    longest = longest.flat_map(name => chars.char_list().map(char => "{name}{char}"))
    all.extend(longest)
  }

  all
}

test "names that a style tells apart are each read as they're written" {
  (style, head, chars) = each(
    (Style.bnf, "<top> ::=", "bB1_-'."),
    (Style.ebnf, "<top> ::=", "bB1_-'."),
    (Style.abnf, "top =", "b1-"),
    (Style.iso, "top =", "bB1"),
    (Style.wirth, "top =", "bB1_"),
    (Style.w3c, "top ::=", "bB1_-"),
    (Style.python, "top ::=", "bB1_"),
    (Style.lark, "top:", "b1_"),
  )

  // In the W3C's style, a hyphen at the end is a minus.
  names = names_from(chars).filter(name => style is not :w3c or not name.ends_with("-"))
  uses = names.map(name => if style is :bnf | :ebnf { "<{name}>" } else { name })
  body = if style is :iso { uses.join(", ") + ";" } else { uses.join(" ") }
  expect parse("{head} {body}", style).undefined_rules().map(rule => rule.name) == names
}

const too_long = "this name has more than 256 characters"

test "a name has at most 256 characters" {
  expect reading(:abnf, "b = {"a".repeat(257)}") == "1:5: {too_long}"
  expect reading(:abnf, "b = {"a".repeat(256)}") == "b = {"a".repeat(256)}"
}

test "a huge name is refused before each use in its rule gets a copy" {
  expect reading(:abnf, "{"a".repeat(40_000)} ={" b".repeat(20_000)}") == "1:1: {too_long}"
}

test "rules with the longest names keep them when they need helpers" {
  longest = ["x", "y"].map(last => "a".repeat(255) + last)
  text = longest.map(name => "{name} = \"0\" *\"1\"").join("\n")
  printed = printing.print(parse(text, :abnf).rules, :bnf, 1000)
  again = parse(printed.text, :bnf).rules
  expect printed.renamed.is_empty()
  for name in longest {
    expect accepted(again, name, Window { alphabet: ['0', '1'], max_length: 4 }).keys().sorted()
      == ["0", "01", "011", "0111"]
  }
}

// Each place where a style has a name, which is written `@`.
const places: List<(Style, Text)> = [
  (:bnf, "@ ::= x"),
  (:bnf, "<b> ::= x @"),
  (:ebnf, "@ ::= x"),
  (:ebnf, "<b> ::= [ @ ]"),
  (:abnf, "@ = b"),
  (:abnf, "b = c @ =/ b"),
  (:abnf, "b = 2@"),
  (:iso, "@ = b;"),
  (:iso, "b = c - @;"),
  (:wirth, "b = c . @ = b ."),
  (:wirth, "b = \{ @ } ."),
  (:w3c, "[1] @ ::= b"),
  (:w3c, "b ::= @+"),
  (:python, "@: b"),
  (:python, "b ::= [@]"),
  (:lark, "!@.2: b"),
  (:lark, "b: c !?@: b"),
  (:lark, "b: c !f\{@}: b"),
  (:lark, "%extend @: b"),
  (:lark, "b: f\{@}"),
  (:lark, "f\{x, @}: x"),
]

test "in every style and place, the limit is on the characters that the grammar would hold" {
  (style, pattern) = each(places)

  // Each of these is how part of a name is written, and how it's held.
  var middles: List<(Text, Text)> = [("a", "a"), ("é", "é"), ("𝐚", "𝐚"), ("1", "1")]
  if style is :bnf | :ebnf | :iso { middles.push(("a \u{A0}\n   a", "a a")) }
  if style is :abnf | :w3c { middles.push(("a--a", "a--a")) }

  for (written, held) in middles {
    for length in [255, 256, 257, 1000] {
      start = "z".repeat(length - 50 * held.char_count())
      name = start + written.repeat(50)
      text = pattern.replace("@", if style is :bnf | :ebnf { "<{name} >" } else { name })
      if length <= 256 {
        expect grammar.all_names(parse(text, style).rules).has(start + held.repeat(50))
      } else {
        expect reading(style, text) == "1:{pattern.cut('@').0.size + 1}: {too_long}"
      }
    }
  }
}
