// Text that's pasted from a web page may have characters that nobody can see.

import unicode
import ./outline { place_after, reading }
import ./style { Style }

test "an invisible character doesn't become a terminal, or part of a name" {
  style = each(Style.bnf, Style.ebnf)
  (char, code) =
    each(("\u{200B}", "200B"), ("\u{AD}", "00AD"), ("\u{2060}", "2060"), ("\u{FEFF}", "FEFF"))
  expect reading(style, "<a> ::= <b>{char}\n<b> ::= x") == "1:12: U+{code} means nothing here"
  expect reading(style, "<a> ::= <b{char}>") == "1:11: U+{code} means nothing here"
  expect reading(style, "<a> ::= \"x{char}\"") == "a = 'x{char}'"
}

test "only one byte order mark is skipped" {
  expect reading(:bnf, "\u{FEFF}<a> ::= x") == "a = 'x'"
  expect reading(:bnf, "\u{FEFF}\u{FEFF}<a> ::= x") == "1:1: U+FEFF means nothing here"
}

// These have every kind of token, and heads that start a line, follow a rule or are wrapped.
const examples: List<Text> = [
  "<a sum> ::= <a sum> + <b'> | minus <= ε\n<b'> ::= \{ x }+ [ <c\n  d> ]\n<c d>\n ::= y <e> ::=\n",
  "<a> ::= \"x y\" <b>\n<b> ::= \"\" | word \"z\"",
]

fn format_chars() -> List<Char> {
  [0, 0xE0000]
    .flat_map(plane => List.filled_by(0x20000, offset => plane + offset))
    .filter_map(code => Char.of(u32(code)))
    .filter(char => unicode.category(char).label == "Cf")
}

test "any format character is refused at its place and by its code, unless it's in quotes" {
  (style, example) = (each(Style.bnf, Style.ebnf), each(examples))
  formats = format_chars()
  expect formats.size >= 170

  for (at, _) in unicode.char_indices(example + " ") {
    place = place_after(example[..at])
    is_quoted = example[..at].count(`"`) % 2 == 1
    for char in formats {
      text = "{example[..at]}{char}{example[at..]}"
      expected = if is_quoted {
        reading(style, text.replace("{char}", "@")).replace("@", "{char}")
      } else if at == 0 and char == '\u{FEFF}' {
        reading(style, example)
      } else {
        "{place}: U+{Int(char).hex(4).upper_ascii()} means nothing here"
      }

      expect (text, reading(style, text)) == (text, expected)
    }
  }
}

test "an error that a format character didn't cause still comes first" {
  style = each(Style.bnf, Style.ebnf)
  expect reading(style, "a ::= b\u{200B}") == "1:1: expected a name"
  expect reading(style, "<a> ::= b\nSemantics\n<c> ::= \u{200B}").starts_with("2:1: this line")
}
