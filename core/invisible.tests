// Text that's pasted from a web page may have characters that nobody can see.

import ./outline { reading }
import ./style { Style }

test "an invisible character doesn't become a terminal, or part of a name" {
  style = each(Style.bnf, Style.ebnf)
  (char, code) =
    each(("\u{200B}", "200B"), ("\u{AD}", "00AD"), ("\u{2060}", "2060"), ("\u{FEFF}", "FEFF"))
  expect reading(style, "<a> ::= <b>{char}\n<b> ::= x") == "1:12: U+{code} means nothing here"
  expect reading(style, "<a> ::= <b{char}>") == "1:11: U+{code} means nothing here"
  expect reading(style, "<a> ::= \"x{char}\"") == "a = 'x{char}'"
}

test "only one byte order mark is skipped" {
  expect reading(:bnf, "\u{FEFF}<a> ::= x") == "a = 'x'"
  expect reading(:bnf, "\u{FEFF}\u{FEFF}<a> ::= x") == "1:1: U+FEFF means nothing here"
}
