// Documents disagree on how to write a quotation mark between quotation marks.

import ./detection { detect }
import ./outline { outline_rules, reading }
import ./style { Style }

test "Oberon's three quotation marks are one terminal" {
  found = detect(`string = """ {character} """ | digit {hexDigit} "X".`)
  expect found.styles == [:wirth]
  expect outline_rules(found.grammar.rules)
    == `string = (('"' character#0.. '"') | (digit hexDigit#0.. 'X'))`

  undefined = found.grammar.undefined_rules()[0]
  expect "{undefined.name} {undefined.uses[0].position}" == "character 1:15"
}

test "three or four quotes are that one mark in both BNF styles" {
  style = each(Style.bnf, Style.ebnf)
  for mark in [`"""`, `""""`] {
    expect reading(style, "<s> ::= {mark} <c> {mark}\n<c> ::= \"x\"") == `s = ('"' c '"'); c = 'x'`
  }

  expect reading(style, "<s> ::= '''") == "s = '''"
}

const doubled =
  "this quote touches a closing one, so put a space between them or use the other kind"

test reading {
  :wirth, `s = "say ""hi""" .` => "1:11: {doubled}"
  :wirth, `s = ("a""b") .`     => "1:9: {doubled}"
  :wirth, `s = "\"""a" .`      => "1:9: {doubled}"
  :wirth, `s = """" .`         => `s = '"'`
  :wirth, `s = "" .`           => "s = ''"
  :wirth, `s = "a" "b" .`      => "s = ('a' 'b')"
  :w3c, `s ::= "a""b"`         => "s = ('a' 'b')"
  :bnf, `<s> ::= """ +`        => "1:13: this sign has no quotes, though other terminals do"
}
