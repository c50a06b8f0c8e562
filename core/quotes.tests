// Documents disagree on how to write a quotation mark between quotation marks.

import ./detection { detect }
import ./lexer { Kind, tokenize }
import ./outline { outline_rules, reading }
import ./parser { parse }
import ./style { Style }

test "Oberon's three quotation marks are one terminal" {
  found = detect(`string = """ {character} """ | digit {hexDigit} "X".`)
  expect found.styles == [:wirth]
  expect outline_rules(found.grammar.rules)
    == `string = (('"' character#0.. '"') | (digit hexDigit#0.. 'X'))`

  undefined = found.grammar.undefined_rules()[0]
  expect "{undefined.name} {undefined.uses[0].position}" == "character 1:15"
}

test "three or four quotes are that one mark in both BNF styles" {
  style = each(Style.bnf, Style.ebnf)
  for mark in [`"""`, `""""`] {
    expect reading(style, "<s> ::= {mark} <c> {mark}\n<c> ::= \"x\"") == `s = ('"' c '"'); c = 'x'`
  }

  expect reading(style, "<s> ::= '''") == "s = '''"
}

test "what's between two rows of three quotes is outside quotes" {
  expect reading(:wirth, `s = """hi""" .`) == `s = ('"' hi '"')`
  expect reading(:wirth, `s = '"hi"' .`) == `s = '"hi"'`
  expect reading(:bnf, `<s> ::= """hi"""`) == `s = ('"' 'hi' '"')`

  undefined = parse(`s = """hi""" .`, :wirth).undefined_rules()
  expect undefined.map(rule => "{rule.name} {rule.uses.map(use => use.position)}") == ["hi [1:8]"]
}

const doubled =
  "this quote touches a closing one, so put a space between them or use the other kind"

test reading {
  :wirth, `s = "say ""hi""" .` => "1:11: {doubled}"
  :wirth, `s = ("a""b") .`     => "1:9: {doubled}"
  :wirth, `s = "\"""a" .`      => "1:9: {doubled}"
  :wirth, `s = """" .`         => `s = '"'`
  :wirth, `s = "" .`           => "s = ''"
  :wirth, `s = "a" "b" .`      => "s = ('a' 'b')"
  :w3c, `s ::= "a""b"`         => "s = ('a' 'b')"
  :bnf, `<s> ::= """ +`        => "1:13: this sign has no quotes, though other terminals do"
}

// The terminals of a line, up to any error, and that error's column. It's none if the line has a
// word outside quotes. This is written from README.md.
fn terminals_by_model(line: Str, has_rule: Bool) -> (List<Kind>, Int?)? {
  var found = List<Kind>(), at = 0
  while line.get(at) is some(quote) {
    if quote == 'x' { return none }
    if quote == ' ' {
      at += 1
      continue
    }

    is_ruled = has_rule and quote != '`'
    in_a_row = line.bytes[at..].find_where(byte => byte != quote) else line.size - at
    if is_ruled and in_a_row is 3 | 4 {
      found.push(:terminal(:text(line[at..at + 1])))
      at += in_a_row
      continue
    }

    length = line.bytes[at + 1..].find(quote) else return (found, at + 1)
    found.push(:terminal(:text(line[at + 1..at + 1 + length])))
    at += length + 2
    if is_ruled and line.get(at) == quote { return (found, at + 1) }
  }

  (found, none)
}

test "every short row of quotes gives just the terminals that it should, or an error at its place" {
  (style, chars, has_rule) = each(
    (Style.bnf, `"'x `, true),
    (Style.ebnf, `"'x `, true),
    (Style.wirth, `"'x `, true),
    (Style.wirth, "\"`x ", true),
    (Style.iso, `"'x `, false),
    (Style.w3c, `"'x `, false),
    (Style.python, `"'x `, false),
    (Style.lark, `"x `, false),
  )

  var lines: List<Text> = [""]
  for _ in 0..7 {
    lines = lines.flat_map(line => chars.char_list().map(char => "{line}{char}"))
    for line in lines {
      (terminals, column) = terminals_by_model(line, has_rule) else continue
      tokenized = tokenize(line, style)
      expect (line, tokenized.tokens.map(token => token.kind)) == (line, terminals + [:end])
      expect (line, tokenized.error?.position.column) == (line, column)
    }
  }
}
