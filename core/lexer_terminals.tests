// Documents disagree on how to write a quotation mark between quotation marks, and on escapes.

import ./detection { detect }
import ./lexer { Kind, tokenize }
import ./outline { outline_rules, reading }
import ./parser { parse }
import ./style { Style }

test "Oberon's three quotation marks are one terminal" {
  found = detect(`string = """ {character} """ | digit {hexDigit} "X".`)
  expect found.styles == [:wirth]
  expect outline_rules(found.grammar.rules)
    == `string = (('"' character#0.. '"') | (digit hexDigit#0.. 'X'))`

  undefined = found.grammar.undefined_rules()[0]
  expect "{undefined.name} {undefined.uses[0].position}" == "character 1:15"
}

test "three or four quotes are that one mark in both BNF styles" {
  style = each(Style.bnf, Style.ebnf)
  for mark in [`"""`, `""""`] {
    expect reading(style, "<s> ::= {mark} <c> {mark}\n<c> ::= \"x\"") == `s = ('"' c '"'); c = 'x'`
  }

  expect reading(style, "<s> ::= '''") == "s = '''"
}

test "what's between two rows of three quotes is outside quotes" {
  expect reading(:wirth, `s = """hi""" .`) == `s = ('"' hi '"')`
  expect reading(:wirth, `s = '"hi"' .`) == `s = '"hi"'`
  expect reading(:bnf, `<s> ::= """hi"""`) == `s = ('"' 'hi' '"')`

  undefined = parse(`s = """hi""" .`, :wirth).undefined_rules()
  expect undefined.map(rule => "{rule.name} {rule.uses.map(use => use.position)}") == ["hi [1:8]"]
}

const doubled =
  "this quote touches a closing one, so put a space between them or use the other kind"

test reading {
  :wirth, `s = "say ""hi""" .` => "1:11: {doubled}"
  :wirth, `s = ("a""b") .`     => "1:9: {doubled}"
  :wirth, `s = "\"""a" .`      => "1:9: {doubled}"
  :wirth, `s = """" .`         => `s = '"'`
  :wirth, `s = "" .`           => "s = ''"
  :wirth, `s = "a" "b" .`      => "s = ('a' 'b')"
  :w3c, `s ::= "a""b"`         => "s = ('a' 'b')"
  :bnf, `<s> ::= """ +`        => "1:13: this sign has no quotes, though other terminals do"
}

// The terminals of a line, up to any error, and that error's column. It's none if the line has a
// word outside quotes. This is written from README.md.
fn terminals_by_model(line: Str, has_rule: Bool) -> (List<Kind>, Int?)? {
  var found = List<Kind>(), at = 0
  while line.get(at) is some(quote) {
    if quote == 'x' { return none }
    if quote == ' ' {
      at += 1
      continue
    }

    is_ruled = has_rule and quote != '`'
    in_a_row = line.bytes[at..].find_where(byte => byte != quote) else line.size - at
    if is_ruled and in_a_row is 3 | 4 {
      found.push(:terminal(:text(line[at..at + 1])))
      at += in_a_row
      continue
    }

    length = line.bytes[at + 1..].find(quote) else return (found, at + 1)
    found.push(:terminal(:text(line[at + 1..at + 1 + length])))
    at += length + 2
    if is_ruled and line.get(at) == quote { return (found, at + 1) }
  }

  (found, none)
}

test "every short row of quotes gives just the terminals that it should, or an error at its place" {
  (style, chars, has_rule) = each(
    (Style.bnf, `"'x `, true),
    (Style.ebnf, `"'x `, true),
    (Style.wirth, `"'x `, true),
    (Style.wirth, "\"`x ", true),
    (Style.iso, `"'x `, false),
    (Style.w3c, `"'x `, false),
    (Style.python, `"'x `, false),
    (Style.lark, `"x `, false),
  )

  var lines: List<Text> = [""]
  for _ in 0..7 {
    lines = lines.flat_map(line => chars.char_list().map(char => "{line}{char}"))
    for line in lines {
      (terminals, column) = terminals_by_model(line, has_rule) else continue
      tokenized = tokenize(line, style)
      expect (line, tokenized.tokens.map(token => token.kind)) == (line, terminals + [:end])
      expect (line, tokenized.error?.position.column) == (line, column)
    }
  }
}

// The code points of a terminal that's read as one text, or else the error.
fn codes_in(style: Style, terminal: Str) -> Text {
  tokenized = tokenize(terminal, style)
  if tokenized.error is some(error) { return error.message }
  [:terminal(:text(text)), :end] = tokenized.tokens.map(token => token.kind) else return "no text"
  text.char_list().map(char => Int(char).hex(1)).join(" ")
}

test "each escape is the character that Go and Python take it for" {
  style = each(Style.wirth, Style.lark)
  expect codes_in(style, `"\n\r\t\f\"\\"`) == "a d 9 c 22 5c"
  expect codes_in(style, `"\x7e0\u20Ac0\U0001F6000"`) == "7e 30 20ac 30 1f600 30"
  expect codes_in(style, `"\x00\xFF\uFFFF\U0010FFFF"`) == "0 ff ffff 10ffff"
}

// The character that each escape of one letter or sign is, by Go's specification of a string.
const go_escapes: List<(Char, Int)> = [
  ('a', 0x07),
  ('b', 0x08),
  ('f', 0x0C),
  ('n', 0x0A),
  ('r', 0x0D),
  ('t', 0x09),
  ('v', 0x0B),
  ('\\', 0x5C),
  ('"', 0x22),
]

fn code_of_escape(style: Style, escape: Str) -> Int? {
  codes_in(style, "\"\\{escape}\"").parse_digits(16)
}

test "Wirth's style has just Go's escapes of one character, and Lark's lacks three" {
  for byte in 0..128 {
    char = Char(u8(byte))
    in_go = go_escapes.first_where(escape => escape.0 == char).map(escape => escape.1)
    in_lark = if char is 'a' | 'b' | 'v' { none } else { in_go }
    expect (char, code_of_escape(:wirth, "{char}")) == (char, in_go)
    expect (char, code_of_escape(:lark, "{char}")) == (char, in_lark)
  }
}

test "digits are an escape just if they're three octal ones up to 377, in Wirth's style" {
  for number in 0..1000 {
    (high, middle, low) = (number / 100, number / 10 % 10, number % 10)
    code: Int? = if high < 4 and middle < 8 and low < 8 {
      64 * high + 8 * middle + low
    } else {
      none
    }

    expect (number, code_of_escape(:wirth, number.zero_pad(3))) == (number, code)
    expect code_of_escape(:lark, number.zero_pad(3)) is none
    if number < 100 { expect code_of_escape(:wirth, "{number}") is none }
  }

  expect codes_in(:wirth, `"\1011"`) == "41 31"
}

test codes_in {
  // Only Wirth's and Lark's double quotes have escapes.
  :bnf, `"\n"`                => "5c 6e"
  :ebnf, `'\n'`               => "5c 6e"
  :abnf, `%s"\n"`             => "5c 6e"
  :iso, `"\n"`                => "5c 6e"
  :w3c, `"\n"`                => "5c 6e"
  :python, `"\n"`             => "5c 6e"
  :wirth, `'\n'`              => "5c 6e"
  :lark, `'n'`                => "`'` means nothing here"
  :abnf, `'n'`                => "`'` means nothing here"
  :lark, `"\U00110000"`       => "expected the number of a character, up to hexadecimal 10FFFF"
  :lark, `"\x+1"`             => "expected the number of a character, up to hexadecimal 10FFFF"
  :lark, `"\u00é"`            => "this escape needs 4 hexadecimal digits"
  :lark, `"é"i`               => "a text that ignores case has to be ASCII"
  // ABNF's numbers, whose letters may be in either case.
  :abnf, "%B101.110"          => "5 6"
  :abnf, "%D10.1114111"       => "a 10ffff"
  :abnf, "%Xa.fF"             => "a ff"
  :abnf, `%S"a"`              => "61"
  :abnf, "%d1A"               => "expected the number of a character, up to hexadecimal 10FFFF"
  :abnf, "%x8000000000000000" => "expected the number of a character, up to hexadecimal 10FFFF"
  :abnf, "%s a"               => "expected a quoted text after `%s`"
  :abnf, "%i"                 => "expected a quoted text after `%i`"
  :abnf, "%o7"                => "expected one of b, d, x, s and i after `%`"
  :ebnf, "ϵ"                  => ""
}
