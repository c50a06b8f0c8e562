fn kinds(text: Str, style: Style) -> List<Kind> {
  tokenize(text, style).tokens.map(token => token.kind)
}

fn set(members: Str) -> Kind {
  :terminal(:chars(CharSet.of(members.char_list()
    .map(c => CharRange { first: Int(c), last: Int(c) }))))
}

test "square brackets are a set in one style and an option in another" {
  expect kinds("[ab]", :w3c) == [set("ab"), :end]
  expect kinds("[ab]", :python)
    == [:mark(:open_optional), :name("ab"), :mark(:close_optional), :end]
}

test "a set has ranges, numbers, and a dash at either end" {
  expect kinds(`[a-c#x30-#x31] [-#\] [+-]`, :w3c) == [set("abc01"), set(`-#\`), set("+-"), :end]
  expect kinds("[^#x1-#x10FFFF] #xA", :w3c)
    == [:terminal(:text("\u{0}")), :terminal(:text("\n")), :end]
}

test "production numbers and constraints aren't sets" {
  expect kinds("[4a] a ::= [12] [ WFC: Legal Character ]\n[12]\nb ::=", :w3c)
    == [:name("a"), :mark(:defines), set("12"), set("12"), :name("b"), :mark(:defines), :end]
}

test "a hyphen is part of a name only between words" {
  expect kinds("a-b - c-'d'", :w3c)
    == [:name("a-b"), :mark(:minus), :name("c"), :mark(:minus), :terminal(:text("d")), :end]
}

test "positions count lines and characters" {
  tokens = tokenize("\u{FEFF}é b # note\r\n\u{A0} <some\n words> c", :python).tokens
  expect tokens.map(token => "{token.position}") == ["1:1", "1:3", "2:3", "3:9", "3:10"]
  expect tokens[2].kind == :terminal(:prose("some words")) and tokens[2].starts_line
}

fn error_in(text: Str) -> Text {
  error = tokenize(text, :w3c).error else return "none"
  "{error.position}: {error.message}"
}

test error_in {
  "a 'b\n'"       => "1:3: this has no closing `'` on its line"
  "a\n /* b"      => "2:2: this has no closing `*/`"
  "[a"            => "1:1: this has no closing `]` on its line"
  "[3 c ::= [01]" => "1:1: this has no closing `]` before `::=`"
  "[z-a]"         => "1:1: this range runs backward"
  "[^]"           => "1:1: this set lists no characters"
  "#x110000"      => "1:1: expected the number of a character, up to hexadecimal 10FFFF"
  "a ;"           => "1:3: `;` means nothing here"
  "\u{1B}"        => "1:1: U+001B means nothing here"
}

// The code points of a terminal that's read as one text, or else the error.
fn codes_in(style: Style, terminal: Str) -> Text {
  tokenized = tokenize(terminal, style)
  if tokenized.error is some(error) { return error.message }
  [:terminal(:text(text)), :end] = tokenized.tokens.map(token => token.kind) else return "no text"
  text.char_list().map(char => Int(char).hex(1)).join(" ")
}

test "each escape is the character that Go and Python take it for" {
  style = each(Style.wirth, Style.lark)
  expect codes_in(style, `"\n\r\t\f\"\\"`) == "a d 9 c 22 5c"
  expect codes_in(style, `"\x7e0\u20Ac0\U0001F6000"`) == "7e 30 20ac 30 1f600 30"
  expect codes_in(style, `"\x00\xFF\uFFFF\U0010FFFF"`) == "0 ff ffff 10ffff"
}

// The character that each escape of one letter or sign is, by Go's specification of a string.
const go_escapes: List<(Char, Int)> = [
  ('a', 0x07),
  ('b', 0x08),
  ('f', 0x0C),
  ('n', 0x0A),
  ('r', 0x0D),
  ('t', 0x09),
  ('v', 0x0B),
  ('\\', 0x5C),
  ('"', 0x22),
]

fn code_of_escape(style: Style, escape: Str) -> Int? {
  codes_in(style, "\"\\{escape}\"").parse_digits(16)
}

test "Wirth's style has just Go's escapes of one character, and Lark's lacks three" {
  for byte in 0..128 {
    char = Char(u8(byte))
    in_go = go_escapes.first_where(escape => escape.0 == char).map(escape => escape.1)
    in_lark = if char is 'a' | 'b' | 'v' { none } else { in_go }
    expect (char, code_of_escape(:wirth, "{char}")) == (char, in_go)
    expect (char, code_of_escape(:lark, "{char}")) == (char, in_lark)
  }
}

test "digits are an escape just if they're three octal ones up to 377, in Wirth's style" {
  for number in 0..1000 {
    (high, middle, low) = (number / 100, number / 10 % 10, number % 10)
    code: Int? = if high < 4 and middle < 8 and low < 8 {
      64 * high + 8 * middle + low
    } else {
      none
    }

    expect (number, code_of_escape(:wirth, number.zero_pad(3))) == (number, code)
    expect code_of_escape(:lark, number.zero_pad(3)) is none
    if number < 100 { expect code_of_escape(:wirth, "{number}") is none }
  }

  expect codes_in(:wirth, `"\1011"`) == "41 31"
}

test codes_in {
  // Only Wirth's and Lark's double quotes have escapes.
  :bnf, `"\n"`                => "5c 6e"
  :ebnf, `'\n'`               => "5c 6e"
  :abnf, `%s"\n"`             => "5c 6e"
  :iso, `"\n"`                => "5c 6e"
  :w3c, `"\n"`                => "5c 6e"
  :python, `"\n"`             => "5c 6e"
  :wirth, `'\n'`              => "5c 6e"
  :lark, `'n'`                => "`'` means nothing here"
  :abnf, `'n'`                => "`'` means nothing here"
  :lark, `"\U00110000"`       => "expected the number of a character, up to hexadecimal 10FFFF"
  :lark, `"\x+1"`             => "expected the number of a character, up to hexadecimal 10FFFF"
  :lark, `"\u00é"`            => "this escape needs 4 hexadecimal digits"
  :lark, `"é"i`               => "a text that ignores case has to be ASCII"
  // ABNF's numbers, whose letters may be in either case.
  :abnf, "%B101.110"          => "5 6"
  :abnf, "%D10.1114111"       => "a 10ffff"
  :abnf, "%Xa.fF"             => "a ff"
  :abnf, `%S"a"`              => "61"
  :abnf, "%d1A"               => "expected the number of a character, up to hexadecimal 10FFFF"
  :abnf, "%x8000000000000000" => "expected the number of a character, up to hexadecimal 10FFFF"
  :abnf, "%s a"               => "expected a quoted text after `%s`"
  :abnf, "%i"                 => "expected a quoted text after `%i`"
  :abnf, "%o7"                => "expected one of b, d, x, s and i after `%`"
  :ebnf, "ϵ"                  => ""
}
