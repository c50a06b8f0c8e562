pub fn kinds(text: Str, style: Style) -> List<Kind> {
  tokenize(text, style).tokens.map(token => token.kind)
}

pub fn set(members: Str) -> Kind {
  :terminal(:chars(CharSet.of(members.char_list()
    .map(c => CharRange { first: Int(c), last: Int(c) }))))
}

test "square brackets are a set in one style and an option in another" {
  expect kinds("[ab]", :w3c) == [set("ab"), :end]
  expect kinds("[ab]", :python)
    == [:mark(:open_optional), :name("ab"), :mark(:close_optional), :end]
}

test "a set has ranges, numbers, and a dash at either end" {
  expect kinds(`[a-c#x30-#x31] [-#\] [+-]`, :w3c) == [set("abc01"), set(`-#\`), set("+-"), :end]
  expect kinds("[^#x1-#x10FFFF] #xA", :w3c)
    == [:terminal(:text("\u{0}")), :terminal(:text("\n")), :end]
}

test "a hyphen is part of a name only between words" {
  expect kinds("a-b - c-'d'", :w3c)
    == [:name("a-b"), :mark(:minus), :name("c"), :mark(:minus), :terminal(:text("d")), :end]
}

test "positions count lines and characters" {
  tokens = tokenize("\u{FEFF}é b # note\r\n\u{A0} <some\n words> c", :python).tokens
  expect tokens.map(token => "{token.position}") == ["1:1", "1:3", "2:3", "3:9", "3:10"]
  expect tokens[2].kind == :terminal(:prose("some words")) and tokens[2].starts_line
}

fn error_in(text: Str) -> Text {
  error = tokenize(text, :w3c).error else return "none"
  "{error.position}: {error.message}"
}

test error_in {
  "a 'b\n'"       => "1:3: this has no closing `'` on its line"
  "a\n /* b"      => "2:2: this has no closing `*/`"
  "[a"            => "1:1: this has no closing `]` on its line"
  "[3 c ::= [01]" => "1:1: this has no closing `]` before `::=`"
  "[z-a]"         => "1:1: this range runs backward"
  "[^]"           => "1:1: this set lists no characters"
  "#x110000"      => "1:1: expected the number of a character, up to hexadecimal 10FFFF"
  "a ;"           => "1:3: `;` means nothing here"
  "\u{1B}"        => "1:1: U+001B means nothing here"
}
