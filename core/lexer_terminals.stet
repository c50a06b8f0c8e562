// Terminals in quotes, their escapes, and the numbers and ranges that stand for characters.

part of lexer

type Radix = Int where 2 <= it <= 16

const hex_digits = ascii_set("0123456789abcdefABCDEF")

fn Lexer.eat_terminal(edit self) -> Expr? {
  claim if succeeds { result is none or @is_past(old self) }

  if @style.notation().prose is some(:between(open, close)) and @input.eat(open) {
    return :prose(on_one_line(@eat_through(close)))
  }

  match @style {
    :abnf => @eat_abnf_terminal()
    :w3c => @eat_text() else @eat_w3c_terminal()
    :lark => @eat_lark_terminal()
    :bnf | :ebnf | :iso | :wirth | :python => @eat_text()
  }
}

fn Lexer.eat_text(edit self) -> Expr? { :text(try @eat_quoted()) }

fn Lexer.caseless(self, text: Str) -> Expr {
  // Tools disagree about the other letters' cases.
  if not text.bytes.is_ascii() { fail @error("a text that ignores case has to be ASCII") }
  expr.caseless(text)
}

fn Lexer.eat_quoted(edit self) -> Text? {
  claim if succeeds { result is none or @is_past(old self) }

  quote = try @input.peek()
  if not @style.notation().quotes.contains("{quote}") { return none }
  @has_quotes = true
  if @style.notation().has_quoted_quotes and quote != '`' and @eat_quoted_quote(quote) {
    return "{quote}"
  }

  _ = @input.next()
  var text = ""
  loop {
    char = @eat_char_before("{quote}")
    if char == quote { return text }
    is_escape = char == '\\' and quote == '"' and @style.notation().has_escapes
    text.push_char(if is_escape { @eat_escape() } else { char })
  }
}

// Consumes Oberon's `"""` or Wirth's `""""`, if a terminal starts so. Any other quotes that touch
// are refused, since `"a""b"` is one text in some documents and two in others.
fn Lexer.eat_quoted_quote(edit self, quote: Char) -> Bool {
  claim if succeeds and result { @is_past(old self) }

  if @previous == quote {
    fail @error(
      "this quote touches a closing one, so put a space between them or use the other kind"
    )
  }

  var ahead = @input
  if ahead.eat_chars_while(char => char == quote).size is not 3 | 4 { return false }
  @input = ahead
  true
}

fn Lexer.eat_escape(edit self) -> Char {
  is_go = @style is :wirth
  if is_go and @input.peek() is some('0'..='7') { return @eat_octal_escape() }

  match @eat_char_before(`"`) {
    'a' if is_go => '\u{7}'
    'b' if is_go => '\u{8}'
    'v' if is_go => '\u{B}'
    'n' => '\n'
    'r' => '\r'
    't' => '\t'
    'f' => '\u{C}'
    '"' => '"'
    '\\' => '\\'
    'x' => @eat_hex_escape(2)
    'u' => @eat_hex_escape(4)
    'U' => @eat_hex_escape(8)
    else => fail @error("this text has an escape that isn't known")
  }
}

fn Lexer.eat_octal_escape(edit self) -> Char {
  number: Text = @input.rest.first_chars(3)
  _ = @input.eat(number)
  if number.size == 3 and number.parse_digits(8) is some(value) and u8.of(value) is some(byte) {
    return Char(byte)
  }

  fail @error("this escape needs 3 octal digits, up to 377")
}

fn Lexer.eat_hex_escape(edit self, size: Int) -> Char {
  number: Text = @input.rest.first_chars(size)
  if number.size != size { fail @error("this escape needs {size} hexadecimal digits") }
  _ = @input.eat(number)
  Char.of(u32(@code_of(number, 16))) else fail @error("a surrogate can't be part of a text")
}

// Consumes a character of a terminal. One that ran over lines would swallow the rules below it.
fn Lexer.eat_char_before(edit self, close: Str) -> Char {
  if @input.next() is some(char) and char != '\n' { return char }
  fail @error("this has no closing `{close}` on its line")
}

fn Lexer.code_of(self, number: Str, radix: Radix) -> Code {
  if number.parse_digits(radix) is some(value) and Code.of(value) is some(code) { return code }
  fail @error("expected the number of a character, up to hexadecimal 10FFFF")
}

fn Lexer.range_of(self, first: Code, last: Code) -> CharRange {
  if first > last { fail @error("this range runs backward") }
  CharRange { first, last }
}

fn Lexer.eat_code(edit self, radix: Radix) -> Code {
  number = @input.eat_while(hex_digits)
  @code_of(number, radix)
}
