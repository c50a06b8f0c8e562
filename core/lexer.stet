// Splits a text into tokens, in the way that one style does. This file has the steps that all the
// styles share, and each part has one subject or one style's own notation.

part lexer_comments
part lexer_terminals
part lexer_bare
part lexer_invisible
part lexer_abnf
part lexer_w3c
part lexer_lark

// No text may crash a caller, so each index and conversion here has to be proved.
must only panic explicitly

import scan { Scanner }
import unicode
import ./char_set { CharRange, CharSet, Code }
import ./expr { Count, Expr }
import ./grammar { Position }
import ./names { is_word_char }
import ./style { Mark, Style }

pub data SyntaxError { style: Style, position: Position, message: Text }

SyntaxError is Shown {
  fn text(self) -> Text { "{@position}: {@message} (in {@style.title})" }
}

internal type Natural = Int where it >= 0

internal type Kind = name(Text) | terminal(Expr) | number(Natural) | count(Count) | mark(Mark) | end

internal data Token {
  kind: Kind,
  position: Position,
  starts_line: Bool,
  // If it runs over lines, the least indentation of those after its first.
  later_indent: Int?,
  // The first `/* */` comment between the previous token and this one.
  comment: Text?,
  // It's one of the W3C's sets, but may be meant as the next rule's number. See lexer_w3c.stet.
  is_stray_number: Bool,
}

type Lexer {
  style: Style,
  input: Scanner,
  // Where the token or comment that's being read began, as an offset and as a position.
  start: Size = 0,
  position: Position = Position { line: 1, column: 1 },
  starts_line: Bool = true,
  is_first_token: Bool = true,
  // The character just before that place.
  previous: Char = '\n',
  // In the W3C's style, the first rule has a production number.
  is_numbered: Bool = false,
  // In the BNF styles, terminals with quotes rule out signs without them.
  has_quotes: Bool = false,
  first_bare_sign: Position? = none,
}
  claim @start <= @input.text.size
  claim every method { @input.remaining() <= old @input.remaining() }

spec fn Lexer.is_past(self, earlier: Lexer) -> Bool {
  @input.remaining() < earlier.input.remaining()
}

const digits = ascii_set("0123456789")

// The last token is always :end. If there's an error, the tokens before it are still returned,
// since the parser may find an earlier one in them.
internal data Tokenized { tokens: List<Token>, error: SyntaxError? }

internal spec fn has_end(tokens: [Token]) -> Bool {
  tokens.size > 0 and tokens[tokens.size - 1].kind is :end
}

internal fn tokenize(text: Str, style: Style) -> Tokenized {
  claim has_end(result.tokens)
  claim terminates

  // From here on, only a line feed ends a line.
  lines = text.trim_prefix("\u{FEFF}").replace("\r\n", "\n").replace("\r", "\n")
  var lexer = Lexer { style, input: scan.new(lines) }
  var tokens = List<Token>()
  lexer.read_all(edit tokens) catch error {
    tokens.truncate(lexer.count_before_error(tokens))
    tokens.push(lexer.token(:end, none))
    return Tokenized { tokens, error }
  }

  Tokenized { tokens, error: none }
}

fn Lexer.read_all(edit self, edit tokens: List<Token>) {
  loop {
    decreases @input.remaining()

    comment = @skip_to_token()
    kind = @eat_token()
    tokens.push(@token(kind, comment))
    if kind is :end { return @check_bare_signs() }
    @starts_line = false
    @is_first_token = false
  }
}

fn Lexer.token(self, take kind: Kind, take comment: Text?) -> Token {
  written = @input.text_since(@start)
  Token {
    kind,
    position: @position,
    starts_line: @starts_line,
    later_indent: later_indent_of(written),
    comment,
    is_stray_number: @style is :w3c and @is_stray_number(written),
  }
}

fn later_indent_of(token: Str) -> Int? {
  lines = (try token.cut('\n').1).split('\n').filter(line => not unicode.trim(line).is_empty())
  lines.map(line => unicode.split_prefix_where(line, is_space).0.char_count()).min()
}

fn Lexer.error(self, message: Str) -> SyntaxError {
  SyntaxError { style: @style, position: @position, message }
}

// Brings the position up to date, which takes one pass over the text in all.
fn Lexer.mark_start(edit self) {
  for char in @input.text_since(@start).chars {
    if char == '\n' {
      @position.line += 1
      @position.column = 1
      @starts_line = true
    } else {
      @position.column += 1
    }

    @previous = char
  }

  @start = @input.offset()
}

// Text that's copied from a web page is often laid out with no-break spaces, so a space is any of
// Unicode's. Test characters for that, since bytes, `words` and `trim` only know ASCII's.
fn is_space(char: Char) -> Bool { char.is_space() }

fn is_space_in_line(char: Char) -> Bool { is_space(char) and char != '\n' }

// Skips whatever has no meaning, and returns the words of the first `/* */` comment in it.
fn Lexer.skip_to_token(edit self) -> Text? {
  var first_comment: Text? = none
  loop {
    decreases @input.remaining()

    _ = @input.eat_chars_while(is_space)
    @mark_start()
    if @eat_block_comment() is some(comment) {
      if first_comment is none { first_comment = on_one_line(comment) }
      continue
    }

    has_skipped = @skip_line_comment()
      or @skip_nested_comment()
      or (@style is :w3c and (@skip_constraint() or @skip_production_number()))
      or (@style is :lark and @skip_lark_hint())
    if not has_skipped { return first_comment }
  }
}

// Consumes the rest of a comment or of prose, and returns what came before its closing sign.
fn Lexer.eat_through(edit self, close: Str) -> Str {
  claim if succeeds and close.size > 0 { @is_past(old self) }

  inside = @input.eat_until_text(close)
  if not @input.eat(close) { fail @error("this has no closing `{close}`") }
  inside
}

fn on_one_line(text: Str) -> Text { unicode.words(text).join(" ") }

fn Lexer.eat_token(edit self) -> Kind {
  claim if succeeds { result is :end or @is_past(old self) }

  next = @input.peek() else return :end
  if @eat_terminal() is some(terminal) { return :terminal(terminal) }
  if @eat_name() is some(name) { return :name(name) }
  if @eat_bare() is some(terminal) { return :terminal(terminal) }
  if @eat_mark() is some(mark) { return :mark(mark) }
  if @style.has(:times) and @eat_number() is some(number) { return :number(number) }
  if @style is :abnf and @eat_abnf_count() is some(count) { return :count(count) }
  fail @stray_char_error(next)
}

fn Lexer.eat_name(edit self) -> Text? {
  claim if succeeds { result is none or @is_past(old self) }

  var after = @input
  name = try @style.notation().names.eat(edit after)
  @check_visible(name)
  @input = after
  name
}

fn Lexer.eat_mark(edit self) -> Mark? {
  claim if succeeds { result is none or @is_past(old self) }

  (mark, spelling) = try mark_at_start(@style, @input.rest)
  _ = @input.eat(spelling)
  if mark is :priority { @skip_priority() }
  mark
}

// Finds the longest mark that a text starts with.
fn mark_at_start(style: Style, text: Str) -> (Mark, Text)? {
  claim if result is some((_, found)) { found.size > 0 and text.starts_with(found) }

  first = try text.get(0)
  var found: (Mark, Text)? = none
  for mark in Mark.all {
    // This is much cheaper than splitting the spellings.
    if not style.spellings(mark).bytes.has(first) { continue }
    for spelling in style.spellings(mark).words() {
      is_longer = spelling.size > (found.map(best => best.1.size) else 0)
      if is_longer and text.starts_with(spelling) { found = (mark, spelling) }
    }
  }

  found
}

// Whether the current token follows something that may be an item, with no space between.
fn Lexer.touches_previous_item(self) -> Bool {
  not is_space(@previous) and @previous is not '=' | '/' | '|' | '(' | '[' | '{'
}

fn Lexer.eat_number(edit self) -> Natural? {
  claim if succeeds { result is none or @is_past(old self) }

  number: Text = @input.eat_while(digits)
  if number.is_empty() { return none }
  number.parse_digits(10) else fail @error("this count doesn't fit in 63 bits")
}
