// Characters that nobody can see. Outside quotes, no token starts with one, so it's an error like
// any other stray character, and is shown by its code point.

part of lexer

fn Lexer.is_invisible(self, char: Char) -> Bool {
  char.is_unsafe_to_print() or @is_format_char(char)
}

// Such as a zero-width space or a soft hyphen. These need looking for only in a style with bare
// terminals, where nearly any character can be a terminal or part of a name, and one of these would
// change a rule unnoticed.
fn Lexer.is_format_char(self, char: Char) -> Bool {
  @style.notation().has_bare_terminals and unicode.category(char) is :format
}

// The error for a character that no token starts with.
fn Lexer.stray_char_error(self, char: Char) -> SyntaxError {
  shown = if @is_invisible(char) { char_set.code_label(Int(char)) } else { "`{char}`" }
  @error("{shown} means nothing here")
}

// Fails at the first format character in the name that comes next.
fn Lexer.check_visible(edit self, name: Str) {
  // Nearly every name is ASCII, which has no format characters.
  if name.bytes.is_ascii() { return }
  char = name.chars.first_where(each => @is_format_char(each)) else return
  _ = @input.eat_chars_while(each => each != char)
  @mark_start()
  fail @stray_char_error(char)
}

// After an error, how many of the tokens before it the parser should be given. A format character
// can split a rule's head, as in `<a> :` and `:=`. If the parser saw that first half, it would find
// an earlier error in a line that looks right.
fn Lexer.count_before_error(self, tokens: [Token]) -> Size {
  claim result <= tokens.size

  culprit = @input.text.slice(@start, @input.text.size)?.chars.first()
  if not (culprit is some(char) and @is_format_char(char)) { return tokens.size }

  var count = tokens.size
  if count > 0 and tokens[count - 1].kind is :terminal(_) { count -= 1 }
  if count > 0 and tokens[count - 1].kind is :name(_) { count -= 1 }
  count
}
