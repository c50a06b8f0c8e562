// What only Lark's style has: its terminals, and the hints that only matter to Lark's own parser.

part of lexer

fn Lexer.eat_lark_terminal(edit self) -> Expr? {
  claim if succeeds { result is none or @is_past(old self) }

  // Both decide which strings are accepted, so skipping them would change the grammar.
  if @input.eat("/") { fail @error("regular expressions aren't read") }
  if @input.eat("%ignore") { fail @error("`%ignore` isn't read") }

  text = try @eat_quoted()
  if @input.eat("i") { @caseless(text) } else { :text(text) }
}

// Skips what only shapes Lark's parse trees, or says that a name is defined elsewhere.
fn Lexer.skip_lark_hint(edit self) -> Bool {
  claim if succeeds and result { @is_past(old self) }

  if @input.eat("->") {
    _ = @input.eat_chars_while(is_space_in_line)
    if @input.eat_chars_while(is_word_char).is_empty() { fail @error("expected a name after `->`") }
    return true
  }

  if not @starts_line { return false }
  var ahead = @input
  is_declaration = (ahead.eat("%import") or ahead.eat("%declare"))
    and not ahead.eat_chars_while(is_space_in_line).is_empty()
  if not is_declaration { return false }
  _ = ahead.eat_until('\n')
  @input = ahead
  true
}

// The number after the dot of Lark's `a.-1:` is part of that mark, since nothing needs its value.
fn Lexer.skip_priority(edit self) {
  _ = @input.eat_chars_while(is_space)
  _ = @input.eat("-") or @input.eat("+")
  if @input.eat_while(digits).is_empty() { fail @error("expected a priority after `.`") }
}
