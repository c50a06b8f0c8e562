// Terminals without quotes, as BNF has them: `<sum> ::= <sum> + <term> | minus <term>`.

part of lexer

// Consumes a word, or a run of signs that mean nothing else in the style.
fn Lexer.eat_bare(edit self) -> Expr? {
  claim if succeeds { result is none or @is_past(old self) }

  if not @style.notation().has_bare_terminals { return none }
  word: Text = @input.eat_chars_while(is_word_char)
  if word == "ε" or word == "ϵ" { return expr.empty() }
  if not word.is_empty() { return :text(word) }

  // `<a>+` repeats, but the sign in `<a> + <b>` is a terminal.
  if @is_at_suffix() and @touches_previous_item() { return none }
  var signs = ""
  while @is_at_bare_sign() and @input.next() is some(sign) { signs.push_char(sign) }
  if signs.is_empty() { return none }
  if signs.contains("...") or signs.contains("…") {
    fail @error("an ellipsis leaves something out, so spell that out or put the dots in quotes")
  }

  @first_bare_sign = @first_bare_sign else @position
  :text(signs)
}

fn Lexer.is_at_suffix(self) -> Bool {
  mark_at_start(@style, @input.rest) is some((:optional | :zero_or_more | :one_or_more, _))
}

fn Lexer.is_at_bare_sign(self) -> Bool {
  next = @input.peek() else return false
  if is_space(next) or is_word_char(next) or next is '"' | '\'' { return false }
  if @is_invisible(next) { return false }
  var ahead = @input
  if @style.notation().names.eat(edit ahead) is not none { return false }
  mark_at_start(@style, @input.rest) is none or @is_at_suffix()
}

// An author who uses quotes means a bare sign as notation, so the text is in some other style.
fn Lexer.check_bare_signs(self) {
  if @has_quotes and @first_bare_sign is some(position) {
    message = "this sign has no quotes, though other terminals do"
    fail SyntaxError { style: @style, position, message }
  }
}
