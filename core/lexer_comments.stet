// The three kinds of comment. Each function here consumes nothing unless one of its kind comes
// next, and the style has that kind.

part of lexer

fn Lexer.skip_line_comment(edit self) -> Bool {
  claim if result { @is_past(old self) }

  if not @style.notation().line_comments.any(open => @input.eat(open)) { return false }
  _ = @input.eat_until('\n')
  true
}

// Returns what a `/* */` comment says, since the parser may take that for prose.
fn Lexer.eat_block_comment(edit self) -> Str? {
  claim if succeeds { result is none or @is_past(old self) }

  (open, close) = try @style.notation().block_comment
  if @input.eat(open) { @eat_through(close) } else { none }
}

const quoted_brackets: List<Text> = [`"(*"`, `"*)"`, "'(*'", "'*)'"]

// Skips a `(* *)` comment. Comments have stray apostrophes, so quotes can't be paired up, and only
// count if they're directly around a bracket.
fn Lexer.skip_nested_comment(edit self) -> Bool {
  claim if succeeds and result { @is_past(old self) }

  if not @style.notation().has_nested_comments or not @input.eat("(*") { return false }
  var unclosed = 1
  while unclosed > 0 {
    decreases @input.remaining()

    _ = @input.eat_until_one_of(ascii_set(`(*"'`))
    if quoted_brackets.first_where(each => @input.rest.starts_with(each)) is some(quoted) {
      // The second quote is left, since it may be the first around another bracket.
      _ = @input.eat(quoted.first_bytes(3))
    } else if @input.eat("*)") or @input.eat("(*)") {
      unclosed -= 1
    } else if @input.eat("(*") {
      unclosed = unclosed.checked_add(1) else panic("each one is somewhere in the text")
    } else if @input.next() is none {
      fail @error("this has no closing `*)`")
    }
  }

  true
}
