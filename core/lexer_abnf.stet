// What only ABNF has: its terminals that start with `%`, and the counts before its items.

part of lexer

// Reads `"if"`, which ignores case, or `%s"if"`, `%i"if"`, `%x69.66` or `%d48-57`.
fn Lexer.eat_abnf_terminal(edit self) -> Expr? {
  claim if succeeds { result is none or @is_past(old self) }

  if @eat_quoted() is some(text) { return @caseless(text) }
  if not @input.eat("%") { return none }

  match @input.next().map(letter => letter.lower_ascii()) {
    some('s') => @eat_text() else fail @error("expected a quoted text after `%s`")
    some('i') => {
      text = @eat_quoted() else fail @error("expected a quoted text after `%i`")
      @caseless(text)
    }
    some('b') => @eat_abnf_numbers(2)
    some('d') => @eat_abnf_numbers(10)
    some('x') => @eat_abnf_numbers(16)
    else => fail @error("expected one of b, d, x, s and i after `%`")
  }
}

fn Lexer.eat_abnf_numbers(edit self, radix: Radix) -> Expr {
  first = @eat_code(radix)
  if @input.eat("-") {
    last = @eat_code(radix)
    return expr.chars(CharSet.of([@range_of(first, last)]))
  }

  var codes: List<Code> = [first]
  while @input.eat(".") { codes.push(@eat_code(radix)) }
  chars = codes.filter_map(code => Char.of(u32(code)))
  has_surrogate = chars.size < codes.size
  if has_surrogate { return expr.sequence(codes.map(expr.code)) }
  :text(chars.map(char => "{char}").join(""))
}

// Reads the `2`, `*`, `1*` or `2*4` before an item.
fn Lexer.eat_abnf_count(edit self) -> Count? {
  claim if succeeds { result is none or @is_past(old self) }

  least = @eat_number()
  if not @input.eat("*") { return least.map(times => Count { min: times, max: times }) }
  most = @eat_number()

  // Otherwise another style's `a* b` would pass for `a *b`.
  touches_next = @input.peek() is some(next) and not is_space(next)
  if least is none and most is none and (@touches_previous_item() or not touches_next) {
    fail @error("a star has to be just before the item that it repeats")
  }

  min = least else 0
  if most is some(max) and max < min { fail @error("this count runs backward") }
  Count { min, max: most }
}
