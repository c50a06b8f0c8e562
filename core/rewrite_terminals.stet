// Rewrites the terminals that can't be written as they are.

part of rewriter

internal fn Rewriter.remove_caseless(edit self) {
  @rewrite_bodies((edit rewriter, body) => rewriter.without_caseless(body))
}

fn Rewriter.without_caseless(edit self, item: Expr) -> Expr {
  :caseless(text) = item else return item.map_parts(part => @without_caseless(part))
  @note(:caseless_text)
  in_either_case(text)
}

fn in_either_case(text: Str) -> Expr {
  expr.sequence(text.char_list().map(char => {
    cases = [Int(char.upper_ascii()), Int(char.lower_ascii())]
    expr.chars(CharSet.of(cases.map(code => CharRange { first: code, last: code })))
  }))
}

// Leaves only terminals that the style can spell.
internal fn Rewriter.fit_terminals(edit self, style: Style) {
  @rewrite_bodies((edit rewriter, body) => {
    is_whole_body_prose = body is :prose(_) and spell(body, style) is not none
    if is_whole_body_prose { body } else { rewriter.fit(body, style) }
  })
}

fn Rewriter.fit(edit self, item: Expr, style: Style) -> Expr {
  can_spell = spell(item, style) is not none
  match item {
    :prose(_) => @fit_prose(item, can_spell, style)
    _ if can_spell => item
    :text(text) => @fit_text(text, style)
    :chars(set) => @fit_set(set, style)
    :caseless(text) => {
      @note(:caseless_text)

      // allow(may-not-terminate): what this fits has no caseless text left in it.
      @fit(in_either_case(text), style)
    }
    // allow(may-not-terminate): this goes into the parts.
    else => item.map_parts(part => @fit(part, style))
  }
}

fn Rewriter.fit_prose(edit self, prose: Expr, can_spell: Bool, style: Style) -> Expr {
  if not can_spell { @refuse(:prose) }
  if style.notation().prose is not some(:comment) { return prose }

  // A comment is only read as prose if it's a rule's whole body.
  @note(:prose)
  @helper(prose)
}

// Cuts a text between the two kinds of quote, and around each character that can't be quoted.
fn Rewriter.fit_text(edit self, text: Str, style: Style) -> Expr {
  @note(:mixed_text)
  var pieces = List<Expr>(), piece = "", quote_in_piece: Char? = none
  for char in text.chars {
    is_quote = char is '"' | '\''
    is_other_quote = is_quote and quote_in_piece is some(quote) and quote != char
    if is_other_quote or not can_quote(char) {
      pieces.push(:text(replace(edit piece, "")))
      quote_in_piece = none
    }

    if is_quote { quote_in_piece = char }
    if can_quote(char) {
      piece.push_char(char)
    } else if @check_spelling(Int(char), style) {
      pieces.push(:text("{char}"))
    }
  }

  expr.sequence(pieces + [:text(piece)])
}

fn Rewriter.fit_set(edit self, set: CharSet, style: Style) -> Expr {
  @note(:char_set)

  // A rule that is only itself matches nothing, in any style.
  if set.ranges.is_empty() { return @helper_for(:chars(set), (_, itself) => itself) }

  if style is not :abnf and not style.has(:range) { return @list_characters(set) }

  var alternatives = List<Expr>()
  for range in set.ranges {
    has_ends = @check_spelling(range.first, style) and @check_spelling(range.last, style)
    if not has_ends { return :chars(set) }
    alternatives.push(expr.chars(CharSet.of([range])))
  }

  expr.choice(alternatives)
}

// This is for the styles that have no ranges, none of which has escapes either. A set can have a
// million characters, so it's checked and counted by its ranges before any is listed.
fn Rewriter.list_characters(edit self, set: CharSet) -> Expr {
  if first_unquotable(:chars(set)) is some(code) {
    @refuse(:character(code))
    return :chars(set)
  }

  if not @try_grow(set.ranges.sum(range => range.last - range.first + 1)) { return :chars(set) }

  var alternatives = List<Expr>()
  for range in set.ranges {
    for code in range.first..=range.last { alternatives.push(expr.code(code)) }
  }

  expr.choice(alternatives)
}

// Refuses a character that the style can't write, and returns whether it can.
fn Rewriter.check_spelling(edit self, code: Code, style: Style) -> Bool {
  can_spell = spell(expr.code(code), style) is not none
  if not can_spell { @refuse(:character(code)) }
  can_spell
}
