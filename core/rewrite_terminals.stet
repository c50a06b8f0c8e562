// Rewrites the terminals that can't be written as they are.

part of rewriter

internal fn Rewriter.remove_caseless(edit self) {
  @rewrite_bodies((edit rewriter, body) => rewriter.without_caseless(body))
}

fn Rewriter.without_caseless(edit self, item: Expr) -> Expr {
  :caseless(text) = item else return item.map_parts(part => @without_caseless(part))
  @note(:caseless_text)
  in_either_case(text)
}

fn in_either_case(text: Str) -> Expr {
  expr.sequence(text.char_list().map(char => {
    cases = [Int(char.upper_ascii()), Int(char.lower_ascii())]
    expr.chars(CharSet.of(cases.map(code => CharRange { first: code, last: code })))
  }))
}
