// Keeps printed rules shallow enough to be read again. One style can need more brackets than
// another for the same thing, as `(a?)*` does for ABNF's `*[a]`.

part of rewriter

// Each level of an expression is printed with at most one pair of brackets.
internal fn Rewriter.limit_depth(edit self, limit: Int) {
  require limit > 0

  @rewrite_bodies((edit rewriter, body) => rewriter.within_depth(body, limit, limit))
}

fn Rewriter.within_depth(edit self, item: Expr, left: Int, limit: Int) -> Expr {
  if left > 0 {
    // allow(may-not-terminate): `limit` is positive, so at least every second call goes into a part.
    return item.map_parts(part => @within_depth(part, left - 1, limit))
  }

  // A helper is passed all of its rule's parameters.
  if not @try_grow(cost_of_copy(@parameters.size)) { return copy item }

  @note(:deep_nesting)
  @helper_for(item, (edit rewriter, _) => rewriter.within_depth(item, limit, limit))
}
