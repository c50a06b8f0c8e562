// Leaves each rule as a choice of plain sequences. Counts have to be gone already.

part of rewriter

internal fn Rewriter.remove_brackets(edit self) {
  @rewrite_bodies((edit rewriter, body) => expr.choice(rewriter.plain_alternatives(body)))
}

fn Rewriter.plain_alternatives(edit self, item: Expr) -> List<Expr> {
  match item {
    // allow(may-not-terminate): it goes into a part at every second call or sooner.
    :choice(alternatives) => alternatives.flat_map(each => @plain_alternatives(each))
    :sequence(items) => [expr.sequence(items.map(each => @plain_symbol(each)))]
    :repeat(inner, count) if count == expr.zero_or_one => {
      @note(:brackets)
      @plain_alternatives(inner) + [expr.empty()]
    }
    else => [@plain_symbol(item)]
  }
}

// The inside is rewritten first, so that a helper's key doesn't hold all that's nested in it.
fn Rewriter.plain_symbol(edit self, item: Expr) -> Expr {
  if item is not :choice(_) | :repeat(_, _) { return item }

  @note(:brackets)
  if item is :repeat(inner, count) and count != expr.zero_or_one {
    if count != expr.zero_or_more { panic("counts are removed before brackets") }
    steps = @plain_alternatives(inner).filter(step => step != expr.empty())
    return @helper_for(:repeat(expr.choice(steps), count), (_, itself) => {
      expr.choice(steps.map(step => expr.sequence([step, itself])) + [expr.empty()])
    })
  }

  body = expr.choice(@plain_alternatives(item))
  @helper(body)
}
