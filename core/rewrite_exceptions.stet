// Works out every `a - b`, for a style that has no exceptions. One whose sides aren't both sets of
// characters is refused: in general, what it leaves isn't a context-free language.

part of rewriter

internal fn Rewriter.remove_exceptions(edit self) {
  sets = @sets_of_rules(item => item is :except(_, _), set => set.ranges.size)
  @rewrite_bodies((edit rewriter, body) => rewriter.without_exceptions(body, sets))
}

fn Rewriter.without_exceptions(edit self, item: Expr, sets: Map<Text, CharSet>) -> Expr {
  if item is not :except(_, _) {
    return item.map_parts(part => @without_exceptions(part, sets))
  }

  set = @work_out(item, sets) else {
    @refuse(:exception)
    return item
  }

  @note(:exception)
  @grow_or_stop(set.ranges.size)
  expr.chars(set)
}
