// Works out an exception that's written with a character that can't be quoted, for a style that has
// exceptions but no other way to write one, as ISO's does. The exception may name the character
// only to leave it out, and then its result can still be written.
//
// This pass refuses nothing, since `fit_terminals` finds any such character that's left. Nor does
// it charge for the sets that it makes. Such a style has no ranges either, so a set is paid for
// when it's listed, and charging here too would let a small limit hide more gaps.

part of rewriter

internal fn Rewriter.remove_unquotable_exceptions(edit self) {
  // Few grammars have such a character, and looking is much cheaper than rebuilding every rule.
  if not @rules.any(rule => has_unquotable(rule.body)) { return }

  sets = @sets_of_rules(is_unquotable_exception, _ => 0)
  @rewrite_bodies((edit rewriter, body) => rewriter.without_unquotable_exceptions(body, sets))
}

fn Rewriter.without_unquotable_exceptions(edit self, item: Expr, sets: Map<Text, CharSet>) -> Expr {
  if is_unquotable_exception(item) and @work_out(item, sets) is some(set) {
    @note(:exception)
    return expr.chars(set)
  }

  item.map_parts(part => @without_unquotable_exceptions(part, sets))
}

fn is_unquotable_exception(item: Expr) -> Bool { item is :except(_, _) and has_unquotable(item) }

fn has_unquotable(item: Expr) -> Bool {
  var has_one = false
  item.walk(part => if first_unquotable(part) is not none { has_one = true })
  has_one
}
