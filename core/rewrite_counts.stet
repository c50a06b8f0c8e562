// Leaves only options, repetitions of zero or more, and the counts that a style has.

part of rewriter

internal type Counts =
  | absent
  | one_or_more
  | exact
  // One or more, and any count that has a maximum.
  | bounded
  | any

fn Counts.includes(self, count: Count) -> Bool {
  if count == expr.zero_or_one or count == expr.zero_or_more { return true }
  match self {
    :absent => false
    :one_or_more => count == expr.one_or_more
    :exact => count.max == count.min
    :bounded => count == expr.one_or_more or count.max is not none
    :any => true
  }
}

// This runs before any pass that refuses things, so that what's repeated no times can't get a
// grammar refused.
internal fn Rewriter.drop_zero_repeats(edit self) {
  // Few grammars have one, and looking is much cheaper than rebuilding every rule.
  var has_one = false
  for rule in @rules {
    rule.body.walk(part => if is_zero_repeat(part) { has_one = true })
  }

  if has_one {
    @rewrite_bodies((edit rewriter, body) => rewriter.without_zero_repeats(body))
  }
}

fn is_zero_repeat(item: Expr) -> Bool { item is :repeat(_, count) and count.max == 0 }

fn Rewriter.without_zero_repeats(edit self, item: Expr) -> Expr {
  if not is_zero_repeat(item) { return item.map_parts(part => @without_zero_repeats(part)) }
  @note(:count)
  expr.empty()
}

internal fn Rewriter.limit_counts(edit self, counts: Counts) {
  @rewrite_bodies((edit rewriter, body) => rewriter.with_counts(body, counts))
}

fn Rewriter.with_counts(edit self, item: Expr, counts: Counts) -> Expr {
  simpler = item.map_parts(part => @with_counts(part, counts))
  :repeat(inner, count) = simpler else return simpler
  if counts.includes(count) { return simpler }

  @note(:count)
  unit = @copyable(inner)
  required = @exactly(count.min, unit, counts)
  extra = match count.max {
    some(max) => @at_most(max - count.min, unit, counts)
    none => :repeat(unit, expr.zero_or_more)
  }

  expr.sequence([required, extra])
}

fn Rewriter.exactly(edit self, times: Int, unit: Expr, counts: Counts) -> Expr {
  count = Count { min: times, max: times }
  if times > 0 and counts.includes(count) { return expr.repeat(unit, count) }
  @follow(count_plan.exactly(times), unit)
}

fn Rewriter.at_most(edit self, times: Int, unit: Expr, counts: Counts) -> Expr {
  // This is ISO's own idiom, as in `3 * [x]`.
  if counts is :exact {
    return @exactly(times, :repeat(unit, expr.zero_or_one), counts)
  }

  @follow(count_plan.at_most(times), unit)
}

fn Rewriter.follow(edit self, plan: Plan, unit: Expr) -> Expr {
  match plan {
    :done => expr.empty()
    :one(rest) => expr.sequence([copy unit, @follow(rest, unit)])
    :maybe_one(rest) => expr.sequence([@follow(rest, unit), :repeat(copy unit, expr.zero_or_one)])
    :optional(rest) => :repeat(@follow(rest, unit), expr.zero_or_one)
    :in_pairs(rest) => {
      pair = @helper(expr.sequence([copy unit, copy unit]))
      @follow(rest, pair)
    }
  }
}

// Roughly what writing out a count adds, for an item of this weight.
fn cost_of_count(count: Count, weight: Int) -> Int {
  if Counts.absent.includes(count) { return 0 }
  unit = min(weight, max_copied_weight)
  extra = (count.max else count.min) - count.min
  cost_of_plan(count_plan.exactly(count.min), unit) + cost_of_plan(count_plan.at_most(extra), unit)
}

fn cost_of_plan(plan: Plan, unit: Int) -> Int {
  match plan {
    :done => 0
    :one(rest) | :maybe_one(rest) => unit + cost_of_plan(rest, unit)
    :optional(rest) => 1 + cost_of_plan(rest, unit)
    :in_pairs(rest) => 2 * unit + cost_of_plan(rest, 1)
  }
}
