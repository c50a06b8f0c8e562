// Says how to write a repetition count without counts. Doubling keeps a plan short, so that
// `1000000"a"` takes a few dozen rules and not a million copies.

internal type Plan =
  // No more items.
  | done
  // One item, and then the rest.
  | one(Plan)
  // The rest, and then perhaps one item.
  | maybe_one(Plan)
  // The rest, or else nothing at all.
  | optional(Plan)
  // The rest, with a pair of items in place of each one.
  | in_pairs(Plan)

// Up to here, copies are easier to read than pairs.
const max_copies = 8

internal spec fn allows(plan: Plan, times: Int) -> Bool {
  match plan {
    :done => times == 0
    :one(rest) => times > 0 and allows(rest, times - 1)
    :maybe_one(rest) => allows(rest, times) or (times > 0 and allows(rest, times - 1))
    :optional(rest) => times == 0 or allows(rest, times)
    :in_pairs(rest) => times % 2 == 0 and allows(rest, times / 2)
  }
}

internal fn exactly(count: Int) -> Plan {
  require count >= 0
  claim every times: Int { allows(result, times) == (times == count) }
  claim terminates
  decreases count

  if count == 0 { return :done }

  // allow(deep-input): a large count is halved at every second level.
  if count <= max_copies or count % 2 == 1 { return :one(exactly(count - 1)) }
  :in_pairs(exactly(count / 2))
}

// Each number of items can be reached in only one way, so this adds no ambiguity to a grammar.
internal fn at_most(count: Int) -> Plan {
  require count >= 0
  claim every times: Int { allows(result, times) == (0 <= times <= count) }
  claim terminates
  decreases count

  if count == 0 { return :done }

  // allow(deep-input): a large count is halved at every second level.
  if count <= max_copies or count % 2 == 0 { return :optional(:one(at_most(count - 1))) }
  :maybe_one(:in_pairs(at_most(count / 2)))
}
