// Every number of items that a plan gives, once for each way to get it.
fn totals(plan: Plan) -> List<Int> {
  match plan {
    :done => [0]
    :one(rest) => totals(rest).map(total => total + 1)
    :maybe_one(rest) => totals(rest) + totals(rest).map(total => total + 1)
    :optional(rest) => totals(rest) + [0]
    :in_pairs(rest) => totals(rest).map(total => total * 2)
  }
}

test "each allowed number of items is reached in just one way" {
  for count in 0..100 {
    expect totals(exactly(count)) == [count]
    expect totals(at_most(count)).sorted() == List.filled_by(count + 1, total => total)
  }

  expect totals(exactly(Int.max_value())) == [Int.max_value()]
}
