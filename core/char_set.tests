type Small = Int where 0 <= it <= 12

fn ranges_of(ends: [(Small, Small)]) -> List<CharRange> {
  ends.map(((a, b)) => CharRange { first: min(a, b), last: max(a, b) })
}

test "ranges that touch or overlap are merged" {
  set = CharSet.of(ranges_of([(9, 9), (3, 5), (1, 2), (4, 4)]))
  expect set.ranges == ranges_of([(1, 5), (9, 9)])
}

test "the complement reaches both ends of Unicode" {
  expect CharSet.of([]).complement() == CharSet.between(0, max_code)
  expect CharSet.between(0, max_code).complement().ranges.is_empty()
}

test "a difference has the members of just the first set" (
  a: [(Small, Small)],
  b: [(Small, Small)],
) {
  difference = CharSet.of(ranges_of(a)).without(CharSet.of(ranges_of(b)))
  for code in 0..14 {
    is_in_a = ranges_of(a).any(range => range.first <= code <= range.last)
    is_in_b = ranges_of(b).any(range => range.first <= code <= range.last)
    expect difference.has(code) == (is_in_a and not is_in_b)
  }
}
