// Sets of characters, kept as ranges of code points.

pub const max_code = 0x10FFFF

// A Unicode code point. Unlike a Char it may be a surrogate, since grammars do name those.
pub type Code = Int where 0 <= it <= max_code

// How a message shows a code point, as in U+00AD.
internal fn code_label(code: Code) -> Text { "U+{code.hex(4).upper_ascii()}" }

// Both ends are included.
pub data CharRange { first: Code, last: Code } where first <= last

// The ranges are in order, with a gap between each two, so `==` compares the sets' members.
pub type CharSet { pub readonly ranges: List<CharRange> }
  claim are_apart(@ranges)

CharSet is Equal

spec fn are_apart(ranges: [CharRange]) -> Bool {
  every j in 0..ranges.size {
    every i in 0..j { ranges[i].last + 1 < ranges[j].first }
  }
}

spec fn covers(ranges: [CharRange], code: Int) -> Bool {
  any range in ranges { range.first <= code <= range.last }
}

// The ranges may overlap, and come in any order.
pub fn CharSet.of(ranges: [CharRange]) -> CharSet {
  claim every code: Code { result.has(code) == covers(ranges, code) }

  sorted = ranges.sorted_by(range => range.first)
  var current = sorted.first() else return CharSet { ranges: [] }
  var merged = List<CharRange>()
  for at, range in sorted {
    invariant every code: Code {
      (covers(merged, code) or current.first <= code <= current.last)
        == (covers(sorted[..at], code) or sorted[0].first <= code <= sorted[0].last)
    }

    if range.first <= current.last + 1 {
      current = CharRange { ..current, last: max(current.last, range.last) }
    } else {
      merged.push(current)
      current = range
    }
  }

  merged.push(current)
  CharSet { ranges: merged }
}

pub fn CharSet.between(first: Code, last: Code) -> CharSet {
  require first <= last

  CharSet { ranges: [CharRange { first, last }] }
}

pub fn CharSet.has(self, code: Code) -> Bool {
  claim result == covers(@ranges, code)

  @ranges.any(range => range.first <= code <= range.last)
}

pub fn CharSet.complement(self) -> CharSet {
  claim every code: Code { result.has(code) != @has(code) }

  var gaps = List<CharRange>(), next = 0
  for at, range in @ranges {
    invariant next == if at == 0 { 0 } else { @ranges[at - 1].last + 1 }
    invariant every code: Code {
      covers(gaps, code) == (code < next and not covers(@ranges, code))
    }

    if next < range.first { gaps.push(CharRange { first: next, last: range.first - 1 }) }
    next = range.last + 1
  }

  if next <= max_code { gaps.push(CharRange { first: next, last: max_code }) }
  CharSet { ranges: gaps }
}

pub fn CharSet.without(self, other: CharSet) -> CharSet {
  claim every code: Code { result.has(code) == (@has(code) and not other.has(code)) }

  CharSet.of(@complement().ranges + other.ranges).complement()
}

// The lowest code that's in both sets.
internal fn CharSet.first_shared(self, other: CharSet) -> Code? {
  claim if result is some(first) { @has(first) and other.has(first) }
  claim every code: Code {
    if @has(code) and other.has(code) { result is some(first) and first <= code }
  }

  for ours in @ranges {
    for theirs in other.ranges {
      first = max(ours.first, theirs.first)
      if first <= min(ours.last, theirs.last) { return first }
    }
  }

  none
}
