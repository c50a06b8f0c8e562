// The right-hand side of a rule, in terms that belong to no one style.

import ./char_set { CharSet, Code }

pub type Expr =
  // Exactly this text, which may be empty.
  | text(Text)
  // This ASCII text, with each letter in either case. It's stored in lower case.
  | caseless(Text)
  // Any one character of the set.
  | chars(CharSet)
  // Something that the grammar only describes in words.
  | prose(Text)
  // A rule's name, and its arguments if it has parameters.
  | rule(Text, List<Expr>)
  // A parameter of the rule that this is in.
  | parameter(Text)
  | sequence(List<Expr>)
  | choice(List<Expr>)
  | repeat(Expr, Count)
  // Whatever the first matches and the second doesn't.
  | except(Expr, Expr)

// How often something repeats. With no `max`, there's no limit.
pub data Count { min: Int, max: Int? } where 0 <= min <= (max else min)

internal const zero_or_one = Count { min: 0, max: 1 }
internal const zero_or_more = Count { min: 0, max: none }
internal const one_or_more = Count { min: 1, max: none }

// Returns this expression with each of its direct parts replaced.
internal fn Expr.map_parts<E>(self, change: fn(Expr) -> Expr fails E) -> Expr fails E {
  match self {
    :text(_) | :caseless(_) | :chars(_) | :prose(_) | :parameter(_) => self
    :rule(name, arguments) => :rule(name, arguments.map(change))
    :sequence(items) => sequence(items.map(change))
    :choice(alternatives) => choice(alternatives.map(change))
    :repeat(item, count) => :repeat(change(item), count)
    :except(left, right) => :except(change(left), change(right))
  }
}

// Visits this expression and everything in it.
internal fn Expr.walk(self, visit: fn(Expr)) {
  visit(self)
  match self {
    :text(_) | :caseless(_) | :chars(_) | :prose(_) | :parameter(_) => {}
    :rule(_, parts) | :sequence(parts) | :choice(parts) => for part in parts { part.walk(visit) }
    :repeat(item, _) => item.walk(visit)
    :except(left, right) => {
      left.walk(visit)
      right.walk(visit)
    }
  }
}

// Roughly how much there is to write: one for each part, and for each character or range in it.
internal fn Expr.weight(self) -> Int {
  var total = 0
  @walk(part => {
    total += match part {
      :text(text) | :caseless(text) | :prose(text) => 1 + text.size
      :chars(set) => 1 + set.ranges.size
      :rule(_, _) | :parameter(_) | :sequence(_) | :choice(_) | :repeat(_, _) | :except(_, _) => 1
    }
  })

  total
}

// A rule and a parameter may be spelled alike, and still be renamed apart.
internal type NameKind = rules | parameters

// Renames the rules and parameters that this expression names, or only those of one kind. `names`
// has to have all that are renamed.
internal fn Expr.renamed(self, names: Map<Text, Text>, only: NameKind? = none) -> Expr {
  match take @map_parts(part => part.renamed(names, only)) {
    :rule(name, arguments) if only is not some(:parameters) =>
      :rule(new_name(names, name), arguments)
    :parameter(name) if only is not some(:rules) => :parameter(new_name(names, name))
    other => other
  }
}

internal fn new_name(names: Map<Text, Text>, name: Str) -> Text {
  names.get(name) else panic("every name in the grammar was given a new one")
}

// The functions that follow give each expression one form, so that two styles which read a text
// in the same way build equal values.

internal fn empty() -> Expr { :text("") }

internal fn sequence(take items: List<Expr>) -> Expr {
  var flat = List<Expr>()
  for item in take items {
    match take item {
      :sequence(inner) => flat.append(inner)
      :text("") => {}
      other => flat.push(other)
    }
  }

  if flat.size > 1 { :sequence(flat) } else { flat.pop() else empty() }
}

internal fn choice(take alternatives: List<Expr>) -> Expr {
  var flat = List<Expr>()
  for alternative in take alternatives {
    match take alternative {
      :choice(inner) => flat.append(inner)
      other => flat.push(other)
    }
  }

  if flat.size > 1 { :choice(flat) } else { flat.pop() else :chars(CharSet.of([])) }
}

internal fn repeat(take item: Expr, count: Count) -> Expr {
  if count.min == 1 and count.max == 1 { item } else { :repeat(item, count) }
}

internal fn caseless(text: Str) -> Expr {
  if text.bytes.any(byte => byte.is_letter()) { :caseless(text.lower_ascii()) } else { :text(text) }
}

internal fn chars(take set: CharSet) -> Expr {
  if set.ranges is [only] and only.first == only.last and Char.of(u32(only.first)) is some(char) {
    return :text("{char}")
  }

  :chars(set)
}

internal fn code(point: Code) -> Expr { chars(CharSet.between(point, point)) }
