// Finds the characters of an expression that's written as a set of them. This isn't a pass, but
// what the two passes on exceptions share.

part of rewriter

// Finds the rules that match just a set of characters, among those that the picked exceptions lead
// to. Each set that's found is charged `cost_of`.
fn Rewriter.sets_of_rules(
  edit self,
  is_picked: fn(Expr) -> Bool,
  cost_of: fn(CharSet) -> Int,
) -> Map<Text, CharSet> {
  // A rule that's only added to has other alternatives elsewhere, so its characters aren't known.
  claim if succeeds {
    every name, _ in result {
      any rule in @rules { rule.name == name and not rule.is_only_added_to }
    }
  }

  var numbers = Map<Text, Int>()
  for number, rule in @rules { numbers[rule.name] = number }
  var starts = Set<Int>()
  for rule in @rules {
    rule.body.walk(part => if is_picked(part) { starts.extend(rules_used(part, numbers)) })
  }

  // A rule comes after those that it uses, so one on a cycle finds a name missing, and isn't a set.
  uses = Graph.of_lists(@rules.map(rule => rules_used(rule.body, numbers)))
  var sets = Map<Text, CharSet>()

  // allow(slow-guard): the starts are checked once, and not in the loop.
  for number in uses.postorder(starts.keys()) {
    rule = @rules[number]
    if rule.is_only_added_to { continue }
    @origin = rule.name
    set = @work_out(rule.body, sets) else continue
    @grow_or_stop(cost_of(set))
    sets[rule.name] = set
  }

  sets
}

fn rules_used(item: Expr, numbers: Map<Text, Int>) -> List<Int> {
  var used = List<Int>()
  item.walk(part => if part is :rule(name, _) and numbers.get(name) is some(n) { used.push(n) })
  used
}

// Returns none if the expression isn't a set, but pays for trying either way.
fn Rewriter.work_out(edit self, item: Expr, sets: Map<Text, CharSet>) -> CharSet? {
  @grow_or_stop(cost_of_named_sets(item, sets))
  set_of(item, sets)
}

// `set_of` copies a rule's set at each use, however few ranges are left in the end.
fn cost_of_named_sets(item: Expr, sets: Map<Text, CharSet>) -> Int {
  match item {
    :rule(name, _) if sets.get(name) is some(set) => cost_of_copy(set.ranges.size)
    :choice(alternatives) => alternatives.sum(each => cost_of_named_sets(each, sets))
    :except(left, right) => cost_of_named_sets(left, sets) + cost_of_named_sets(right, sets)
    else => 0
  }
}

// Whether each part of the expression matches only single characters, given the rules that do.
spec fn is_set(item: Expr, sets: Map<Text, CharSet>) -> Bool {
  match item {
    :chars(_) => true
    :text(text) => text.char_list().size == 1
    :rule(name, _) => sets.has(name)
    :choice(alternatives) => every each in alternatives { is_set(each, sets) }
    :except(left, right) => is_set(left, sets) and is_set(right, sets)
    else => false
  }
}

// Whether such an expression matches this character.
spec fn matches(item: Expr, sets: Map<Text, CharSet>, code: Code) -> Bool {
  match item {
    :chars(set) => set.has(code)
    :text(text) => text.char_list() is [char] and Int(char) == code
    :rule(name, _) => sets.get(name) is some(set) and set.has(code)
    :choice(alternatives) => any each in alternatives { matches(each, sets, code) }
    :except(left, right) => matches(left, sets, code) and not matches(right, sets, code)
    else => false
  }
}

// Returns none if the expression may match anything that isn't a single character.
fn set_of(item: Expr, sets: Map<Text, CharSet>) -> CharSet? {
  claim (result is not none) == is_set(item, sets)
  claim if result is some(set) {
    every code: Code { set.has(code) == matches(item, sets, code) }
  }

  match item {
    :chars(set) => set
    :text(text) => {
      [char] = text.char_list() else return none
      CharSet.between(Int(char), Int(char))
    }
    :rule(name, _) => sets.get(name)
    :choice(alternatives) => {
      var ranges = List<CharRange>()
      for at, alternative in alternatives {
        invariant every i in 0..at { is_set(alternatives[i], sets) }
        invariant every code: Code {
          (any range in ranges { range.first <= code <= range.last })
            == any i in 0..at { matches(alternatives[i], sets, code) }
        }

        ranges.extend((try set_of(alternative, sets)).ranges)
      }

      CharSet.of(ranges)
    }
    :except(left, right) => (try set_of(left, sets)).without(try set_of(right, sets))
    :caseless(_) | :prose(_) | :parameter(_) | :sequence(_) | :repeat(_, _) => none
  }
}
