// Works out `a - b` where both sides are sets of characters. Any other can't be removed: in
// general, what it leaves isn't a context-free language.

part of rewriter

// The exceptions that a pass works out.
type Exceptions =
  | all
  // Those that are written with a character that can't be quoted.
  | unquotable

fn Exceptions.includes(self, item: Expr) -> Bool {
  item is :except(_, _) and (self is :all or has_unquotable(item))
}

fn has_unquotable(item: Expr) -> Bool {
  var has_one = false
  item.walk(part => if first_unquotable(part) is not none { has_one = true })
  has_one
}

// A style that can't quote every character has no ranges either, so a set that it prints is paid
// for when it's listed. Charging here too would let a small limit hide more gaps.
fn Exceptions.cost_of_result(self, set: CharSet) -> Int {
  if self is :all { set.ranges.size } else { 0 }
}

internal fn Rewriter.remove_exceptions(edit self) { @work_out(:all) }

// This is for a style that has exceptions but no escapes. An exception may name a character only to
// leave it out, and then its result can still be written.
internal fn Rewriter.remove_unquotable_exceptions(edit self) {
  // Few grammars have such a character, and looking is much cheaper than rebuilding every rule.
  if @rules.any(rule => has_unquotable(rule.body)) { @work_out(:unquotable) }
}

fn Rewriter.work_out(edit self, which: Exceptions) {
  sets = @sets_of_rules(which)
  @rewrite_bodies((edit rewriter, body) => rewriter.without_exceptions(body, which, sets))
}

fn Rewriter.without_exceptions(
  edit self,
  item: Expr,
  which: Exceptions,
  sets: Map<Text, CharSet>,
) -> Expr {
  if which.includes(item) {
    @grow_or_stop(cost_of_named_sets(item, sets))
    if set_of(item, sets) is some(set) {
      @note(:exception)
      @grow_or_stop(which.cost_of_result(set))
      return expr.chars(set)
    }

    if which is :all {
      @refuse(:exception)
      return item
    }
  }

  item.map_parts(part => @without_exceptions(part, which, sets))
}

// Finds the rules that match just a set of characters, among those that an exception leads to.
fn Rewriter.sets_of_rules(edit self, which: Exceptions) -> Map<Text, CharSet> {
  // A rule that's only added to has other alternatives elsewhere, so its characters aren't known.
  claim if succeeds {
    every name, _ in result {
      any rule in @rules { rule.name == name and not rule.is_only_added_to }
    }
  }

  var numbers = Map<Text, Int>()
  for number, rule in @rules { numbers[rule.name] = number }
  var starts = Set<Int>()
  for rule in @rules {
    rule.body.walk(part => if which.includes(part) { starts.extend(rules_used(part, numbers)) })
  }

  // A rule comes after those that it uses, so one on a cycle finds a name missing, and isn't a set.
  uses = Graph.of_lists(@rules.map(rule => rules_used(rule.body, numbers)))
  var sets = Map<Text, CharSet>()

  // allow(slow-guard): the starts are checked once, and not in the loop.
  for number in uses.postorder(starts.keys()) {
    rule = @rules[number]
    if rule.is_only_added_to { continue }
    @origin = rule.name
    @grow_or_stop(cost_of_named_sets(rule.body, sets))
    set = set_of(rule.body, sets) else continue
    @grow_or_stop(which.cost_of_result(set))
    sets[rule.name] = set
  }

  sets
}

fn rules_used(item: Expr, numbers: Map<Text, Int>) -> List<Int> {
  var used = List<Int>()
  item.walk(part => if part is :rule(name, _) and numbers.get(name) is some(n) { used.push(n) })
  used
}

// `set_of` copies a rule's set at each use, however few ranges are left in the end.
fn cost_of_named_sets(item: Expr, sets: Map<Text, CharSet>) -> Int {
  match item {
    :rule(name, _) if sets.get(name) is some(set) => cost_of_copy(set.ranges.size)
    :choice(alternatives) => alternatives.sum(each => cost_of_named_sets(each, sets))
    :except(left, right) => cost_of_named_sets(left, sets) + cost_of_named_sets(right, sets)
    else => 0
  }
}

// Whether each part of the expression matches only single characters, given the rules that do.
spec fn is_set(item: Expr, sets: Map<Text, CharSet>) -> Bool {
  match item {
    :chars(_) => true
    :text(text) => text.char_list().size == 1
    :rule(name, _) => sets.has(name)
    :choice(alternatives) => every each in alternatives { is_set(each, sets) }
    :except(left, right) => is_set(left, sets) and is_set(right, sets)
    else => false
  }
}

// Whether such an expression matches this character.
spec fn matches(item: Expr, sets: Map<Text, CharSet>, code: Code) -> Bool {
  match item {
    :chars(set) => set.has(code)
    :text(text) => text.char_list() is [char] and Int(char) == code
    :rule(name, _) => sets.get(name) is some(set) and set.has(code)
    :choice(alternatives) => any each in alternatives { matches(each, sets, code) }
    :except(left, right) => matches(left, sets, code) and not matches(right, sets, code)
    else => false
  }
}

// Returns none if the expression may match anything that isn't a single character.
fn set_of(item: Expr, sets: Map<Text, CharSet>) -> CharSet? {
  claim (result is not none) == is_set(item, sets)
  claim if result is some(set) {
    every code: Code { set.has(code) == matches(item, sets, code) }
  }

  match item {
    :chars(set) => set
    :text(text) => {
      [char] = text.char_list() else return none
      CharSet.between(Int(char), Int(char))
    }
    :rule(name, _) => sets.get(name)
    :choice(alternatives) => {
      var ranges = List<CharRange>()
      for at, alternative in alternatives {
        invariant every i in 0..at { is_set(alternatives[i], sets) }
        invariant every code: Code {
          (any range in ranges { range.first <= code <= range.last })
            == any i in 0..at { matches(alternatives[i], sets, code) }
        }

        ranges.extend((try set_of(alternative, sets)).ranges)
      }

      CharSet.of(ranges)
    }
    :except(left, right) => (try set_of(left, sets)).without(try set_of(right, sets))
    :caseless(_) | :prose(_) | :parameter(_) | :sequence(_) | :repeat(_, _) => none
  }
}
