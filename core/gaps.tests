// Works out which gaps a grammar has from what README.md says, and expects just those. It calls
// neither the rewriter nor the speller, and doesn't read the table of styles.

import random { Rng }
import ./char_set { CharSet }
import ./documents { Document }
import ./expr { Expr }
import ./grammar { Rule }
import ./joining { join }
import ./lowering
import ./outline { outline_rules }
import ./parser { parse }
import ./printing
import ./samples { sample }
import ./style { Style }

type Model {
  rules: List<Rule>,
  // With no style, the grammar is lowered.
  target: Style?,
  // The rules that were reported to need endless copies, so that none are made.
  endless: List<Text>,
  reached: Set<Text> = Set(),
  gaps: Set<Gap> = Set(),
  // What's at fault in an argument is reported only if it's used, and perhaps where it's used.
  in_arguments: Set<Gap> = Set(),
}

type Place = plain | in_argument | in_refused_exception

fn Model.visit(edit self, rule: Rule) {
  if @reached.has(rule.name) { return }
  @reached.add(rule.name)
  @scan(rule.body, rule.name, :plain)
}

fn Model.scan(edit self, item: Expr, rule: Str, place: Place) {
  for construct in unwritable(item, @target) {
    gap = Gap { rule, construct }
    if place is :in_argument { @in_arguments.add(gap) } else { @gaps.add(gap) }
  }

  // ISO's style keeps an exception between sets only if it can write both sides.
  if item is :except(_, _) and @target is some(:iso) and @members(item, Map(), []) is some(set) {
    if has_unwritable(item, :iso) { @scan(:chars(set), rule, place) }
    return
  }

  var inside = place
  if item is :except(_, _) and place is :plain and @target is not some(:iso | :w3c) {
    if @members(item, Map(), []) is some(set) { return @scan(:chars(set), rule, place) }
    @gaps.add(Gap { rule, construct: :exception })
    inside = :in_refused_exception
  }

  if item is :rule(name, [_, ..]) and @target is not some(:lark) {
    inside = :in_argument
    if @endless.has(name) {
      @gaps.add(Gap { rule: name, construct: :endless_arguments })
    } else if definition(@rules, name) is some(template) {
      @visit(template)
    } else {
      @gaps.add(Gap { rule, construct: :parameters })
    }
  }

  for part in parts(item) { @scan(part, rule, inside) }
}

fn parts(item: Expr) -> List<Expr> {
  match item {
    :rule(_, all) | :sequence(all) | :choice(all) => all
    :repeat(inner, _) => [inner]
    :except(left, right) => [left, right]
    else => []
  }
}

fn definition(rules: [Rule], name: Str) -> Rule? {
  rules.first_where(rule => rule.name == name and not rule.is_only_added_to)
}

fn is_surrogate(code: Int) -> Bool { 0xD800 <= code <= 0xDFFF }

fn is_unquotable(code: Int) -> Bool {
  Char.of(u32(code)).map(char => char.is_unsafe_to_print()) else true
}

fn unwritable(item: Expr, target: Style?) -> List<Construct> {
  style = target else return []
  match item {
    :prose(words) => if can_describe(words, style) { [] } else { [:prose] }
    :text(text) | :caseless(text) if style is :bnf | :ebnf | :iso | :python =>
      text.char_list().filter(char => is_unquotable(Int(char))).map(char => :character(Int(char)))
    :chars(set) if first_unwritable(set, style) is some(code) => [:character(code)]
    else => []
  }
}

fn has_unwritable(item: Expr, style: Style) -> Bool {
  not unwritable(item, style).is_empty() or parts(item).any(part => has_unwritable(part, style))
}

fn can_describe(words: Str, style: Style) -> Bool {
  match style {
    :bnf | :ebnf | :lark => false
    // RFC 5234's prose-val.
    :abnf => words.bytes.all(byte => byte is 0x20..=0x3D | 0x3F..=0x7E)
    :python => not words.contains(">")
    :iso => not words.contains("?")
    :wirth | :w3c => not words.contains("*/")
  }
}

fn first_unwritable(set: CharSet, style: Style) -> Code? {
  ends: List<Code> = set.ranges.flat_map(range => [range.first, range.last])
  match style {
    :abnf | :w3c => none
    :wirth | :lark => ends.first_where(code => is_surrogate(code))
    :python => ends.first_where(code => is_unquotable(code))
    :bnf | :ebnf | :iso => {
      for range in set.ranges {
        for code in range.first..=range.last {
          if is_unquotable(code) { return code }
        }
      }

      none
    }
  }
}

// The characters of an expression that's written as a set of them. `given` has the parameters whose
// arguments are such sets, and `path` has the rules that led here.
fn Model.members(self, item: Expr, given: Map<Text, CharSet>, path: List<Text>) -> CharSet? {
  match item {
    :chars(set) => set
    :text(text) if text.char_list() is [char] => CharSet.between(Int(char), Int(char))
    :parameter(name) => given.get(name)
    :rule(name, arguments) if not path.has(name) and not @endless.has(name) => {
      rule = try definition(@rules, name)
      var passed = Map<Text, CharSet>()
      for at, argument in arguments {
        // Lark's style makes no copies, so there a parameter never counts as a set.
        if @target is not some(:lark) and @members(argument, given, path) is some(set) {
          passed[rule.parameters[at]] = set
        }
      }

      @members(rule.body, passed, path + [name])
    }
    :choice(all) => {
      sets = all.filter_map(each => @members(each, given, path))
      if sets.size == all.size { CharSet.of(sets.flat_map(set => set.ranges)) } else { none }
    }
    :except(left, right) =>
      (try @members(left, given, path)).without(try @members(right, given, path))
    else => none
  }
}

fn depth(item: Expr, rule: Rule, depths: [Int]) -> Int {
  if item is :parameter(name) and rule.parameters.find(name) is some(at) { return depths[at] }
  1 + (parts(item).map(part => depth(part, rule, depths)).max() else 0)
}

// Follows the copies by just the depths of their arguments. In a sample, only endless ones
// reach 30.
fn is_endless(
  rule: Rule,
  depths: List<Int>,
  rules: [Rule],
  edit seen: Set<(Text, List<Int>)>,
) -> Bool {
  if depths.any(each => each >= 30) { return true }
  if seen.has((rule.name, depths)) { return false }
  seen.add((rule.name, depths))

  var waiting: List<Expr> = [rule.body]
  while waiting.pop() is some(item) {
    waiting.append(parts(item))
    :rule(name, arguments) = item else continue
    callee = definition(rules, name) else continue
    passed = arguments.map(argument => depth(argument, rule, depths))
    if is_endless(callee, passed, rules, edit seen) { return true }
  }

  false
}

fn without_zero_repeats(item: Expr) -> Expr {
  if item is :repeat(_, count) and count.max == 0 { return :text("") }
  item.map_parts(without_zero_repeats)
}

fn reported_gaps(rules: [Rule], target: Style?) -> List<Gap> {
  match target {
    some(style) => { _ = printing.print(rules, style, 10_000_000) }
    none => { _ = lowering.lower(rules, 10_000_000) }
  } catch Inexpressible { gaps } {
    return gaps
  }

  []
}

// Returns the gaps, after comparing them with the model's.
fn checked_gaps(written: [Rule], target: Style?) -> List<Gap> {
  reported = reported_gaps(written, target)
  rules = written.map(rule => Rule { ..rule, body: without_zero_repeats(rule.body) })
  endless = reported.filter(gap => gap.construct is :endless_arguments).map(gap => gap.rule)
  var model = Model { rules, target, endless }
  for rule in rules {
    if rule.is_only_added_to and target is not some(:abnf | :lark) {
      model.gaps.add(Gap { rule: rule.name, construct: :addition })
    }

    if rule.parameters.is_empty() or target is some(:lark) { model.visit(rule) }
    var seen = Set<(Text, List<Int>)>()
    if endless.has(rule.name) {
      expect is_endless(rule, rule.parameters.map(_ => 1), rules, edit seen)
    }
  }

  templates = rules.filter(rule => not rule.parameters.is_empty()).map(rule => rule.name)
  passed_on = model.in_arguments.keys()
    .flat_map(gap => (templates + [gap.rule]).map(rule => Gap { ..gap, rule }))
  missed = model.gaps.keys().filter(gap => not reported.has(gap))
  unfounded = reported.filter(gap => not model.gaps.has(gap) and not passed_on.has(gap))

  // The grammar and the style are here so that a failure shows them.
  shown = (outline_rules(written), target)
  expect (missed, unfounded, shown) == ([], [], shown)
  reported
}

fn checked_everywhere(rules: [Rule]) -> List<Gap> {
  Style.all.flat_map(style => checked_gaps(rules, style)) + checked_gaps(rules, none)
}

fn has_part(item: Expr, is_wanted: fn(Expr) -> Bool) -> Bool {
  is_wanted(item) or parts(item).any(part => has_part(part, is_wanted))
}

fn is_exception(item: Expr) -> Bool { item is :except(_, _) }

fn has_arguments(item: Expr) -> Bool { item is :rule(_, [_, ..]) }

// No style has both exceptions and parameters. A join can put both in one grammar, and even in one
// rule, but never one inside the other.
fn could_be_joined(rule: Rule) -> Bool {
  if not rule.parameters.is_empty() { return not has_part(rule.body, is_exception) }
  not has_part(rule.body, part => {
    (is_exception(part) or has_arguments(part))
      and has_part(part, is_exception)
      and has_part(part, has_arguments)
  })
}

fn checked_sample(seed: Int, index: Int) -> List<Gap> {
  rules = sample(seed, index).rules

  // No caller can make the others. printing.tests still prints them.
  if rules.all(could_be_joined) { checked_everywhere(rules) } else { [] }
}

test "a grammar is refused for just what can't be expressed, in each rule that has it" (seed: Int) {
  for index in 0..5 { _ = checked_sample(seed, index) }
}

// An expression in Lark's style that's often a set of characters.
fn any_lark(edit rng: Rng, leaves: [Text], depth: Int) -> Text {
  if depth == 0 { return leaves[rng.below(leaves.size)] }
  (left, right) =
    (any_lark(edit rng, leaves, depth - 1), any_lark(edit rng, leaves, rng.below(depth)))
  match rng.below(6) {
    0 | 1 => "f\{{left}}"
    2 => "g\{{left}, {right}}"
    3 => "({left} | {right})"
    else => left
  }
}

test "that's also so if a join leads an exception to rules with parameters" (seed: Int) {
  var rng = random.new(seed)
  terminals: List<Text> = [`"a"`, `"c"`, `"\t"`, `"ab"`]
  for _ in 0..10 {
    x = any_lark(edit rng, terminals, rng.between(1, 2))
    f = any_lark(edit rng, terminals + ["p", "p", "p"], rng.below(2))
    g = any_lark(edit rng, terminals + ["p", "q", "q"], rng.below(2))
    exception = ["[a-c] - x", "x - 'c'", "x - #x9", "(x | #x9) - [ab]"][rng.below(4)]
    joined = join([
      Document { label: "w3c", grammar: parse("s ::= {exception}", :w3c) },
      Document { label: "lark", grammar: parse("x: {x}\nf\{p}: {f}\ng\{p, q}: {g}", :lark) },
    ])

    _ = checked_everywhere(joined.grammar.rules)
  }
}

test "the samples have every kind of gap" {
  set_time_limit(120s)
  gaps = List.filled_by(500, index => checked_sample(0, index)).flat_map(each => each)
  kinds: List<Construct> = [:exception, :parameters, :endless_arguments, :prose, :addition]
  expect kinds.filter(kind => gaps.count(gap => gap.construct == kind) < 20) == []

  expect gaps.any(gap => gap.construct is :character(_))
}

test "a range is refused only for an end or a member that would have to be written" {
  edges: List<Code> = [0, 0x9, 0x20, 0x7E, 0x7F, 0xA0, 0xD7FF, 0xD800, 0xDFFF, 0xE000]
  style = each(Style.all)
  for first in edges {
    for last in [first, first + 1, first + 40, first + 0x801] {
      _ = checked_gaps([Rule { name: "a", body: expr.chars(CharSet.between(first, last)) }], style)
    }
  }
}
