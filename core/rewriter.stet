// Rewrites rules to do without the constructs that a style lacks. Each rewrite_ part of this module
// is one pass, and no pass changes which strings a rule accepts.

part rewrite_parameters
part rewrite_exceptions
part rewrite_unquotable
part rewrite_counts
part rewrite_terminals
part rewrite_brackets
part rewrite_nesting
part exception_sets

import graph { Graph }
import ./char_set { CharRange, CharSet, Code }
import ./count_plan { Plan }
import ./expr { Count, Expr }
import ./gaps { Construct, Gap, Inexpressible, TooLarge }
import ./grammar { Rule }
import ./names { Names }
import ./spelling { can_quote, first_unquotable, spell }
import ./style { Style }

internal type Rewriter {
  rules: List<Rule>,
  // The constructs that were put in another way, and those that couldn't be.
  rewritten: Set<Gap> = Set(),
  refused: Set<Gap> = Set(),
  max_growth: Size,
  growth: Size = 0,
  // The first rule for which the limit left no room.
  too_large_at: Text? = none,

  // Undefined names are in here too, or a new rule could give one a meaning.
  taken_names: Set<Text>,
  last_numbers: Map<Text, Int> = Map(),
  // For each new rule, the rule of the original grammar that it was made for.
  origins: Map<Text, Text> = Map(),
  // For a helper rule, the other original rules that it stands in. Its gaps are theirs too.
  sharers_of: Map<Text, Set<Text>> = Map(),

  // The original rule that's being rewritten, any that share this part of it, and the parameters
  // that are in scope.
  origin: Text = "",
  sharers: List<Text> = [],
  parameters: List<Text> = [],
  // The helper rules of this pass, by their parameters and the expression that they stand for.
  helpers: Map<(List<Text>, Expr), Text> = Map(),
  new_rules: List<Rule> = [],
}
  // Once something is refused, or skipped for lack of room, no later step can make us forget it.
  claim every method except [finish] { @remembers(old self) }

spec fn Rewriter.remembers(self, earlier: Rewriter) -> Bool {
  (every gap in earlier.refused { @refused.has(gap) })
    and (earlier.too_large_at is none or @too_large_at == earlier.too_large_at)
}

// The rules after every pass, and the constructs in them that were put in another way.
internal data Finished { rules: List<Rule>, rewritten: List<Gap> }

pub const default_max_growth = 1_000_000

// Up to this weight, copies of an expression are easier to read than a helper rule.
const max_copied_weight = 12

internal fn Rewriter.new(rules: [Rule], max_growth: Size = default_max_growth) -> Rewriter {
  Rewriter { rules, max_growth, taken_names: grammar.all_names(rules) }
}

// A pass carries on after a refusal, so that they're all reported at once. This is the only way to
// get the rules out.
internal fn Rewriter.finish(take self) -> Finished {
  claim succeeds == ((old @refused).is_empty() and (old @too_large_at) is none)
  claim if not (old @refused).is_empty() {
    fails Inexpressible { gaps } and gaps == (old @refused).keys()
  }

  @report_problems()
  Finished { rules: @rules, rewritten: @rewritten.keys() }
}

// Gaps come first, since no higher limit would get past them.
fn Rewriter.report_problems(self) {
  if not @refused.is_empty() { fail Inexpressible { gaps: @refused.keys() } }
  if @too_large_at is some(rule) { fail TooLarge { rule, max_growth: @max_growth } }
}

// Runs one pass. Each rule is followed by the new ones that were made for it.
fn Rewriter.rewrite_bodies<E>(edit self, rewrite: fn(edit Rewriter, Expr) -> Expr fails E) fails E {
  // A helper from an earlier pass gets rewritten too, and mustn't be replaced by its own name.
  @helpers = Map()
  for rule in take replace(edit @rules, []) {
    @origin = @origins.get(rule.name) else rule.name
    @sharers = @sharers_of.get(rule.name).map(names => names.keys()) else []
    @parameters = rule.parameters
    body = rewrite(edit self, rule.body)
    @rules.push(Rule { ..rule, body })
    @rules.append(replace(edit @new_rules, []))
  }
}

// Giving additions as a definition would say that the rule has no other alternatives.
internal fn Rewriter.refuse_additions(edit self) {
  claim every rule in old @rules {
    if rule.is_only_added_to { @refused.has(Gap { rule: rule.name, construct: :addition }) }
  }

  for rule in @rules {
    if rule.is_only_added_to { @refused.add(Gap { rule: rule.name, construct: :addition }) }
  }
}

fn Rewriter.note(edit self, construct: Construct) {
  @rewritten.add(Gap { rule: @origin, construct })
  for rule in @sharers { @rewritten.add(Gap { rule, construct }) }
}

fn Rewriter.refuse(edit self, construct: Construct) {
  @refused.add(Gap { rule: @origin, construct })
  for rule in @sharers { @refused.add(Gap { rule, construct }) }
}

// Only the rewrites that aren't in proportion to the grammar's size have to call this. If there's
// no room, the caller skips its rewrite and carries on, so that the remaining gaps are still found.
fn Rewriter.try_grow(edit self, weight: Int) -> Bool {
  if weight > @max_growth - @growth {
    if @too_large_at is none { @too_large_at = @origin }
    return false
  }

  @growth += weight
  true
}

// Small copies keep in proportion to the grammar's size, so they're free.
fn cost_of_copy(weight: Int) -> Int {
  if weight <= max_copied_weight { 0 } else { weight }
}

// This is for a rewrite that can't be skipped, because the remaining gaps depend on what it makes.
fn Rewriter.grow_or_stop(edit self, weight: Int) {
  claim fails == (weight > @max_growth - old @growth)
  claim if fails TooLarge { @refused.is_empty() }

  if not @try_grow(weight) { @report_problems() }
}

fn Rewriter.fresh_name(edit self, origin: Str) -> Text {
  claim not (old @taken_names).has(result) and @taken_names.has(result)
  claim every name in old @taken_names { @taken_names.has(name) }

  loop {
    name = Names.plain.numbered(origin, 1, edit @last_numbers)
    if not @taken_names.has(name) {
      @taken_names.add(name)
      @origins[name] = origin
      return name
    }
  }
}

// Returns a use of a helper rule that stands for `meaning`. If there's none yet, `make_body` is
// given that use, so that the body can be recursive.
fn Rewriter.helper_for(
  edit self,
  meaning: Expr,
  make_body: fn(edit Rewriter, Expr) -> Expr,
) -> Expr {
  key: (List<Text>, Expr) = (@parameters, copy meaning)
  if copy @helpers.get(key) is some(name) { return @use_helper(name) }

  name = @fresh_name(copy @origin)
  use = @use_helper(name)
  @helpers[key] = name
  at = @new_rules.size
  @new_rules.push(Rule { name, parameters: @parameters, body: expr.empty() })
  body = make_body(edit self, use)
  @new_rules[at].body = body
  use
}

fn Rewriter.use_helper(edit self, name: Str) -> Expr {
  if @origins.get(name) != @origin { @sharers_of.get_or_insert(name, Set()).add(@origin) }
  for rule in @sharers { @sharers_of.get_or_insert(name, Set()).add(rule) }
  :rule(name, @parameters.map(parameter => Expr.parameter(parameter)))
}

fn Rewriter.helper(edit self, body: Expr) -> Expr { @helper_for(body, (_, _) => body) }

// Returns an equal expression that's small, so that copies of copies can't pile up.
fn Rewriter.copyable(edit self, item: Expr) -> Expr {
  if item.weight() <= max_copied_weight { item } else { @helper(item) }
}
