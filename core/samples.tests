// Random grammars that have every construct, and names and characters that are awkward to print.

import random { Rng }
import ./char_set { CharRange, CharSet }
import ./expr { Count, Expr }
import ./gaps { Inexpressible }
import ./grammar { Rule }
import ./oracle { Window }
import ./printing
import ./renaming
import ./style { Style }

pub data Sample { rules: List<Rule>, window: Window }

// These collide with each other once they're respelled, with helper rules, or with ABNF's own.
const names: List<Text> = [
  "a", "A", "a b", "ab", "a-b", "a--b", "a-", "a_b", "a_1", "digit", "SP", "é", "_", "9'",
]

const plain_chars = "abfAF0"
const odd_chars = "aA\"'`\\[]^-#x<>*?;/ \n\u{0}\u{7F}é😀\u{10FFFF}"

const prose: List<Text> = [
  "some words", "Some Words", "some", "a > b", "why?", "a */ b", "(* <é> /* *", "§ 2", "",
]

type Maker {
  rng: Rng,
  alphabet: List<Char>,
  // What a body may name, with the number of arguments that each takes.
  callable: List<(Text, Int)>,
  parameters: List<Text> = [],
  has_exceptions: Bool,
  has_prose: Bool,
}

pub fn sample(seed: Int, index: Int) -> Sample {
  var rng = random.stream(seed, index)
  pool: Str = if rng.chance(0.5) { plain_chars } else { odd_chars }
  alphabet = rng.sample(pool.char_list(), 3)

  // The last two names are left undefined, and the one before is a rule for a set of characters.
  chosen = rng.sample(names, 6)
  has_parameters = rng.chance(0.3)
  arities = if has_parameters {
    [0, 1, 2, 0, 0, if rng.chance(0.2) { 1 } else { 0 }]
  } else {
    [0; 6]
  }

  callable = List.filled_by(6, at => (chosen[at], arities[at]))
  (has_exceptions, has_prose) = (rng.chance(0.3), rng.chance(0.25))
  var maker = Maker { has_exceptions, has_prose, rng, alphabet, callable }

  var rules = List<Rule>()
  for (name, arity) in callable[..3] {
    maker.parameters = maker.rng.sample(["p", "P"], arity).map(parameter => "{parameter}")
    body = maker.any_expr(3)
    is_only_added_to = maker.rng.chance(0.02)
    rules.push(Rule { name, parameters: maker.parameters, body, is_only_added_to })
  }

  set = expr.choice([maker.any_set(), maker.any_text(1)])
  rules.push(Rule { name: chosen[3], body: set, is_only_added_to: maker.rng.chance(0.1) })

  // A name that the grammar doesn't have is free to be another's new spelling, so it gets no
  // letter.
  undefined = chosen.filter(name => grammar.all_names(rules).has(name))
  Sample { rules, window: Window { alphabet, max_length: 3, undefined, prose } }
}

// A sample as it's printed in each of these styles that can express it.
pub fn printed_samples(seed: Int, styles: [Style] = Style.all) -> List<(Style, Text)> {
  rules = sample(seed, 0).rules
  styles.filter_map(style => {
    printed = printing.print(rules, style, 10_000_000) catch Inexpressible(_) { return none }
    (style, printed.text)
  })
}

// Pads each name to about the longest that's allowed, so that they differ only near their ends.
pub fn with_long_names(short: Sample, seed: Int) -> Sample {
  var rng = random.new(seed)
  padding = ["a", "é", "a b", "a-", "A_", "9"][rng.below(6)].repeat(256)
  var long = Map<Text, Text>()
  for name in grammar.all_names(short.rules) {
    length = [252, 254, 255, 256, 256][rng.below(5)]
    long[name] = "{padding.first_chars(length - name.char_count() - 1)}x{name}"
  }

  rules = short.rules.map(rule => renaming.rename_rule(rule, long))
  undefined = short.window.undefined.map(name => expr.new_name(long, name))
  Sample { rules, window: Window { ..short.window, undefined } }
}

pub fn has_too_long_name(rules: [Rule]) -> Bool {
  grammar.all_names(rules).any(name => name.char_count() > 256)
}

fn Maker.any_expr(edit self, depth: Int) -> Expr {
  if depth == 0 { return @any_leaf() }
  match @rng.below(10) {
    0 | 1 => expr.sequence(@any_exprs(2, depth - 1))
    2 | 3 | 4 => expr.choice(@any_exprs(2, depth - 1))
    5 | 6 => {
      min = [0, 0, 0, 1, 1, 2, 3, 11][@rng.below(8)]
      max: Int? = if @rng.chance(0.4) { none } else { min + [0, 1, 1, 2, 12][@rng.below(5)] }
      expr.repeat(@any_expr(depth - 1), Count { min, max })
    }
    7 if @has_exceptions => {
      left = if @rng.chance(0.8) { @any_set() } else { @any_expr(depth - 1) }
      :except(left, if @rng.chance(0.5) { @any_set() } else { :rule(@callable[3].0, []) })
    }
    8 => @any_use(depth - 1)
    7 | 9 if @callable[1].1 > 0 => {
      (name, arity) = copy @callable[@rng.between(1, 2)]
      :rule(name, @any_exprs(arity, depth - 1))
    }
    else => @any_leaf()
  }
}

fn Maker.any_exprs(edit self, count: Int, depth: Int) -> List<Expr> {
  List.filled_by(count, _ => @any_expr(depth))
}

fn Maker.any_use(edit self, depth: Int) -> Expr {
  (name, arity) = copy @callable[@rng.below(@callable.size)]
  :rule(name, @any_exprs(arity, depth))
}

fn Maker.any_leaf(edit self) -> Expr {
  match @rng.below(20) {
    0..=3 => @any_set()
    4..=6 => @any_use(0)
    7..=11 if @rng.choice(@parameters) is some(parameter) => :parameter(parameter)
    12 | 13 if @any_text(2) is :text(text) and text.bytes.is_ascii() => expr.caseless(text)
    14..=17 if @has_prose => :prose(prose[@rng.below(prose.size)])
    else => {
      length = [0, 1, 1, 1, 2, 3][@rng.below(6)]
      @any_text(length)
    }
  }
}

fn Maker.any_char(edit self) -> Char { @alphabet[@rng.below(@alphabet.size)] }

fn Maker.any_text(edit self, length: Int) -> Expr {
  :text(List.filled_by(length, _ => "{@any_char()}").join(""))
}

// Its ranges start and end at or beside the alphabet's characters.
fn Maker.any_set(edit self) -> Expr {
  var ranges = List<CharRange>()
  for _ in 0..@rng.between(1, 3) {
    first = (Int(@any_char()) + @rng.between(-1, 1)).clamp(0, char_set.max_code)
    ranges.push(CharRange { first, last: min(first + @rng.below(3), char_set.max_code) })
  }

  set = CharSet.of(ranges)
  expr.chars(if @rng.chance(0.1) { set.complement() } else { set })
}
