import random
import ./gaps { Inexpressible, TooLarge }
import ./lowering
import ./oracle { Window, accepted }
import ./outline { outline_rules }
import ./parser { parse }
import ./printing
import ./samples { sample }

fn with_counts(counts: Counts, abnf: Str) -> Text {
  var rewriter = Rewriter.new(parse(abnf, :abnf).rules)
  rewriter.limit_counts(counts)
  outline_rules(rewriter.rules)
}

test with_counts {
  :absent, "a = 1*b 2*4c 0d"  => "a = (b b#0.. c c (c c#0..1)#0..1)"
  :absent, "a = 10b a_1"      => "a = (a_2 a_2 a_2 a_2 a_2 a_1); a_2 = (b b)"
  :one_or_more, "a = 1*b 2*c" => "a = (b#1.. c c c#0..)"
  :exact, "a = 2*5b"          => "a = (b#2..2 b#0..1#3..3)"
  :bounded, "a = 2*5b 2*c"    => "a = (b#2..5 c#2..2 c#0..)"
}

fn without_brackets(w3c: Str) -> Text {
  var rewriter = Rewriter.new(parse(w3c, :w3c).rules)
  rewriter.limit_counts(:absent)
  rewriter.remove_brackets()
  outline_rules(rewriter.rules)
}

test without_brackets {
  "a ::= b? | c (d | e)"            => "a = (b | '' | (c a_1)); a_1 = (d | e)"
  "a ::= (b | c?)* z ::= (b | c?)*" => "a = a_1; a_1 = ((b a_1) | (c a_1) | ''); z = a_1"
}

test "a count keeps both its ends" {
  counts = each(Counts.all)
  (least, extra) = (each(0, 1, 9, 10, 23), each(0, 1, 9, 10, 22))
  var rewriter = Rewriter.new(parse("a = {least}*{least + extra}%x61", :abnf).rules)
  rewriter.limit_counts(counts)

  lengths =
    accepted(rewriter.rules, "a", Window { alphabet: ['a'], max_length: 47 }).map(text => text.size)
  expect lengths.sorted() == List.filled_by(extra + 1, more => least + more)
}

fn without_exceptions(text: Str) -> Text {
  var rewriter = Rewriter.new(parse(text, :w3c).rules)
  rewriter.remove_exceptions()
  rules = rewriter.finish().rules catch Inexpressible(error) {
    return error.gaps.map(gap => gap.rule).join(" ")
  }

  outline_rules(rules[..1])
}

test without_exceptions {
  "a ::= ([0-9] - '5')*"                               => "a = [48-52 54-57]#0.."
  "a ::= b - c b ::= c | [x-z] - 'y' c ::= '1' | '2'"  => "a = [120-120 122-122]"
  "a ::= b - b b ::= 'x'"                              => "a = []"
  // Each of these has a side that's longer than a character, recursive, undefined or prose.
  "a ::= [a-z] - 'if' b ::= [a-z]+ - 'x'"              => "a b"
  "a ::= b - 'x' b ::= 'y' | a"                        => "a"
  "a ::= [a-z] - b c ::= d - 'x' d ::= /* a letter */" => "a c"
}

test "sets that are built on each other stop at the limit" {
  var text = "a ::= r0 - 'x' r100 ::= 'x'"
  for n in 0..100 { text.add(" r{n} ::= #x{n}00 | r{n + 1}") }
  var rewriter = Rewriter.new(parse(text, :w3c).rules, max_growth: 1000)
  expect rewriter.remove_exceptions() fails TooLarge { max_growth: 1000, .. }
}

fn without_parameters(lark: Str) -> Text {
  var rewriter = Rewriter.new(parse(lark, :lark).rules, max_growth: 1000)
  rewriter.remove_parameters()
  rules = rewriter.finish().rules catch Inexpressible(error) { return "{error.gaps[0]}" }
  outline_rules(rules)
}

test without_parameters {
  `f{x, y}: x y a: f{b, "c"} f{b, "c"} f{x, x}` => "a = (f_1 f_1 f_2); f_1 = (b 'c'); f_2 = (x x)"
  `a: f{b, c} f{x, y}: x | f{y, x}`             => "a = f_1; f_1 = (b | f_2); f_2 = (c | f_1)"
  `a: f{b} f{x}: x | f{g{c}} g{x}: x`           => "a = f_1; f_1 = (b | f_2); g_1 = c; f_2 = (g_1 | f_2)"
  `a: b f{x}: f{x x}`                           => "a = b"
  `a: f{b} f{x}: x | g{x x} g{y}: f{y}`         => "`f` has arguments that grow without end"
  `a: f{b}`                                     => "`a` has parameters or arguments"
  `a: f{b} %extend f{x}: x`                     => "`a` has parameters or arguments"
  `f{x}: x`                                     => "`f` has parameters or arguments"
}

test "a grammar that doubles at each step stops at the limit" {
  var text = "a: f0\{b}\nf40\{x}: x"
  for n in 0..40 { text.add("\nf{n}\{x}: f{n + 1}\{x b} f{n + 1}\{x c}") }
  expect without_parameters(text) fails TooLarge { max_growth: 1000, .. }
}

fn fitted(style: Style, lark: Str) -> Text {
  var rewriter = Rewriter.new(parse(lark, :lark).rules, max_growth: 1000)
  rewriter.fit_terminals(style)
  rules = rewriter.finish().rules catch Inexpressible(error) { return "{error.gaps[0]}" }
  outline_rules(rules)
}

test fitted {
  :iso, `a: "0".."2" "x1"i` => "a = (('0' | '1' | '2') ('X' | 'x') '1')"
  :w3c, `a: "x1"i`          => "a = ([88-88 120-120] '1')"
  :abnf, `a: "\"x"i`        => "a = ('\"' ('X' | 'x'))"
  :python, `a: "x\"y\"'z"`  => `a = ('x"y"' ''z')`
  :w3c, `a: "x\r\ny"`       => "a = ('x' '\r' '\n' 'y')"
  :iso, `a: "x\r\ny"`       => "`a` has the character U+000D"
  :bnf, `a: "z".."é"`       => "`a` has the character U+007F"
  :python, `a: "z".."é"`    => "a = [122-233]"
  :python, `a: "\t".."z"`   => "`a` has the character U+0009"
}

test "listing a set's characters stops at the limit" {
  expect fitted(:bnf, `a: "\u4e00".."\u9fff"`) fails TooLarge { rule: "a", max_growth: 1000 }
}

type Outcome = written(Text) | lowered(List<lowering.Production>) | refused(List<Gap>) | too_large

// With no style, the grammar is lowered.
fn outcome(rules: [Rule], style: Style?, max_growth: Size) -> Outcome {
  match style {
    some(target) => Outcome.written(printing.print(rules, target, max_growth).text)
    none => Outcome.lowered(lowering.lower(rules, max_growth))
  } catch error {
    match error {
      Inexpressible { gaps } => :refused(gaps)
      TooLarge(_) => :too_large
    }
  }
}

// The gaps found so far, if the limit is reached while copying rules or working out exceptions.
fn gaps_if_cut_short(rules: [Rule], style: Style?, max_growth: Size) -> List<Gap>? {
  var rewriter = Rewriter.new(rules, max_growth)
  rewriter.drop_zero_repeats()
  if style is not some(:abnf | :lark) { rewriter.refuse_additions() }
  {
    if style is not some(:lark) { rewriter.remove_parameters() }
    if style is not some(:iso | :w3c) { rewriter.remove_exceptions() }
    if style is some(:iso) { rewriter.remove_unquotable_exceptions() }
  } catch _ {
    return rewriter.refused.keys()
  }

  none
}

fn compare_limits(rules: [Rule]) {
  targets: List<Style?> = Style.all.map(style => some(style)) + [none]
  for style in targets {
    unlimited = outcome(rules, style, 1_000_000_000)
    expect unlimited is not :too_large
    for max_growth in [0, 2, 8, 32] {
      limited = outcome(rules, style, max_growth)
      if gaps_if_cut_short(rules, style, max_growth) is some(found) {
        expect limited == if found.is_empty() { :too_large } else { :refused(found) }
        all: List<Gap> = if unlimited is :refused(gaps) { gaps } else { [] }
        expect all.first_items(found.size) == found
      } else if unlimited is :refused(_) {
        expect limited == unlimited
      } else {
        expect limited is :too_large or limited == unlimited
      }
    }
  }
}

test "a limit changes no answer, except to refuse as too large what could be written" (seed: Int) {
  for index in 0..5 { compare_limits(sample(seed, index).rules) }
}

test "that's also so if it stops ISO's pass, which only a larger set than a sample's can do" {
  rules = parse("a ::= b - #x9 b ::= [ACEGIKMOQSUWY] {each("", "c ::= #xA")}", :w3c).rules
  expect gaps_if_cut_short(rules, :iso, 8) == []
  compare_limits(rules)
}

// Each is at or near a place where what can be written changes, or is far from any.
const edges: List<Code> = [
  0, 0x20, 0x7F, 0xA0, 0x61C, 0x200E, 0x2028, 0x2066, 0x4E00, 0xD800, 0xE000, 0xFFFF, 0x10FE80,
  0x10FF00, 0x10FFFF,
]

test "a set is refused for the first of its characters that can't be written" (seed: Int) {
  var rng = random.new(seed)
  for style in [Style.bnf, Style.ebnf, Style.iso] {
    set = CharSet.of(List.filled_by(rng.between(1, 3), _ => {
      first = (edges[rng.below(edges.size)] + rng.between(-8, 8)).clamp(0, char_set.max_code)
      CharRange { first, last: min(first + rng.below(8), char_set.max_code) }
    }))

    codes = set.ranges.flat_map(
      range => List.filled_by(range.last - range.first + 1, n => range.first + n)
    )
    rules: List<Rule> = [Rule { name: "a", body: :chars(set) }]
    if codes.first_where(code => spell(expr.code(code), style) is none) is some(code) {
      expect outcome(rules, style, 0) == :refused([Gap { rule: "a", construct: :character(code) }])
    } else {
      expect outcome(rules, style, codes.size - 1) is :too_large
      expect outcome(rules, style, codes.size) is :written(_)
    }
  }
}
