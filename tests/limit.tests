// What a user is told when a grammar reaches max_growth.

import grammars { Gap, Inexpressible, Style, TooLarge }
import random
import ../core/outline { outline_gaps }

const xml_char = "Char ::= #x9 | #xA | #xD | [#x20-#xD7FF] | [#xE000-#xFFFD] | [#x10000-#x10FFFF]"

test "XML's Char is inexpressible in the styles that have to list its characters" {
  style = each(Style.iso, Style.bnf, Style.ebnf)
  codes: List<grammars.Code> = [0x9, 0xA, 0xD, 0x7F, 0x10FE80]
  gaps = codes.map(code => Gap { rule: "Char", construct: :character(code) })
  expect grammars.print(grammars.parse(xml_char, :w3c), style) fails Inexpressible { gaps }
}

test "each of many rules with a huge set gets its gap" {
  names = List.filled_by(1000, n => "r{n + 1}")
  grammar = grammars.parse(names.map(name => "{name} ::= [#x10000-#x10FFFF]").join("\n"), :w3c)
  gaps = names.map(rule => Gap { rule, construct: :character(0x10FE80) })
  expect grammars.print(grammar, :iso) fails Inexpressible { gaps }
}

fn printed(text: Str, from: Style, to: Style, max_growth: Size) -> Text {
  grammar = grammars.parse(text, from)
  answer = grammars.print(grammar, to, max_growth) catch error {
    return match error {
      Inexpressible { gaps } => outline_gaps(gaps)
      TooLarge { rule, .. } => "too large at {rule}"
    }
  }

  "{answer.text.count("|") + 1} alternatives"
}

test printed {
  "a ::= [a-z] b ::= #x9", :w3c, :bnf, 10               => "`b` has the character U+0009"
  "b ::= #x9 a ::= [a-z]", :w3c, :bnf, 10               => "`b` has the character U+0009"
  "a ::= [a-z]+ - 'if'", :w3c, :bnf, 10                 => "`a` has an exception"
  "a = %x61-7A <any word>", :abnf, :ebnf, 10            => "`a` has a description in words"
  "a = %x20-7F", :abnf, :iso, 10                        => "`a` has the character U+007F"
  "a ::= [a-z]", :w3c, :bnf, 10                         => "too large at a"
  "a ::= [a-z]", :w3c, :bnf, 25                         => "too large at a"
  "a ::= [a-z]", :w3c, :bnf, 26                         => "26 alternatives"
  // The limit is for the whole grammar, and it's the first rule to pass it that's named.
  "a ::= [a-f] b ::= [a-f] c ::= [a-z]", :w3c, :bnf, 10 => "too large at b"
}

test "a limit that stops the exceptions or the copying gives the gaps found so far" {
  (text, style, construct) = each(
    ("a ::= d+ - 'x' b ::= [a-z] - 'm' c ::= d+ - 'y'", Style.w3c, grammars.Construct.exception),
    (`a: g{b} b: f{"x"} c: g{b} f{x}: x x`, Style.lark, grammars.Construct.parameters),
  )
  grammar = grammars.parse(text, style)
  gaps: List<Gap> = [Gap { rule: "a", construct }]
  expect grammars.lower(grammar, max_growth: 1) fails Inexpressible { gaps }
  expect grammars.print(grammar, :abnf, max_growth: 1) fails Inexpressible { gaps }
}

test "a limit that stops the exceptions before any gap is found is too large" {
  // The sets that exceptions lead to are worked out before the exceptions themselves.
  grammar = grammars.parse("a ::= b+ - 'x' b ::= [a-z] - 'm' c ::= b+ - 'y'", :w3c)
  expect grammars.lower(grammar, max_growth: 1) fails TooLarge { rule: "b", max_growth: 1 }
  expect grammars.print(grammar, :abnf, max_growth: 1) fails TooLarge { rule: "b", max_growth: 1 }
}

test "each use of a large set in an exception counts toward the limit" {
  set = List.filled_by(100, n => "#x{(0x4E00 + 2 * n).hex(4)}").join("")
  uses = List.filled(20, "b").join(" | ")
  rules = each("a ::= 'x' - ({uses})", "top ::= 'x' - a a ::= {uses}")
  grammar = grammars.parse("{rules} b ::= [{set}]", :w3c)
  expect grammars.lower(grammar, max_growth: 2000) fails TooLarge { rule: "a", .. }
  expect grammars.lower(grammar, max_growth: 2400) succeeds
}

test "in ISO's style, a limit hides a gap only if an exception names a set of over 12 ranges" {
  gaps: List<Gap> = [Gap { rule: "c", construct: :character(0xA) }]
  text = "a ::= b - #x9\nb ::= [ACEGIKMOQSUWY]\nc ::= #xA"
  thirteen = grammars.parse(text, :w3c)
  expect grammars.print(thirteen, :iso, max_growth: 12) fails TooLarge { rule: "a", .. }
  expect grammars.print(thirteen, :iso, max_growth: 13) fails Inexpressible { gaps }

  twelve = grammars.parse(text.replace("Y", ""), :w3c)
  expect grammars.print(twelve, :iso, max_growth: 0) fails Inexpressible { gaps }
}

test "the parameters that a deep rule passes to its helpers count toward the limit" {
  names = List.filled_by(20, n => "p{n}")
  body = "{"[".repeat(197)}{names.join(" ")}{"]".repeat(197)}"
  grammar = grammars.parse("f\{{names.join(", ")}}: {body}", :lark)
  expect grammars.print(grammar, :lark, max_growth: 399) fails TooLarge { rule: "f", .. }
  expect grammars.print(grammar, :lark, max_growth: 400) succeeds
}

fn message(text: Str) -> Text {
  {
    _ = grammars.print(grammars.parse(text, :w3c), :bnf, max_growth: 10)
  } catch error {
    return "{error}"
  }

  "none"
}

test message {
  "a ::= [a-z]"             => "at `a`, the grammar grew by more than max_growth (10)"
  "a ::= #xA b ::= c - d"   => "this can't be expressed: `b` has an exception; `a` has the character U+000A"
  "a ::= {"(".repeat(200)}" => "1:207: brackets are nested 200 deep"
}

// A grammar that needs a hundred copies of `f`, each with an argument of its own.
fn copied(body: Str, more_in_argument: Str) -> grammars.Grammar {
  uses = List.filled_by(100, n => "f\{b{n} {more_in_argument}}").join(" ")
  grammars.parse("a: {uses}\nf\{x}: {body}\ng\{y}: y y", :lark)
}

test "the counts in each copy of a rule with parameters count toward the limit" {
  grammar = copied("x~{Int.max_value()}", "")
  expect grammars.lower(grammar, max_growth: 1000) fails TooLarge { rule: "a", .. }
  expect grammars.lower(grammar, max_growth: 20_000) succeeds
}

// An expression in Lark's style, of the kinds that get larger when they're rewritten.
fn any_item(edit rng: random.Rng, leaf: Str, depth: Int) -> Text {
  if depth == 0 {
    return if rng.chance(0.8) { leaf } else { `"if"i` }
  }

  (first, second) = (any_item(edit rng, leaf, depth - 1), any_item(edit rng, leaf, depth - 1))
  count = [2, 8, 9, 1000, Int.max_value()][rng.below(5)]
  match rng.below(7) {
    0 => "({first} | {second})+"
    1 => "{first} ".repeat(8)
    2 => "g\{{first}}"
    3 => "({first})~{count}"
    4 => "({first} {second})~0..{count}"
    5 => "({first})~{count / 2}..{count}"
    else => first
  }
}

test "an answer is never many times the size of the limit that allowed it" (seed: Int) {
  var rng = random.new(seed)
  body = any_item(edit rng, "x", rng.between(1, 3))
  more = ["", "c c c c c c c c c c", "c~8", "(c c c)~1000000"][rng.below(4)]
  grammar = copied(body, more)

  // What the arguments turn into is in proportion to the text, so it's free.
  free = grammars.lower(copied("x", more)).sum(production => production.symbols.size)
  var max_growth = 100
  loop {
    productions = grammars.lower(grammar, max_growth) catch TooLarge(_) {
      max_growth *= 2
      continue
    }

    expect productions.sum(production => production.symbols.size) <= free + 4 * max_growth
    return
  }
}
