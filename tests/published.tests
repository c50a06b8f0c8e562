// Grammars as specifications lay them out, through the calls that a user has.

import grammars { Gap, Inexpressible, Production, Style }
import json
import random

const json_text: Str = embed "published/json.abnf"
const xml_text: Str = embed "published/xml.w3c"
const go_text: Str = embed "published/go.wirth"

fn summary(text: Str) -> Text {
  reading = grammars.detect(text)
  undefined = reading.grammar.undefined_rules()
    .map(rule => "{rule.name} {rule.uses.map(use => use.position.line)}")
  "{reading.styles} {reading.grammar.rules.size} {undefined.join(", ")}".trim()
}

test summary {
  json_text => "[abnf] 32"
  xml_text  => "[w3c] 11 Name [10, 15]"
  go_text   => "[wirth] 10 unicode_digit [6], unicode_char [10]"
}

test "XML's exception between strings is reported, and those between characters aren't" {
  xml = grammars.parse(xml_text, :w3c)
  gaps: List<Gap> = [Gap { rule: "CharData", construct: :exception }]
  expect grammars.lower(xml) fails Inexpressible { gaps }
  expect grammars.print(xml, :abnf) fails Inexpressible { gaps }
}

test "a grammar that's printed in its own style reads back as it was" {
  (text, style) = each((xml_text, Style.w3c), (go_text, Style.wirth))
  grammar = grammars.parse(text, style)
  expect grammars.parse(grammars.print(grammar, style).text, style).rules == grammar.rules
}

// Where a rule can end, if it starts at `start`. JSON's grammar has no left recursion.
fn ends(productions: [Production], name: Str, text: Str, start: Int) -> Set<Int> {
  var all = Set<Int>()
  for production in productions {
    if production.name != name { continue }
    var reached: List<Int> = [start]
    for symbol in production.symbols {
      reached = Set.of(reached.flat_map(at => match symbol {
        :rule(inner) => ends(productions, inner, text, at).keys()
        :text(part) if text[at..].starts_with(part) => [at + part.size]
        :chars(set) if text.get(at) is some(byte) and set.has(byte) => [at + 1]
        else => []
      })).keys()
    }

    all.extend(reached)
  }

  all
}

fn is_json(text: Str) -> Bool {
  _ = json.parse(text) catch _ { return false }
  true
}

const json_cases: List<Text> = [
  `{"a": [1, -2.5e+3, null]}`,
  ` [ ] `,
  `"\u00Af\n\\"`,
  "0",
  "true",
  `[[],{}]`,
  "1E5",
  "",
  "01",
  "1.",
  "TRUE",
  "[1,]",
  `"\u00A"`,
  `"\x"`,
  "\"\t\"",
  `{"a" 1}`,
  "-",
  "[1 2]",
]

test "JSON's grammar agrees with a JSON parser, after printing and lowering" {
  style = each(Style.abnf, Style.wirth, Style.w3c, Style.lark)
  printed = grammars.print(grammars.detect(json_text).grammar, style)
  productions = grammars.lower(grammars.parse(printed.text, style))
  for text in json_cases {
    expect ends(productions, productions[0].name, text, 0).has(text.size) == is_json(text)
  }
}

const heads: List<Text> = ["a ::= ", "a = ", "a: ", "<a> ::= ", "[1] a ::= ", "!a.2: "]

const signs =
  `a b <a> | / , ; . ( ) [ ] { } * + ? - ~ .. ... ^ 0 2 99 " ' "x" "" \ #x %x D800 /* */ < > é i`
    + ` ! # .2 [2] "\1 377"`

const breaks: List<Text> = [" ", " ", "\n", "\nb = ", "\nb ::= ", "\na =/ ", "\nf\{x}: x", " f\{"]

test "any text gets an answer, and whatever is read can be printed and read again" (seed: Int) {
  pieces = breaks + signs.words().map(sign => "{sign}")
  var rng = random.new(seed)
  for _ in 0..100 {
    body = List.filled_by(rng.below(7), _ => pieces[rng.below(pieces.size)]).join("")
    text = heads[rng.below(heads.size)] + body
    for style in Style.all {
      grammar = grammars.parse(text, style) catch grammars.SyntaxError(_) { continue }
      _ = grammars.lower(grammar) catch Inexpressible(_) {}
      for target in Style.all {
        printed = grammars.print(grammar, target) catch Inexpressible(_) { continue }
        expect grammars.parse(printed.text, target) succeeds
      }
    }
  }
}

fn is_inside(position: grammars.Position, text: Str) -> Bool {
  line = text.split('\n').get(position.line - 1) else return false
  1 <= position.column <= line.char_count() + 1
}

test "a damaged grammar is read, or else each style's error is at a place in it" (seed: Int) {
  pieces = breaks + signs.words().map(sign => "{sign}")
  var rng = random.new(seed)
  var chars = [json_text, xml_text, go_text][rng.below(3)].char_list().map(char => "{char}")
  for _ in 0..rng.between(1, 4) {
    at = rng.below(chars.size)
    chars[at] = if rng.chance(0.3) { "" } else { pieces[rng.below(pieces.size)] }
  }

  text = chars[..if rng.chance(0.2) { rng.below(chars.size) } else { chars.size }].join("")
  reading = grammars.detect(text) catch failure {
    match failure {
      grammars.NoStyleFits { errors } => {
        expect errors.all(error => is_inside(error.position, text))
        expect errors.map(error => error.position).reversed().is_sorted()
      }
      grammars.Ambiguous(_) => {}
      grammars.NestedTooDeeply(_) => panic("these have few brackets")
    }

    return
  }

  expect reading.grammar.uses.all(use => is_inside(use.position, text))
}

test "a rule is found by its name" {
  go = grammars.parse(go_text, :wirth)
  expect go.rules.all(rule => go.rule(rule.name) == rule)
  expect go.rule("unicode_char") is none
}

test "grammars are equal if their rules and uses are, whichever styles read them" {
  expect grammars.parse("a = b", :abnf) == grammars.parse("a = b", :wirth)
  expect grammars.parse("a = b", :abnf) != grammars.parse("a =  b", :abnf)
  expect grammars.parse("a = b", :abnf) != grammars.parse("a = b [\"1\"]", :abnf)
}
