// ISO's style has exceptions but no escapes, so a rule may exclude a character that it can't write.

import random { Rng }
import ./gaps { Gap, Inexpressible, TooLarge }
import ./grammar { Rule }
import ./oracle { Window, accepted }
import ./outline { outline_gaps }
import ./parser { parse }
import ./printing

fn in_iso(w3c: Str) -> Text {
  printed = printing.print(parse(w3c, :w3c).rules, :iso, 1000) catch Inexpressible { gaps } {
    return outline_gaps(gaps)
  }

  printed.text.trim()
}

test "a rule isn't refused for the control characters that it excludes" {
  ascii = List.filled_by(128, code => Char(u8(code)))
  again = parse(in_iso("a ::= [#x0-#x7E] - [#x0-#x1F]"), :iso).rules
  expect accepted(again, "a", Window { alphabet: ascii, max_length: 2 }).keys().sorted()
    == ascii[0x20..0x7F].map(char => "{char}")
}

test in_iso {
  "a ::= [a-c] - [#x0-#x1F]"     => `a = "a" | "b" | "c" ;`
  "a ::= [#x0-#x23] - [#x0-#x9]" => "`a` has the character U+000A"
  `a ::= [a-c] - "b"`            => `a = ("a" | "b" | "c") - "b" ;`
  "a ::= ([^a] - [^ab])+ - 'bb'" => `a = ("b", { "b" }) - "bb" ;`
  "a ::= b - #x9 b ::= [xy]"     => "a = \"x\" | \"y\" ;\nb = \"x\" | \"y\" ;"
  // Another rule has to be printed too, and an exception that isn't between sets has to be kept.
  "a ::= b - #x9 b ::= [#x9x]"   => "`b` has the character U+0009"
  "a ::= [xy]+ - #x9"            => "`a` has the character U+0009"
  "a ::= undefined - #x9"        => "`a` has the character U+0009"
}

// Sets in the W3C's style, on both sides of the first character that can be written, U+0020.
fn any_set(edit rng: Rng, names: [Text], depth: Int) -> Text {
  first = rng.between(0x1D, 0x23)
  if depth == 0 {
    if rng.chance(0.2) and rng.choice(names) is some(name) { return name }
    return "[#x{first.hex(2)}-#x{(first + rng.below(4)).hex(2)}]"
  }

  (left, right) = (any_set(edit rng, names, depth - 1), any_set(edit rng, names, rng.below(depth)))
  "({left} {if rng.chance(0.6) { "-" } else { "|" }} {right})"
}

// What the rule accepts, of the characters that those sets may have.
fn members(rules: [Rule], name: Str) -> List<Text> {
  alphabet = List.filled_by(16, offset => Char(u8(0x1A + offset)))
  accepted(rules, name, Window { alphabet, max_length: 1 }).keys().sorted()
}

test "exceptions between sets are refused only for characters that are left, whatever the limit" (
  seed: Int,
) {
  var rng = random.new(seed)
  for _ in 0..20 {
    (a, b) = (any_set(edit rng, ["b"], rng.between(1, 3)), any_set(edit rng, [], rng.below(3)))
    text = "a ::= {a} b ::= {b}"
    rules = parse(text, :w3c).rules
    is_writable = ["a", "b"].all(name => members(rules, name).all(member => member >= " "))
    printed = printing.print(rules, :iso, 1000) catch Inexpressible { gaps } {
      expect (text, is_writable) == (text, false)
      for gap in gaps {
        :character(code) = gap.construct else panic("{text}: {gap}")
        expect (text, members(rules, gap.rule).has("{Char(u8(code))}")) == (text, true)
      }

      for limit in [0, 3] {
        expect printing.print(rules, :iso, limit) fails Inexpressible { gaps }
      }

      continue
    }

    again = parse(printed.text, :iso).rules
    for name in ["a", "b"] {
      expect (text, members(again, name)) == (text, members(rules, name))
    }

    _ = printing.print(rules, :iso, 0) catch TooLarge(_) {}
  }
}

test "exceptions that can be written are kept, and cost only the characters that they list" {
  sparse = List.filled_by(20, at => "#x{(0x41 + 2 * at).hex(2)}").join("")
  rules = parse("a ::= (b | b) - 'A' b ::= [{sparse}]", :w3c).rules
  expect printing.print(rules, :iso, 20).text.starts_with(`a = (b | b) - "A" ;`)
}

test "an exception that's worked out is listed as rewritten, and costs only what's left" {
  rules = parse("a ::= [^a] - [^a-k]", :w3c).rules
  expect printing.print(rules, :iso, 10).rewritten.has(Gap { rule: "a", construct: :exception })
  expect printing.print(rules, :iso, 9) fails TooLarge { rule: "a", .. }
}
