// ISO's style has exceptions but no escapes, so a rule may exclude a character that it can't write.

import ./gaps { Gap, Inexpressible }
import ./oracle { Window, accepted }
import ./parser { parse }
import ./printing

fn in_iso(w3c: Str, max_growth: Size = 1000) -> Text {
  printed = printing.print(parse(w3c, :w3c).rules, :iso, max_growth) catch Inexpressible { gaps } {
    return gaps.map(gap => "{gap}").join("; ")
  }

  printed.text.trim()
}

test "a rule isn't refused for the control characters that it excludes" {
  ascii = List.filled_by(128, code => Char(u8(code)))
  again = parse(in_iso("a ::= [#x0-#x7E] - [#x0-#x1F]"), :iso).rules
  expect accepted(again, "a", Window { alphabet: ascii, max_length: 2 }).keys().sorted()
    == ascii[0x20..0x7F].map(char => "{char}")
}

test in_iso {
  "a ::= [a-c] - [#x0-#x1F]"     => `a = "a" | "b" | "c" ;`
  "a ::= [#x0-#x23] - [#x0-#x9]" => "`a` has the character U+000A"
  `a ::= [a-c] - "b"`            => `a = ("a" | "b" | "c") - "b" ;`
  "a ::= ([^a] - [^ab])+ - 'bb'" => `a = ("b", { "b" }) - "bb" ;`
  "a ::= b - #x9 b ::= [xy]"     => "a = \"x\" | \"y\" ;\nb = \"x\" | \"y\" ;"
  // Another rule has to be printed too, and an exception that isn't between sets has to be kept.
  "a ::= b - #x9 b ::= [#x9x]"   => "`b` has the character U+0009"
  "a ::= [xy]+ - #x9"            => "`a` has the character U+0009"
  "a ::= undefined - #x9"        => "`a` has the character U+0009"
}
