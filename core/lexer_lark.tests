// What only speaks to Lark's own parser changes nothing that a caller is told.

import random
import ./outline { reading }
import ./samples { printed_samples }

test "Lark's comments, signs before a name and priorities are skipped" {
  (text, meaning) = each(
    ("a: \"#\" B # c\n!?c: \"y\"\nB.2: \"z\"", "a = ('#' B); c = 'y'; B = 'z'"),
    ("a.-1: b\n?!b: c?\n!f\{x}.2: x", "a = b; b = c#0..1; f(x) = $x"),
    // A question mark is still a suffix, unless it starts a rule's line.
    ("a: b ?!c: d\n?\n!e: f !?g: h", "a = b#0..1; c = d#0..1; e = f; g = h"),
  )
  expect reading(:lark, text) == meaning
}

const modifiers: List<Text> = ["", "?", "!", "!?", "?!"]
const priorities: List<Text> = ["", ".2", ".-1", ".+0", " . 10 ", ".99999999999999999999"]

test "no sign before a Lark rule's name, or priority after it, changes any rule" (seed: Int) {
  var rng = random.new(seed)
  example = "a: f\{b}?\nf\{x}: x~2\n%extend a: \"0\"..\"9\"\n%extend f\{x}:\nb: a"
  for text in [example, printed_samples(seed, [:lark]).first()?.1 else example] {
    lines = text.lines().map(line => {
      if line.starts_with(" ") { return "{line}" }
      (head, body) = line.trim_prefix("%extend ").cut(':')
      extend = if line.starts_with("%extend ") { "%extend " } else { "" }
      modifier = modifiers[rng.below(modifiers.size)]
      "{extend}{modifier}{head}{priorities[rng.below(priorities.size)]}:{body else ""}"
    })

    expect (reading(:lark, lines.join("\n")), lines) == (reading(:lark, text), lines)
  }
}
