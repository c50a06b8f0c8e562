// In the W3C's style, `[2]` may be a production's number or a set of characters, and so may a
// constraint such as `[VC: x]`.

import ./lexer { kinds, set }
import ./outline { place_after, reading }

fn w3c(text: Str) -> Text { reading(:w3c, text) }

test w3c {
  "[1] a ::= b\n| [0-9]\n[2] b\n::= c" => "a = (b | [48-57]); b = c"
  "a ::= b [VC: One] [ NSC: Two ]"     => "a = b"
  "a ::= b [WFC:x]"                    => "a = (b [58-58 67-67 70-70 87-87 120-120])"
  "a ::= b [12] c ::= d"               => "a = (b [49-50]); c = d"
}

test "production numbers and constraints aren't sets" {
  expect kinds("[4a] a ::= [12] [ WFC: Legal Character ]\n[12]\nb ::=", :w3c)
    == [:name("a"), :mark(:defines), set("12"), set("12"), :name("b"), :mark(:defines), :end]
}

const stray_number = "put this number at the start of the rule's line, or this set in parentheses"

test "a production number that's out of place isn't read as a set" {
  expect w3c(`[1] a ::= b [2] c ::= "d"`) == "1:13: {stray_number}"
  expect w3c("[1] a ::= b\n[4a]\nc ::= \"d\"") == "2:1: {stray_number}"
}

test "a set of digits can still end a rule" {
  text = each(
    "a ::= b [01]\nc ::= \"d\"",
    "[1] a ::= b [01]\n[2] c ::= \"d\"",
    "[1] a ::= b ([01])\nc ::= \"d\"",
  )
  expect w3c(text) == "a = (b [48-49]); c = 'd'"
}

const gaps: List<Text> = [
  "",
  " ",
  "\n",
  "\r\n\n  ",
  "\u{A0}",
  " /* x */ ",
  "\n/* x */",
  " [VC: x] ",
  "\n[VC: x]\n",
]

// Each way to lay out a bracket between the rule `a` and the head of the rule `c`.
fn layouts(bracket: Str) -> List<Text> {
  gaps.flat_map(before => gaps.flat_map(after => gaps.map(in_head => {
    "a ::= b{before}{bracket}{after}c{in_head}::= d"
  })))
}

test "in a numbered text, a number is skipped or refused at its place, wherever it's put" {
  number = each("[2]", "[4a]", "[107B]")
  first = each("[1] ", "/* x */\n  [1a]")
  for layout in layouts(number) {
    text = first + layout
    answer = w3c(text)
    is_refused = answer.starts_with("{place_after(text.cut_text(number).0)}: put this number")
    if not is_refused { expect (answer, text) == ("a = b; c = d", text) }
  }
}

test "in a numbered text, a set that can't be the next rule's number is kept" {
  (bracket, meaning) = each(
    ("([01])", "[48-49]"),
    ("[01]+", "[48-49]#1.."),
    ("[01] e", "[48-49] e"),
    ("[0-1]", "[48-49]"),
    ("[#x30]", "'0'"),
    ("[a]", "'a'"),
    ("[a0]", "[48-48 97-97]"),
    ("[0ab]", "[48-48 97-98]"),
    ("[0 1]", "[32-32 48-49]"),
    ("'[0]'", "'[0]'"),
  )

  for gap in gaps.filter(gap => not gap.is_empty()) {
    expect w3c("[1] a ::= b {bracket}{gap}c ::= d") == "a = (b {meaning}); c = d"
  }
}

test "a set of digits is kept if the next rule has a number, or the first has none" {
  for gap in gaps {
    expect w3c("[1] a ::= b{gap}[01]\n[2] c ::= d") == "a = (b [48-49]); c = d"
    expect w3c("a ::= b\n[2] c ::= d [01]{gap}e ::= f") == "a = b; c = (d [48-49]); e = f"
  }
}

test "a rule's number doesn't stand in for a later one's" {
  text = "[1] a ::= b\n[2] c ::= d\ne ::= f [4] g ::= h"
  expect w3c(text).starts_with("3:9: put this number")
}

test "a first number that's alone on its line gets the same advice" {
  expect w3c("[1]\na ::= b\n[2]\nc ::= d").starts_with("1:1: put this number")
}

test "a comment before a rule's `::=` doesn't turn its number into a terminal" {
  text = each("a ::= b\n[2] b /* note */\n    ::= \"x\"", "[1] a ::= b\n[2] b /* note */ ::= \"x\"")
  expect w3c(text) == "a = b; b = 'x'"
}

test "a set before a name and a comment is kept if they don't begin a rule" {
  expect w3c("a ::=\n[2] b /* note */\nb ::= \"x\"") == "a = ('2' b); b = 'x'"
}

test "nothing that's skipped between a rule's name and its `::=` changes what's read" {
  (first, bracket) = (each("", "[1] "), each("\n[2] ", "\n  [4a]", " [2] ", "\n[2]\n", "\n[2] e "))
  start = "{first}a ::= b{bracket}c"
  odd: List<Text> = ["/**/", "/*/ ::= \n[3] e ::= */", "[ wfc: /* ]"]
  for one in gaps + odd {
    for other in gaps + odd {
      text = "{start}{one}{other}::= d"
      expect (w3c(text), text) == (w3c("{start} ::= d"), text)
    }
  }
}
