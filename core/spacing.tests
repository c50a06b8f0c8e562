// Grammars are copied from web pages, mail and PDF files, which each lay them out in their own way.

import unicode
import ./detection { Ambiguous, detect }
import ./grammar { Use }
import ./lexer { SyntaxError }
import ./outline { outline_rules, reading }
import ./parser { parse }
import ./samples { printed_samples }
import ./style { Style }

test "a no-break space separates things as a plain one does" {
  (style, text, meaning) = each(
    (Style.ebnf, "<e> ::= <t>\u{A0}+ <e>", "e = (t '+' e)"),
    (Style.bnf, "<a b> ::= <a\u{A0}b> x", "a b = (a b 'x')"),
    (Style.w3c, "a ::= b [WFC:\u{A0}Legal Character]", "a = b"),
  )
  expect reading(style, text) == meaning
}

test "a no-break space doesn't get a style assumed" {
  expect detect("<e> ::= <t> \{\u{A0}+ <t> }") fails Ambiguous { .. }
}

// These have each place where a style allows a space. Where a space is written `·`, the line can't
// be broken.
const examples: List<(Style, Text)> = [
  (:bnf, "<a sum> ::= <a sum> + <a term> | minus <a term>\n<a term> ::= ( <b> ) <= ε\n"),
  (:ebnf, "<a sum> ::= <b> \{ + <b> } [ * <a sum> ] ? <b>+\n<b> ::= ( x | y )* z\n"),
  (:abnf, "a = *b 1*c *( d / \"e\" ) [ *2f ] <some more words> ;·a·note\na =/ %x30-39 <more>\n"),
  (:iso, "top rule = 3 * a part , \{ top rule }- , ? some words ? ;\n(* a note *) a part = b ;\n"),
  (:wirth, "a = b [ \"0\" … \"9\" ] \{ c } . //·a·note\nb = /* some words */ .\n"),
  (
    :w3c,
    "[1]·a ::= b ? - c [·WFC:·Legal·Character·]\n[2]·b ::= /* some words */\n[3]·c ::= [01]\n",
  ),
  (:python, "a ::= b ? [ 'x' ] <some more words> #·a·note\nb : 'a' ... 'z' <more>\n"),
  (
    :lark,
    "%import·common.INT\n%declare·B\n?a : ( b B ) ? c ->·alias //·a·note\n"
      + "?f \{ x , y } : x ~ 2 .. 3 y ?\n%extend a : f \{ INT , \"z\" }\n"
      + "!?g . 2 : a #·a·note\n",
  ),
]

fn plain(example: Str) -> Text { example.replace("·", " ") }

// Each text that an example becomes, if just one of the characters that are picked is replaced.
fn variants(example: Str, is_picked: fn(Char) -> Bool, by: Str) -> List<Text> {
  var all = List<Text>()
  for (at, char) in unicode.char_indices(example) {
    if is_picked(char) {
      all.push(plain("{example[..at]}{by}{example[at + char.utf8_size()..]}"))
    }
  }

  all
}

const spaces = "\t\u{B}\u{C}\u{85}\u{A0}\u{1680}\u{2003}\u{2009}\u{2028}\u{202F}\u{205F}\u{3000}"

test "any kind of space gives the same rules, with their uses in the same places" {
  (style, example) = each(examples)
  expected = parse(plain(example), style)
  for space in spaces.chars {
    for text in variants(example, char => char is ' ' | '·', "{space}") {
      expect reading(style, text) == outline_rules(expected.rules)
      expect parse(text, style).uses == expected.uses
    }
  }
}

test "a carriage return alone ends a line" {
  (style, text, meaning) = each(
    (Style.lark, "a: b\r?c: d", "a = b; c = d"),
    (Style.w3c, "[1] a ::= b\r[2] c ::= d", "a = b; c = d"),
    (Style.w3c, "a ::= b\rc ::= 'd\re ::= f'", "2:7: this has no closing `'` on its line"),
  )
  expect reading(style, text) == meaning
}

// All that a caller is told.
fn answer(style: Style, text: Str) -> (Text, List<Use>) {
  (reading(style, text), parse(text, style).uses catch _ { [] })
}

test "any kind of line end gives the same rules, uses and errors" {
  (style, example) = each(examples)
  damaged = variants(example, _ => true, "") + variants(example, _ => true, "\n")
  for text in damaged + [plain(example)] {
    for line_end in ["\r\n", "\r"] {
      expect answer(style, text.replace("\n", line_end)) == answer(style, text)
    }
  }
}

const runs_on = "this runs on into a line that isn't indented, so its closing sign may be missing"

test "prose that isn't closed doesn't swallow the rules below it" {
  expect reading(:abnf, "a = <one\nb = c\nd = <two>") == "1:5: {runs_on}"
  expect reading(:python, "  a ::= b <one\n    more\n  c ::= <two>") == "1:11: {runs_on}"

  // It may still go on over lines that are indented or blank.
  expect reading(:abnf, "  a = <one\n\n \n   two> b\n  b = a") == "a = (<one two> b); b = a"
}

test "no rule vanishes for lack of one closing sign" (seed: Int) {
  // In the other styles, a comment or prose may run over any lines, so one that a missing quote
  // opens can't be told from one that's meant.
  printed = printed_samples(seed, [:bnf, :ebnf, :abnf, :python, :lark])
  for (style, example) in examples + printed.filter(((_, text)) => text.size < 2000) {
    rule_count = parse(plain(example), style).rules.size
    for text in variants(example, char => char is '>' | '"' | '\'' | ')' | ']' | '}' | '?', "") {
      damaged = parse(text, style) catch SyntaxError(_) { continue }
      expect (damaged.rules.size, text) == (rule_count, text)
    }
  }
}

test "a long rule can be wrapped inside a name, or before a question mark" {
  (style, text, meaning) = each(
    (Style.bnf, "<a> ::= <b> <unsigned\n    integer>", "a = (b unsigned integer)"),
    (Style.lark, "a: (b c)\n  ? d", "a = ((b c)#0..1 d)"),
  )
  expect reading(style, text) == meaning
}

test "a rule means the same wherever it's wrapped onto an indented line" {
  (style, example) = each(examples)
  for line_break in ["\n ", "\n\t", " \n\n    "] {
    for text in variants(example, char => char == ' ', line_break) {
      expect reading(style, text) == reading(style, plain(example))
    }
  }
}
