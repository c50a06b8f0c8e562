// README.md's known limits, in its order. These answers aren't wanted. If one is mended, take it
// out both here and there.

import grammars { Document, Gap, Inexpressible, LabeledName, Link, Style, TooLarge, Unjoinable }
import ../core/outline { outline_rules }

fn detected(text: Str) -> Text { outline_rules(grammars.detect(text).grammar.rules) }

test detected {
  `letter ::= 'a'-'z'`                            => "letter = ('a' - 'z')"
  `letter = "a" - "z" ;`                          => "letter = ('a' - 'z')"
  "c ::= #x20-#x7E"                               => "c = (' ' - '~')"
  "[1] a ::= b\n[1.1] b ::= \"x\""                => "a = (b [46-46 49-49]); b = 'x'"
  "[1] a ::= b\n[A4] b ::= \"x\""                 => "a = (b [52-52 65-65]); b = 'x'"
  "[1] a ::= b [ 2 ] c ::= d"                     => "a = (b [32-32 50-50]); c = d"
  "a ::= b\n[2]\nb ::= \"x\""                     => "a = (b '2'); b = 'x'"
  "<a> ::= <b> ; a comment"                       => "a = (b ';' 'a' 'comment')"
  "<a> ::= “x”"                                   => "a = ('“' 'x' '”')"
  "<d> ::= 0 | 1 | .. | 9"                        => "d = ('0' | '1' | '..' | '9')"
  "<e> ::= <e> || <t>"                            => "e = (e | '' | t)"
  "<e> ::= | <t>"                                 => "e = ('' | t)"
  `<s> ::= '<c> {<c>}'`                           => `s = '<c> {<c>}'`
  "<a> ::= < b > <+op>"                           => "a = ('<' 'b' '>' '<+' 'op' '>')"
  "a = b\n(see below)"                            => "a = (b see below)"
  "a =\n/* note */\nb = \"x\""                    => "a = <note>; b = 'x'"
  `a = "1" ; (* "(* x" *) b = "2" ; (* "x *)" *)` => "a = '1'"
  `a = "1" ; (* "x"*)"y" b = "2" ; (* z *) *)`    => "a = '1'"
  `a: "\n" | "\d"`                                => `a = ('\n' | '\d')`
  "// note\na = b c ."                            => "a = (b c)"
  "x = HEXDIG\nDIGIT =/ \"_\""                    => "x = HEXDIG; DIGIT = ([48-57] | '_'); HEXDIG = [48-57 65-70 97-102]"
}

fn document(label: Str, style: Style, text: Str) -> Document {
  Document { label, grammar: grammars.parse(text, style) }
}

fn link(from: Str, to: Str) -> Link {
  Link { from: LabeledName { label: "a", name: from }, to: LabeledName { label: "b", name: to } }
}

test "a core rule wins over another document's rule, and can't be linked" {
  documents: List<Document> = [
    document("a", :abnf, "key = 1*char"),
    document("b", :abnf, "char = %x20-10FFFF"),
  ]
  expect outline_rules(grammars.join(documents).grammar.rules)
    == "key = char#1..; char = [1-127]; b-char = [32-1114111]"
  expect grammars.join(documents, [link("char", "char")]) fails Unjoinable { .. }
}

test "a join ignores Lark's %import" {
  joined = grammars.join([
    document("a", :lark, "%import b.X -> Y\ns: Y"),
    document("b", :lark, "X: \"1\"\nY: \"2\""),
  ])
  expect outline_rules(joined.grammar.rules) == "s = Y; X = '1'; Y = '2'"
}

test "a letter that ignores case isn't a set" {
  joined = grammars.join([document("a", :w3c, "s ::= [a-z] - e"), document("b", :abnf, `e = "e"`)])
  gaps: List<Gap> = [Gap { rule: "s", construct: :exception }]
  expect grammars.lower(joined.grammar) fails Inexpressible { gaps }
}

test "a long argument is refused even if it's never used" {
  grammar = grammars.parse("s: first\{\"a\", \"<div class=x>\\n\"}\nfirst\{x, y}: x", :lark)
  gaps: List<Gap> = [Gap { rule: "s", construct: :character(0xA) }]
  expect grammars.print(grammar, :iso) fails Inexpressible { gaps }
}

test "an addition doesn't fit in a second join if the first renamed its parameter" {
  (a, b) = (document("a", :lark, `%extend f{x}: x y`), document("b", :lark, `x: "1"`))
  c = document("c", :lark, `f{x}: x`)
  ab = Document { label: "ab", grammar: grammars.join([a, b], [link("y", "x")]).grammar }
  expect grammars.join([ab, c]) fails Unjoinable { .. }
  expect grammars.join([a, b, c], [link("y", "x")]) succeeds
}

test "TooLarge can name a copy of a rule with parameters" {
  joined = grammars.join([
    document("a", :w3c, `s ::= x - "b"`),
    document("b", :lark, "x: f\{\"a\"}\nf\{p}: p | \"c\""),
  ])
  expect grammars.lower(joined.grammar, max_growth: 8) fails TooLarge { rule: "f_1", .. }
}
