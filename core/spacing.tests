// Grammars are copied from web pages, mail and PDF files, which each lay them out in their own way.

import ./detection { Ambiguous, detect }
import ./outline { reading }
import ./style { Style }

test "a no-break space separates things as a plain one does" {
  (style, text, meaning) = each(
    (Style.ebnf, "<e> ::= <t>\u{A0}+ <e>", "e = (t '+' e)"),
    (Style.bnf, "<a b> ::= <a\u{A0}b> x", "a b = (a b 'x')"),
    (Style.w3c, "a ::= b [WFC:\u{A0}Legal Character]", "a = b"),
  )
  expect reading(style, text) == meaning
}

test "a no-break space doesn't get a style assumed" {
  expect detect("<e> ::= <t> \{\u{A0}+ <t> }") fails Ambiguous { .. }
}
