// What each style's notation means, as the strings that it accepts. This checks the oracle too.

import ./oracle { Window, accepted }
import ./parser { parse }
import ./style { Style }

fn strings(style: Style, text: Str) -> Text {
  grammar = parse(text, style)
  window = Window {
    alphabet: ['a', 'b', 'A'],
    max_length: 4,
    undefined: ["s", "other"],
    prose: ["words", "Words"],
  }

  accepted(grammar.rules, "s", window).keys().sorted().join(" ")
}

test strings {
  :bnf, "<s> ::= a <s> b | ε"                  => " aabb ab"
  :ebnf, "<s> ::= <s> [b] | a"                 => "a ab abb abbb"
  :abnf, `s = "ab" / 2*3%x62`                  => "Ab ab bb bbb"
  :abnf, `s = 5*["b"] "b" "b" "b" / 5"a"`      => "bbb bbbb"
  :abnf, "s =/ <words> other"                  => "① ⓐ②"
  :python, "s ::= <Words> <words> | other"     => "② ⓑⓐ"
  :iso, `s = ({"a"}-) - t; t = 2 * "a";`       => "a aaa aaaa"
  :iso, `s = {["a"]}- ;`                       => " a aa aaa aaaa"
  :wirth, `s = "A" … "a" .`                    => "A a"
  :w3c, "s ::= [^a] | [ab] - 'b' 'b'"          => "A ab b"
  :python, `s ::= ["a"] "b"`                   => "ab b"
  :lark, `s: twice{"a" | "b"} twice{x}: x x`   => "aa ab ba bb"
  :lark, `s: grow{"a"} grow{x}: x | grow{x x}` => "a aa aaaa"
}
