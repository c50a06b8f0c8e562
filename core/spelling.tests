import ./lexer
import ./parser { parse }

// Reads a terminal in the W3C's style, and writes it in another.
fn respelled(w3c: Str, style: Style) -> Text {
  spell(parse("a ::= {w3c}", :w3c).rules[0].body, style) else "none"
}

test respelled {
  `"if"`, :abnf           => `%s"if"`
  `"1+"`, :abnf           => `"1+"`
  `'é"'`, :abnf           => "%xE9.22"
  `'\"'`, :wirth          => `"\\\""`
  `'\"'`, :iso            => `'\"'`
  `""`, :iso              => "()"
  "#xA", :lark            => `"\n"`
  "#x7F", :wirth          => `"\u007F"`
  "#xA", :w3c             => "#x0A"
  "#x10FE80", :lark       => `"\U0010FE80"`
  "#xA", :python          => "none"
  "[a-f]", :abnf          => "%x61-66"
  "[a-f]", :wirth         => `"a" … "f"`
  "[a-f]", :python        => `"a"..."f"`
  "[a-f]", :iso           => "none"
  "[a-fz]", :lark         => "none"
  "[#x0-#xD800]", :lark   => "none"
  "[^<&]", :w3c           => "[^&<]"
  "[a-f z^]", :w3c        => "[#x20#x5E#x61-#x66z]"
  "/* any  sign */", :iso => "? any sign ?"
  "/* why? */", :iso      => "none"
  "/* any sign */", :abnf => "<any sign>"
  "/* any sign */", :bnf  => "none"
}

type Byte = Int where 0 <= it <= 127

test "a set reads back from the W3C's brackets" (ends: [(Byte, Byte)], is_negated: Bool) {
  listed = CharSet.of(ends.map(((a, b)) => CharRange { first: a, last: a + b % 3 }))
  set = if is_negated { listed.complement() } else { listed }
  written = spell(:chars(set), :w3c) else return
  expect lexer.tokenize(written, :w3c).tokens[0].kind == :terminal(expr.chars(set))
}

test "the unquotable characters are those that a style with no ranges can't spell" {
  set_time_limit(120s)
  style = each(Style.bnf, Style.ebnf, Style.iso)
  for code in 0..=char_set.max_code {
    expect unquotable.has(code) == (spell(expr.code(code), style) is none)
  }
}

test "a style can spell a line feed just if the table says that it can write the unquotable" {
  style = each(Style.all)
  expect (spell(:text("\n"), style) is not none) == style.can_write_unquotable()
}

// Each is special in some style, or is beside a place where the way to write it changes.
const awkward =
  "\u{0}\t\n\u{B}\u{C}\r\u{1F} !\"#'*-/0:;<>?AF[\\]^`afinx~\u{7F}\u{9F}\u{A0}éε\u{2028}"
    + "\u{D7FF}\u{E000}\u{FEFF}\u{FFFF}\u{10000}\u{10FE80}\u{10FFFF}"

test "a text that can be spelled reads back as just that text" {
  style = each(Style.all)
  for first in awkward.chars {
    for text in awkward.char_list().map(second => "{first}{second}") + ["{first}"] {
      written = spell(:text(text), style) else continue
      tokenized = lexer.tokenize(written, style)
      expect tokenized.error is none
      expect tokenized.tokens.map(token => token.kind) == [:terminal(:text(text)), :end]
    }
  }
}
