// The rules that every ABNF grammar may use without defining them (RFC 5234, appendix B.1).

import ./char_set { CharRange, CharSet }
import ./expr { Expr }

// No body names another core rule, since a grammar may give that name a meaning of its own.
internal fn body_of(name: Str) -> Expr? {
  match name.upper_ascii() {
    "ALPHA" => any_of([('A', 'Z'), ('a', 'z')])
    "BIT" => any_of([('0', '1')])
    "CHAR" => any_of([(0x01, 0x7F)])
    "CR" => :text("\r")
    "CRLF" => :text("\r\n")
    "CTL" => any_of([(0x00, 0x1F), (0x7F, 0x7F)])
    "DIGIT" => any_of([('0', '9')])
    "DQUOTE" => :text("\"")
    "HEXDIG" => any_of([('0', '9'), ('A', 'F'), ('a', 'f')])
    "HTAB" => :text("\t")
    "LF" => :text("\n")
    "LWSP" => :repeat(:choice([blank(), :sequence([:text("\r\n"), blank()])]), expr.zero_or_more)
    "OCTET" => any_of([(0x00, 0xFF)])
    "SP" => :text(" ")
    "VCHAR" => any_of([(0x21, 0x7E)])
    "WSP" => blank()
    else => none
  }
}

fn blank() -> Expr { any_of([('\t', '\t'), (' ', ' ')]) }

fn any_of(ends: [(u8, u8)]) -> Expr {
  :chars(CharSet.of(ends.map(((first, last)) => CharRange { first, last })))
}
