import ./oracle { Window, accepted }
import ./parser { parse }

// As RFC 5234 defines them in its appendix B.1, without the comments.
const from_rfc = """
  ALPHA  = %x41-5A / %x61-7A
  BIT    = "0" / "1"
  CHAR   = %x01-7F
  CR     = %x0D
  CRLF   = CR LF
  CTL    = %x00-1F / %x7F
  DIGIT  = %x30-39
  DQUOTE = %x22
  HEXDIG = DIGIT / "A" / "B" / "C" / "D" / "E" / "F"
  HTAB   = %x09
  LF     = %x0A
  LWSP   = *(WSP / CRLF WSP)
  OCTET  = %x00-FF
  SP     = %x20
  VCHAR  = %x21-7E
  WSP    = SP / HTAB
  """

test "each core rule accepts what RFC 5234 says that it does" {
  window = each(
    Window { alphabet: List.filled_by(0x102, code => Char.of(u32(code)) else '?'), max_length: 1 },
    Window { alphabet: " \t\r\n\u{B}a".char_list(), max_length: 4 },
  )
  rfc = parse(from_rfc, :abnf).rules
  expect rfc.size == 16
  for rule in rfc {
    implied = parse("top = {rule.name}", :abnf)
    expect implied.undefined_rules().is_empty()
    expect accepted(implied.rules, "top", window) == accepted(rfc, rule.name, window)
  }
}

test "only ABNF has core rules" {
  expect parse("a = DIGIT .", :wirth).undefined_rules().map(rule => rule.name) == ["DIGIT"]
  expect parse("a = DIGITS", :abnf).undefined_rules().map(rule => rule.name) == ["DIGITS"]
}

test "a grammar's own definition of one core rule doesn't change another" {
  rules = parse(`a = HEXDIG CRLF DIGIT = "x" CR = "x"`, :abnf).rules
  window = Window { alphabet: ['x', '1', '\r', '\n'], max_length: 3 }
  expect accepted(rules, "a", window).keys() == ["1\r\n"]
}
