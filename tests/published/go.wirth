// Some productions, laid out as in Go's specification.
newline        = /* the Unicode code point U+000A */ .
unicode_letter = /* a Unicode code point categorized as "Letter" */ .
letter         = unicode_letter | "_" .
decimal_digit  = "0" … "9" .
identifier     = letter { letter | unicode_digit } .
decimal_lit    = "0" | ( "1" … "9" ) [ [ "_" ] decimal_digits ] .
decimal_digits = decimal_digit { [ "_" ] decimal_digit } .
escaped_char   = `\` ( "a" | "b" | "f" | "n" | "r" | "t" | "v" | `\` | "'" | `"` ) .
raw_string_lit = "`" { unicode_char | newline } "`" .
EmptyStmt      = .
