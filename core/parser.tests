import ./outline { reading }

fn w3c(text: Str) -> Text { reading(:w3c, text) }

test w3c {
  "a ::= b c | 'd'+ e ::= (f | g)* h?" => "a = ((b c) | 'd'#1..); e = ((f | g)#0.. h#0..1)"
  "[1] a ::= b\n| [0-9]\n[2] b\n::= c" => "a = (b | [48-57]); b = c"
  "a ::= b c* - d - 'e' f"             => "a = (b (c#0.. - (d | 'e')) f)"
  "a ::= /* any  digit */\nb ::= /* a note */ c" => "a = <any digit>; b = c"
  ""                                   => "1:1: expected a name"
  "a b"                                => "1:3: expected `::=`"
  "a ::= (b\nc ::= d"                  => "2:1: expected `)`"
  "a ::= | b"                          => "1:7: expected a name, a terminal or a bracket"
  "a ::= b -\nc ::= d"                 => "2:1: expected a name, a terminal or a bracket"
  "a ::= b)"                           => "1:8: expected the end of the rule `a`"
  "a ::= b\na ::= c"                   => "2:1: `a` is already defined at 1:1"
}

fn python(text: Str) -> Text { reading(:python, text) }

test python {
  `a ::= [b] "0"..."9"+ "\" <any letter>` => `a = (b#0..1 [48-57]#1.. '\' <any letter>)`
  "a:\n  | b\n  | c\nd: e\n| f"           => "a = (b | c); d = (e | f)"
  "a: b\nSee below"                       => "2:1: this line neither starts a rule nor is indented to continue one"
  `a: "z"..."a"`                          => "1:10: this range runs backward"
  `a: "ab"..."c"`                         => "1:4: each end of a range has to be one character"
  `a: "a"...`                             => "1:10: each end of a range has to be one character"
}

fn iso(text: Str) -> Text { reading(:iso, text) }

test iso {
  `a = b, [c] | {d}, 3 * 'e';`            => "a = ((b c#0..1) | (d#0.. 'e'#3..3))"
  `a = {b}-, (c - "d"), ? any sign ? | .` => "a = ((b#1.. (c - 'd') <any sign>) | '')"
  "a = (/ b /), (: c :) ! d;"             => "a = ((b#0..1 c#0..) | d)"
  "(* a (* nested *) note *) top rule = toprule, part 2;" => "top rule = (top rule part 2)"
  "a = b; c = d; a = e | f;"              => "a = (b | e | f); c = d"
  "a = b"                                 => "1:6: expected `;`"
  "a = b 'c';"                            => "1:7: expected the end of the rule `a`"
  "a = b-;"                               => "1:7: expected a name, a terminal or a bracket"
  "a = 3 b;"                              => "1:7: expected `*`"
  "a = 9223372036854775808 * b;"          => "1:5: this count doesn't fit in 63 bits"
}

fn wirth(text: Str) -> Text { reading(:wirth, text) }

test wirth {
  `a = b [c] {d | "0" … "9"} . e = .`       => "a = (b c#0..1 (d | [48-57])#0..); e = ''"
  "a = b c\nd = e"                          => "a = (b c); d = e"
  `a = "\t\\\x41\u00e9" '\' """" .`         => "a = ('\t\\Aé' '\\' '\"')"
  "a = `\\` ."                              => `a = '\'`
  "newline = /* the code point U+000A */ ." => "newline = <the code point U+000A>"
  `a = "\q" .`                              => "1:5: this text has an escape that isn't known"
  `a = "\x4`                                => "1:5: this escape needs 2 hexadecimal digits"
  `a = "\ud800" .`                          => "1:5: a surrogate can't be part of a text"
}

test "each use of an undefined rule has its place" {
  undefined = parse("a ::= x b\nb ::= (y | x)*", :w3c).undefined_rules()
  places = undefined.map(rule => rule.uses.map(use => "{use.name} {use.in_rule} {use.position}"))
  expect places == [["x a 1:7", "x b 2:12"], ["y b 2:8"]]
}

fn nested(depth: Int) -> Text { "a ::= {"(".repeat(depth)}b{")".repeat(depth)}" }

test "nesting has a limit" {
  expect w3c(nested(199)) == "a = b"
  expect parse(nested(200), :w3c) fails NestedTooDeeply {
    position: Position { line: 1, column: 207 },
  }
}
