import ./outline { reading }

fn w3c(text: Str) -> Text { reading(:w3c, text) }

test w3c {
  "a ::= b c | 'd'+ e ::= (f | g)* h?" => "a = ((b c) | 'd'#1..); e = ((f | g)#0.. h#0..1)"
  "[1] a ::= b\n| [0-9]\n[2] b\n::= c" => "a = (b | [48-57]); b = c"
  "a ::= b c* - d - 'e' f"             => "a = (b (c#0.. - (d | 'e')) f)"
  "a ::= /* any  digit */\nb ::= /* a note */ c" => "a = <any digit>; b = c"
  ""                                   => "1:1: expected a name"
  "a b"                                => "1:3: expected `::=`"
  "a ::= (b\nc ::= d"                  => "2:1: expected `)`"
  "a ::= | b"                          => "1:7: expected a name, a terminal or a bracket"
  "a ::= b -\nc ::= d"                 => "2:1: expected a name, a terminal or a bracket"
  "a ::= b)"                           => "1:8: expected the end of the rule `a`"
  "a ::= b\na ::= c"                   => "2:1: `a` is already defined at 1:1"
}

fn python(text: Str) -> Text { reading(:python, text) }

test python {
  `a ::= [b] "0"..."9"+ "\" <any letter>` => `a = (b#0..1 [48-57]#1.. '\' <any letter>)`
  "a:\n  | b\n  | c\nd: e\n| f"           => "a = (b | c); d = (e | f)"
  "a: b\nSee below"                       => "2:1: this line neither starts a rule nor is indented to continue one"
  `a: "z"..."a"`                          => "1:10: this range runs backward"
  `a: "ab"..."c"`                         => "1:4: each end of a range has to be one character"
  `a: "a"...`                             => "1:10: each end of a range has to be one character"
}

test "each use of an undefined rule has its place" {
  undefined = parse("a ::= x b\nb ::= (y | x)*", :w3c).undefined_rules()
  places = undefined.map(rule => rule.uses.map(use => "{use.name} {use.in_rule} {use.position}"))
  expect places == [["x a 1:7", "x b 2:12"], ["y b 2:8"]]
}

fn nested(depth: Int) -> Text { "a ::= {"(".repeat(depth)}b{")".repeat(depth)}" }

test "nesting has a limit" {
  expect w3c(nested(199)) == "a = b"
  expect parse(nested(200), :w3c) fails NestedTooDeeply {
    position: Position { line: 1, column: 207 },
  }
}
