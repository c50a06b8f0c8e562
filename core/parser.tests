import ./outline { reading }
import ./samples { printed_samples }

fn w3c(text: Str) -> Text { reading(:w3c, text) }

test w3c {
  "a ::= b c | 'd'+ e ::= (f | g)* h?" => "a = ((b c) | 'd'#1..); e = ((f | g)#0.. h#0..1)"
  "a ::= b c* - d - 'e' f"             => "a = (b (c#0.. - (d | 'e')) f)"
  "a ::= /* any  digit */\nb ::= /* a note */ c" => "a = <any digit>; b = c"
  ""                                   => "1:1: expected a name"
  "a b"                                => "1:3: expected `::=`"
  "a ::= (b\nc ::= d"                  => "2:1: expected `)`"
  "a ::= | b"                          => "1:7: expected a name, a terminal or a bracket"
  "a ::= b -\nc ::= d"                 => "2:1: expected a name, a terminal or a bracket"
  "a ::= b)"                           => "1:8: expected the end of the rule `a`"
  "a ::= b\na ::= c"                   => "2:1: `a` is already defined at 1:1"
}

fn python(text: Str) -> Text { reading(:python, text) }

test python {
  `a ::= [b] "0"..."9"+ "\" <any letter>` => `a = (b#0..1 [48-57]#1.. '\' <any letter>)`
  "a:\n  | b\n  | c\nd: e\n| f"           => "a = (b | c); d = (e | f)"
  "a: b\nSee below"                       => "2:1: this line neither starts a rule nor is indented to continue one"
  `a: "z"..."a"`                          => "1:10: this range runs backward"
  `a: "ab"..."c"`                         => "1:4: each end of a range has to be one character"
  `a: "a"...`                             => "1:10: each end of a range has to be one character"
}

fn iso(text: Str) -> Text { reading(:iso, text) }

test iso {
  `a = b, [c] | {d}, 3 * 'e';`            => "a = ((b c#0..1) | (d#0.. 'e'#3..3))"
  `a = {b}-, (c - "d"), ? any sign ? | .` => "a = ((b#1.. (c - 'd') <any sign>) | '')"
  "a = (/ b /), (: c :) ! d;"             => "a = ((b#0..1 c#0..) | d)"
  "(* a (* nested *) note *) top rule = toprule, part 2;" => "top rule = (top rule part 2)"
  "a = b; c = d; a = e | f;"              => "a = (b | e | f); c = d"
  "a = b"                                 => "1:6: expected `;`"
  "a = b 'c';"                            => "1:7: expected the end of the rule `a`"
  "a = b-;"                               => "1:7: expected a name, a terminal or a bracket"
  "a = 3 b;"                              => "1:7: expected `*`"
  "a = 9223372036854775808 * b;"          => "1:5: this count doesn't fit in 63 bits"
  "a = [b]-;"                             => "1:9: expected a name, a terminal or a bracket"
  "a = \{b} - c -;"                       => "1:14: expected a name, a terminal or a bracket"
  "a = b;\nA = c;"                        => "a = b; A = c"
}

fn wirth(text: Str) -> Text { reading(:wirth, text) }

test wirth {
  `a = b [c] {d | "0" … "9"} . e = .`       => "a = (b c#0..1 (d | [48-57])#0..); e = ''"
  "a = b c\nd = e"                          => "a = (b c); d = e"
  `a = "\t\\\x41\u00e9" '\' """" .`         => "a = ('\t\\Aé' '\\' '\"')"
  "a = `\\` ."                              => `a = '\'`
  "newline = /* the code point U+000A */ ." => "newline = <the code point U+000A>"
  "a = (* note *) ."                        => "a = ''"
  "a = (* note *) /* words */ (* note *) ." => "a = <words>"
  `a = "(*" | "*)" .`                       => "a = ('(*' | '*)')"
  `a = "\a\b\v\101" .`                      => "a = '\u{7}\u{8}\u{B}A'"
  `a = "\400" .`                            => "1:5: this escape needs 3 octal digits, up to 377"
  `a = "\10" .`                             => "1:5: this escape needs 3 octal digits, up to 377"
  `a = "\q" .`                              => "1:5: this text has an escape that isn't known"
  `a = "\x4`                                => "1:5: this escape needs 2 hexadecimal digits"
  `a = "\ud800" .`                          => "1:5: a surrogate can't be part of a text"
}

fn abnf(text: Str) -> Text { reading(:abnf, text) }

test abnf {
  "a = b ; note\rc = d"                         => "a = b; c = d"
  "a = *b 1*c 2*4d *5e 3f [g]"                  => "a = (b#0.. c#1.. d#2..4 e#0..5 f#3..3 g#0..1)"
  `a = "If" %s"If" %i"If" "1" <words>`          => "a = (i'if' 'If' i'if' '1' <words>)"
  "a = %x30-39 %d65.66 %b1000011 %xD800.41"     => "a = ([48-57] 'AB' 'C' [55296-55296] 'A')"
  "   a = b ; note\r\n     / c\r\n   B = A\r\n" => "a = (B | c); B = a"
  "a = b\nc = d\nA =/ e / f"                    => "a = (b | e | f); c = d"
  "a =/ b\nc =/ d\nc = e"                       => "a += b; c = (d | e)"
  "a = hexdig DIGIT\nDIGIT = b"                 => "a = (hexdig DIGIT); DIGIT = b; hexdig = [48-57 65-70 97-102]"
  `BIT =/ "2"`                                  => "BIT = ([48-49] | '2')"
  "a = b\nA = c"                                => "2:1: `a` is already defined at 1:1"
  "a = b* c"                                    => "1:6: a star has to be just before the item that it repeats"
  "a = (b)*c"                                   => "1:8: a star has to be just before the item that it repeats"
  "a = 4*2b"                                    => "1:5: this count runs backward"
  "a = %x39-30"                                 => "1:5: this range runs backward"
  "a = %b12"                                    => "1:5: expected the number of a character, up to hexadecimal 10FFFF"
  `a = "é"`                                     => "1:5: a text that ignores case has to be ASCII"
  "a = b\nStandards Track"                      => "2:1: this line neither starts a rule nor is indented to continue one"
  "a = b * c"                                   => "1:7: a star has to be just before the item that it repeats"
  "a =/ b\na = c\na = d"                        => "3:1: `a` is already defined at 2:1"
}

test "a rule that's only added to is undefined, and a core rule isn't" {
  undefined = parse("a = ALPHA Cap\ncap =/ x X", :abnf).undefined_rules()
  places = undefined.map(rule => rule.uses.map(use => "{use.name} {use.position}"))
  expect places == [["cap 1:11", "cap 2:1"], ["x 2:8", "x 2:10"]]
}

fn bnf(text: Str) -> Text { reading(:bnf, text) }

test bnf {
  "<a  b> ::= <c> [ <a b> ] | if(<c>)\n<c> ::= ε |" => "a b = ((c '[' a b ']') | ('if' '(' c ')')); c = ('' | '')"
  "<op> ::= <|<=|<>|:=<op'>"                        => "op = ('<' | '<=' | '<>' | (':=' op'))"
  `<a> ::= "|" begin '"' ""`                        => `a = ('|' 'begin' '"')`
  `<a> ::= [ "b" ]`                                 => "1:9: this sign has no quotes, though other terminals do"
  "<d> ::= 0 | ... | 9"                             => "1:13: an ellipsis leaves something out, so spell that out or put the dots in quotes"
  "<a> ::= b\nSemantics"                            => "2:1: this line neither starts a rule nor is indented to continue one"
  "a ::= b"                                         => "1:1: expected a name"
  "<d> ::= 0 | … | 9"                               => "1:13: an ellipsis leaves something out, so spell that out or put the dots in quotes"
}

fn ebnf(text: Str) -> Text { reading(:ebnf, text) }

test ebnf {
  `<a> ::= {<b>}+ {<c>}* ({<d>})+`      => "a = (b#1.. c#0.. d#0..#1..)"
  `<a> ::= [ <b> ] { + <c> } (x|*)+ y?` => "a = (b#0..1 ('+' c)#0.. ('x' | '*')#1.. 'y'#0..1)"
  `<a> ::= "/"* '='+`                   => "a = ('/'#0.. '='#1..)"
  "<n> ::= -? <d>"                      => "n = ('-?' d)"
  "<n> ::= (-)? <d>"                    => "n = ('-'#0..1 d)"
  `<a> ::= "b" [a-z]`                   => "1:15: this sign has no quotes, though other terminals do"
}

fn lark(text: Str) -> Text { reading(:lark, text) }

test lark {
  `a: b~3 c ~ 2..5 "a".."z" "If"i |`             => "a = ((b#3..3 c#2..5 [97-122] i'if') | '')"
  `a: list{b | c, ","} list{x, s}: x (s x)*`     => "a = list((b | c), ','); list(x, s) = ($x ($s $x)#0..)"
  "f\{x}: x\n%extend f\{x}: g\{x}\n%extend h: x" => "f(x) = ($x | g($x)); h += x"
  "%import common.INT\n?a: INT -> number // note\n  | b" => "a = (INT | b)"
  "a: f\nf\{x}: x"                               => "1:4: `f` takes 1 argument"
  "a: a\{b}"                                     => "1:4: `a` takes 0 arguments"
  "f\{x, x}: x"                                  => "1:6: `x` is already a parameter"
  "f\{x}: x\{a}"                                 => "1:8: a parameter can't take arguments"
  "f\{x}: x\n%extend f\{y}: y"                   => "2:9: `f` had other parameters earlier"
  "a: b~5..2"                                    => "1:6: this count runs backward"
  "a: /b+/"                                      => "1:4: regular expressions aren't read"
  "a: b\n%ignore c"                              => "2:1: `%ignore` isn't read"
  "a: b\n?c: d\n?\ne: f"                         => "a = b; c = d#0..1; e = f"
  "a: !b"                                        => "1:4: expected the end of the rule `a`"
  "a: b !\nc: d"                                 => "1:6: expected the end of the rule `a`"
  "!!a: b"                                       => "1:1: expected a name"
  "?!?a: b"                                      => "1:1: expected a name"
  "a: b.2"                                       => "1:5: expected the end of the rule `a`"
  "a.1.2: b"                                     => "1:4: expected `:`"
  "a.-: b"                                       => "1:2: expected a priority after `.`"
  "f.2\{x}: x"                                   => "1:4: expected `:`"
  "%declare B\na: B"                             => "a = B"
}

test "a parameter isn't an undefined rule, apart from outside its own rule" {
  undefined = parse("f\{x}: g\{x, y}\na: x", :lark).undefined_rules()
  expect undefined.map(rule => "{rule.name} {rule.uses[0].position}")
    == ["g 1:7", "y 1:12", "x 2:4"]
}

test "the earliest error is the one that's reported" {
  expect w3c("a ::= )\nb ::= 'c") == "1:7: expected a name, a terminal or a bracket"
  expect w3c("a ::= (b 'c") == "1:10: this has no closing `'` on its line"
}

test "each use of an undefined rule has its place" {
  undefined = parse("a ::= x b\nb ::= (y | x)*", :w3c).undefined_rules()
  places = undefined.map(rule => rule.uses.map(use => "{use.name} {use.in_rule} {use.position}"))
  expect places == [["x a 1:7", "x b 2:12"], ["y b 2:8"]]
}

fn nested(depth: Int) -> Text { "a ::= {"(".repeat(depth)}b{")".repeat(depth)}" }

test "an addition is a use, and a use names its rule as the definition spells it" {
  extended = parse("%extend a: a", :lark).undefined_rules()[0].uses
  expect extended.map(use => "{use.position}") == ["1:9", "1:12"]
  expect parse("top = b\nTOP =/ b", :abnf).uses.all(use => use.in_rule == "top")
}

test "nesting has a limit" {
  expect w3c(nested(199)) == "a = b"
  expect parse(nested(200), :w3c) fails NestedTooDeeply {
    position: Position { line: 1, column: 207 },
  }
}

test "rules end in the same places however their lines are broken" (seed: Int) {
  for (style, text) in printed_samples(seed) {
    rules = parse(text, style).rules
    for line_end in [" ", "\r\n", "\n\n"] {
      expect parse(text.replace("\n", line_end), style).rules == rules
    }
  }
}

test "a stray character is reported at its own line and column" (seed: Int) {
  for (style, text) in printed_samples(seed) {
    for use in parse(text, style).uses {
      // A name is a place that isn't inside a terminal.
      var lines = text.lines().map(line => "{line}")
      edit line = lines[use.position.line - 1]
      line.insert(line.first_chars(use.position.column - 1).size, "\u{1}")
      expect reading(style, lines.join("\n")) == "{use.position}: U+0001 means nothing here"
    }
  }
}
