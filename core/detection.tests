import ./outline { outline_rules }
import ./parser { NestedTooDeeply }

fn names(reading: Reading) -> Text { reading.styles.map(style => style.name).join("+") }

fn verdict(text: Str) -> Text {
  reading = detect(text) catch failure {
    return match failure {
      Ambiguous(ambiguous) => ambiguous.readings.map(names).join(" or ")
      NoStyleFits(_) => "none"
      NestedTooDeeply(_) => "too deep"
    }
  }

  names(reading)
}

test verdict {
  "<op> ::= + | ) | ("        => "bnf"
  `<a> ::= { "x" }`           => "ebnf"
  "a = 1*b / c"               => "abnf"
  "a = b, c;"                 => "iso"
  `a = { b "c" } .`           => "wirth"
  "a ::= [a-z]+"              => "w3c"
  `a ::= ["a"..."z"] <words>` => "python"
  `a: b~2`                    => "lark"
  // The styles agree.
  `<a> ::= "x" <a> | ""`      => "bnf+ebnf"
  "a ::= b | c*"              => "w3c+python"
  "a = b [c]"                 => "abnf+wirth"
  // They differ on a bracket, a space, a letter's case, a bar or a backslash.
  "a ::= [b]"                 => "w3c or python"
  "<a> ::= [ <b> ]"           => "bnf or ebnf"
  "a = b c ;"                 => "abnf+wirth or iso"
  `a = "x" ;`                 => "abnf or iso+wirth"
  "a: | b"                    => "python or lark"
  `a = "\n" | b .`            => "iso or wirth"
  `a = "\v" | "\n" .`         => "iso or wirth"
  // A comment hides no style that has comments of its kind.
  `NL: "\n"`                  => "python or lark"
  "# note\nNL: \"\\n\""       => "python or lark"
  "# note\nstart: \"a\" b"    => "python+lark"
  // No style reads these.
  ""                          => "none"
  "Dear reader,"              => "none"
}

test "an ambiguous text gives both meanings, and where they part" {
  _ = detect("top ::= a\na ::= [b]") catch Ambiguous(ambiguous) {
    meanings = ambiguous.readings.map(reading => outline_rules(reading.grammar.rules))
    expect meanings == ["top = a; a = 'b'", "top = a; a = b#0..1"]
    expect "{ambiguous}"
      == "the text means different things in W3C EBNF, and in the Python reference's EBNF, starting at the rule `a`"
    return
  }

  panic("a style was assumed")
}

test "a use below a comment has its place" {
  undefined = detect("# note\nstart: \"a\" b").grammar.undefined_rules()
  expect undefined.map(rule => "{rule.name} {rule.uses.map(use => use.position)}") == ["b [2:12]"]
}

test "a text that fits no style gets the error that's furthest in" {
  _ = detect("a = 1*b\nb = (c / d\n") catch NoStyleFits(misfit) {
    expect misfit.errors.size == Style.all.size
    expect "{misfit}"
      == "the text fits no style, and the closest stops at 3:1: expected `)` (in ABNF)"
    return
  }

  panic("a style was assumed")
}

test "a style that runs out of depth isn't taken not to fit" {
  expect verdict("<a> ::= {"(".repeat(300)}x{")".repeat(300)}") == "too deep"
}
