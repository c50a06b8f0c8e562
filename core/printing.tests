import ./expr { Expr }
import ./gaps { Construct, Inexpressible }
import ./oracle { Window, accepted }
import ./outline { outline_gaps }
import ./parser { parse }
import ./samples { Sample, has_too_long_name, sample, with_long_names }

fn convert(text: Str, from: Style, to: Style) -> Printed {
  print(parse(text, from).rules, to, 1000)
}

fn number_in(style: Style) -> List<Text> {
  printed = convert(`whole-number = ["-"] 1*BIT / 2*3%s"x"`, :abnf, style)
  printed.text.lines().map(line => "{line}")
}

test "one grammar in every style" {
  expect number_in(:bnf) == [
    `<whole-number> ::= <whole-number_1> <BIT> <whole-number_2>`,
    `    | "x" "x" <whole-number_3>`,
    `<whole-number_1> ::= "-" | ""`,
    `<whole-number_2> ::= <BIT> <whole-number_2> | ""`,
    `<whole-number_3> ::= "x" | ""`,
    `<BIT> ::= "0" | "1"`,
  ]
  expect number_in(:ebnf)
    == [`<whole-number> ::= [ "-" ] <BIT>+ | "x" "x" [ "x" ]`, `<BIT> ::= "0" | "1"`]
  expect number_in(:abnf) == [`whole-number = [ "-" ] 1*BIT / 2*3%s"x"`, `BIT = %x30-31`]
  expect number_in(:iso)
    == [`whole number = [ "-" ], BIT, { BIT } | 2 * "x", [ "x" ] ;`, `BIT = "0" | "1" ;`]
  expect number_in(:wirth)
    == [`whole_number = [ "-" ] BIT { BIT } | "x" "x" [ "x" ] .`, `BIT = "0" … "1" .`]
  expect number_in(:w3c) == [`whole-number ::= "-"? BIT+ | "x" "x" "x"?`, `BIT ::= [0-1]`]
  expect number_in(:python)
    == [`whole_number ::= [ "-" ] BIT+ | "x" "x" [ "x" ]`, `BIT ::= "0"..."1"`]
  expect number_in(:lark) == [`whole_number: [ "-" ] bit+ | "x"~2..3`, `bit: "0".."1"`]
}

test "what was rewritten or renamed is reported" {
  printed = convert(`a-b = 2c "x"`, :abnf, :wirth)
  expect printed.rewritten.map(gap => gap.construct) == [:count, :caseless_text, :char_set]
  expect printed.rewritten.all(gap => gap.rule == "a-b")
  expect printed.renamed == Map.of_pairs([("a-b", "a_b")])

  same = convert(`a-b = 2c "x"`, :abnf, :abnf)
  expect same.rewritten.is_empty() and same.renamed.is_empty()
  expect convert("a = b\nb = 0c", :abnf, :abnf).rewritten == [Gap { rule: "b", construct: :count }]
}

fn rewrites(text: Str, from: Style, to: Style) -> Text {
  outline_gaps(convert(text, from, to).rewritten)
}

test rewrites {
  "a ::= b?", :w3c, :bnf                                  => "`a` has a group, an option or a repetition"
  "a ::= b c ::= d (e | f)", :w3c, :bnf                   => "`c` has a group, an option or a repetition"
  "a ::= b+", :w3c, :wirth                                => "`a` has a repetition count"
  "a ::= [a-z] - 'x'", :w3c, :abnf                        => "`a` has an exception; `a` has a set of characters"
  "a: f\{b} f\{x}: x", :lark, :abnf                       => "`f` has parameters or arguments"
  `a: "x"i`, :lark, :w3c                                  => "`a` has a text that ignores case"
  `a: "'\""`, :lark, :w3c                                 => "`a` has a text that doesn't fit in one pair of quotes"
  "a = b <words>", :abnf, :w3c                            => "`a` has a description in words"
  "a = {"[".repeat(199)}b{"]".repeat(199)}", :abnf, :abnf => "`a` has very deep nesting"
  // Nothing is rewritten that the style has a notation for.
  "a = <words>", :abnf, :w3c                              => ""
  "a ::= b+ - [a-cx]", :w3c, :w3c                         => ""
  "a ::= b+", :w3c, :python                               => ""
  `a: f{b~2..3} f{x}: x "y"i`, :lark, :lark               => ""
}

fn refusal(text: Str, from: Style, to: Style) -> Text {
  _ = convert(text, from, to) catch Inexpressible { gaps } { return outline_gaps(gaps) }
  "none"
}

test refusal {
  "a = CRLF <words>\nb =/ a", :abnf, :bnf  => "`b` has additions but no definition; `a` has a description in words; `CRLF` has the character U+000D; `CRLF` has the character U+000A"
  "a ::= b+ - 'x'", :w3c, :abnf            => "`a` has an exception"
  "a ::= b+ - 'x'", :w3c, :iso             => "none"
  "a =/ b", :abnf, :lark                   => "none"
  // RFC 3986 writes the empty path in this way.
  "a = 0<pchar>", :abnf, :lark             => "none"
  // Nor can anything else that's repeated no times get a grammar refused.
  `a = 0 * (b - "xy");`, :iso, :abnf       => "none"
  `a: g{b}~0`, :lark, :abnf                => "none"
  `a: f{b} f{x}: x f{x x}~0`, :lark, :abnf => "none"
}

test "prose that isn't printable ASCII is read in ABNF, but isn't printed in it" {
  expect refusal("a = ? see § 2 ? ;", :iso, :abnf) == "`a` has a description in words"
  expect convert("a = ? see § 2 ? ;", :iso, :w3c).text == "a ::= /* see § 2 */\n"
  expect parse("a = <é>", :abnf).rules[0].body == :prose("é")
}

test "rules that come to share a helper rule each get its gaps" {
  both = "`a` has the character U+0009; `z` has the character U+0009"
  expect refusal("a = 10%x09 z = 10%x09", :abnf, :bnf) == both

  // Here the helper for the argument has a helper of its own, for the count.
  argument = `"a long argument" "\t"~10`
  expect refusal("a: f\{{argument}} z: f\{{argument}} f\{x}: x", :lark, :bnf) == both

  rewritten = convert(`a = 10"x" z = 10"x"`, :abnf, :w3c).rewritten
  expect rewritten.filter(gap => gap.construct is :caseless_text).map(gap => gap.rule) == ["a", "z"]
}

fn printed_text(text: Str, from: Style, to: Style) -> Text { convert(text, from, to).text.trim() }

// Our own reader would take each of these in a looser form, which a style's definition doesn't.
test printed_text {
  "a ::= b (c - d)", :w3c, :w3c  => "a ::= b (c - d)"
  "a ::= '~' #x7F", :w3c, :abnf  => `a = "~" %x7F`
  "a ::= ''", :w3c, :lark        => "a: ()"
  "a ::= _b __c _1", :w3c, :lark => "a: _b c rule_1"
}

test "only the grammar's own names are listed as renamed" {
  printed = convert("a: f\{b} f\{x}: x", :lark, :abnf)
  expect printed.text == "a = f-1\nf-1 = b\n" and printed.renamed.is_empty()
}

test "a long choice is wrapped between alternatives" {
  expect convert("a ::= [a-p]", :w3c, :iso).text == """
    a = "a" | "b" | "c" | "d" | "e" | "f" | "g" | "h" | "i" | "j" | "k" | "l" | "m"
        | "n" | "o" | "p" ;

    """
}

test "the deepest grammar that can be read is printed so that it can be read again" {
  deepest = each(
    (Style.abnf, "a = {"*[b / ".repeat(199)}%x63{"]".repeat(199)}"),
    (Style.lark, "a: f\{\"c\"} f\{x}: {"[b | ".repeat(199)}x{"]*".repeat(199)}"),
  )
  style = each(Style.all)
  printed = print(parse(deepest.1, deepest.0).rules, style, 10_000)
  window = Window { alphabet: ['c'], max_length: 1, undefined: ["b"] }
  expect accepted(parse(printed.text, style).rules, "a", window).keys().sorted() == ["", "c", "①"]
}

// Written from the styles' own documents, and not from the table that the code uses. It only says
// which kinds a style may refuse. gaps.tests says exactly which gaps each of these samples has.
table may_refuse(style: Style, construct: Construct) -> Bool {
  :iso or :w3c                     | :exception                        => false
  :lark                            | :parameters or :endless_arguments => false
  :abnf or :lark                   | :addition                         => false
  :abnf or :wirth or :w3c or :lark | :character(_)                     => false
  _                                | :exception or :parameters or :endless_arguments or :addition or :character(_) or :prose => true
  _                                | _                                 => false
}

// RFC 5234 has no place for any other character, though our own reader may take one.
fn is_abnf_alphabet(text: Str) -> Bool { text.bytes.all(byte => byte is '\n' | 0x20..=0x7E) }

test "no character gets into printed ABNF that it doesn't allow, wherever a grammar has it" {
  for code in List.filled_by(0x180, code => code) + [0x200B, 0xFEFF, 0x1F600, 0x10FFFF] {
    char = Char.of(u32(code)) else panic("none of these is a surrogate")
    text = "x{char}y"
    for body in [Expr.prose(text), :text(text), :rule(text, []), expr.code(code)] {
      printed = print([Rule { name: "a", body }], :abnf, 1000) catch Inexpressible { gaps } {
        expect body is :prose(_) and (char == '>' or not (0x20 <= code <= 0x7E))
        expect gaps == [Gap { rule: "a", construct: :prose }]
        continue
      }

      expect (printed.text, is_abnf_alphabet(printed.text)) == (printed.text, true)
    }
  }
}

fn new_name(printed: Printed, name: Str) -> Text { printed.renamed.get(name) else name }

// Returns how many styles can express the grammar.
pub fn compare_printed(grammar: Sample) -> Int {
  var compared = 0
  rules = grammar.rules.filter(rule => rule.parameters.is_empty())
  before = rules.map(rule => accepted(grammar.rules, rule.name, grammar.window))
  for style in Style.all {
    printed = print(grammar.rules, style, 10_000_000) catch Inexpressible { gaps } {
      expect gaps.all(gap => may_refuse(style, gap.construct))
      continue
    }

    if style is :abnf { expect is_abnf_alphabet(printed.text) }
    again = parse(printed.text, style)
    expect not has_too_long_name(again.rules)
    undefined = grammar.window.undefined.map(name => new_name(printed, name))
    window = Window { ..grammar.window, undefined }
    expect rules.map(rule => accepted(again.rules, new_name(printed, rule.name), window)) == before
    compared += 1
  }

  compared
}

test "what's printed reads back, and each rule accepts the same strings" (seed: Int) {
  expect List.filled_by(5, index => compare_printed(sample(seed, index))).sum() > 0
}

test "that also holds if the names leave no room for a number or a longer spelling" (seed: Int) {
  _ = compare_printed(with_long_names(sample(seed, 0), seed))
}
