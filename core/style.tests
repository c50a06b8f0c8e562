// What NOTES.md says of some styles and not others, tried in every style.

import ./outline { reading }

// Fills in a text's names `A` and `B`, its `=` and `|`, and the end `$` of each rule.
fn in_style(pattern: Str, style: Style) -> Text {
  (a, b) = if style is :bnf | :ebnf { ("<a>", "<b>") } else { ("a", "b") }
  defines = match style {
    :bnf | :ebnf | :w3c | :python => "::="
    :abnf | :iso | :wirth => "="
    :lark => ":"
  }

  pattern
    .replace("A", a)
    .replace("B", b)
    .replace("=", defines)
    .replace("|", if style is :abnf { "/" } else { "|" })
    .replace("$", if style is :iso { ";" } else { "" })
}

fn styles_that_read(pattern: Str, meaning: Str) -> Text {
  Style.all
    .filter(style => reading(style, in_style(pattern, style)) == meaning)
    .map(style => style.name)
    .join(" ")
}

const all = "bnf ebnf abnf iso wirth w3c python lark"
const not_indented = "2:3: this line neither starts a rule nor is indented to continue one"

test styles_that_read {
  // A second definition.
  "A = B$\nA = A$", "a = (b | a)"   => "iso"
  "A = B$\nA = A$\nA = B$", "2:1: `a` is already defined at 1:1" => "bnf ebnf abnf wirth w3c python lark"
  // An empty alternative.
  "A = B |$", "a = (b | '')"        => "bnf ebnf iso wirth lark"
  "A = | B$", "a = ('' | b)"        => "bnf ebnf iso wirth lark"
  "A = | B$", "a = b"               => "python"
  // A line that continues a rule is indented further than the rule's name, or starts with a bar.
  "  A =\n   B$", "a = b"           => all
  "  A = B\n| A$", "a = (b | a)"    => all
  "  A =\n  B$", "a = b"            => "iso wirth w3c"
  "  A =\n  B$", not_indented       => "bnf ebnf abnf python lark"
  // Quotes and ranges.
  "A = '1'$", "a = '1'"             => "bnf ebnf iso wirth w3c python"
  "A = `1`$", "a = '1'"             => "wirth"
  `A = "0".."9"$`, "a = [48-57]"    => "wirth lark"
  `A = "0"..."9"$`, "a = [48-57]"   => "wirth python"
  // Comments and prose.
  "A = B$ // x", "a = b"            => "wirth lark"
  "A = B$ # x", "a = b"             => "python lark"
  "A = B$ ; x", "a = b"             => "abnf"
  "A = B$ (* x *)", "a = b"         => "iso wirth"
  "A = B$ /* x /* y */", "a = b"    => "wirth w3c"
  "A = /* x */ /* y */$", "a = <x>" => "wirth w3c"
  "A = <x>$", "a = <x>"             => "abnf python"
  "A = ? x ?$", "a = <x>"           => "iso"
}
