// What only speaks to a reader changes nothing that a caller is told.

import random { Rng }
import ./detection { Ambiguous, detect }
import ./lexer { Kind, tokenize }
import ./outline { outline_rules, reading }
import ./samples { printed_samples }
import ./style { Style }

// Written from the styles' own documents, and not from the table that the code uses.
fn comments_of(style: Style, words: Str) -> List<Text> {
  match style {
    :bnf | :ebnf => []
    :abnf => [";{words}"]
    :iso => ["(* {words} *)"]
    // Go's two kinds, and Oberon's.
    :wirth => ["//{words}", "/* {words} */", "(* {words} *)"]
    :w3c => ["/* {words} */"]
    :python => ["#{words}"]
    :lark => ["//{words}", "#{words}"]
  }
}

// Each of these would mean something in some style, if it weren't in a comment.
const remarks: List<Text> = [
  "",
  " note",
  " it's \"",
  "x20 | [b]",
  " c: d",
  "%ignore //",
  " \\",
  `"(*"`,
  "'*)'",
]

// Puts the comment above the text, and at the end of some lines or below them.
fn commented(text: Str, comment: Str, edit rng: Rng) -> Text {
  endings: List<Text> = ["", comment, " {comment}", "\n{comment}"]
  "{comment}\n" + text.lines().map(line => line + endings[rng.below(endings.size)]).join("\n")
}

// The rules that `detect` says each style reads.
fn meanings(text: Str) -> Map<Style, Text> {
  readings = [detect(text)].map(one => one) catch Ambiguous { readings: all } { all }
  Map.of_pairs(
    readings.flat_map(one => one.styles.map(style => (style, outline_rules(one.grammar.rules))))
  )
}

test "a comment hides no style that has its kind, and changes no meaning" (seed: Int) {
  var rng = random.new(seed)

  // Python's style and Lark's both read the first two, and differ on what they mean.
  texts: List<Text> = ["a: \"\\t#\" b\n  | c\nb: \"//\"", "a:\n  | b"]
  for text in texts + printed_samples(seed).map(((_, printed)) => printed) {
    for style, meaning in meanings(text) {
      for comment in comments_of(style, remarks[rng.below(remarks.size)]) {
        with_comments = commented(text, comment, edit rng)
        expect (meanings(with_comments).get(style), with_comments) == (meaning, with_comments)
      }
    }
  }
}

test "Oberon's comments don't hide Wirth's style" {
  expect meanings("(* note *)\na = b c .\nb = \"x\" .\nc = \"y\" .") == Map.of_pairs([
    (Style.iso, "a = b c; b = 'x'; c = 'y'"),
    (Style.wirth, "a = (b c); b = 'x'; c = 'y'"),
  ])
  expect detect("(* a (* b *) c *)\na = \"x\" .").styles == [:iso, :wirth]
}

// Every text of up to five characters that could decide where a comment ends.
fn comment_bodies() -> List<Text> {
  var all: List<Text> = [""], longest = all
  for _ in 0..5 {
    longest = longest.flat_map(body => "(*)\"'`/".char_list().map(char => "{body}{char}"))
    all.extend(longest)
  }

  all
}

test "what ISO's style skips as a comment, Wirth's does too, and never takes for prose" {
  for body in comment_bodies() {
    for text in ["(*{body}*) a = .", "(*{body}*)*) a = ."] {
      expect (text, reading(:wirth, text) == "a = ''") == (text, reading(:iso, text) == "a = ''")
      if reading(:iso, text) == "a = ''" {
        expect (text, reading(:wirth, "a = {text.trim_suffix("a = .")}.")) == (text, "a = ''")
      }
    }
  }
}

test "a comment that quotes a comment's bracket swallows no rule" {
  quote = each(`"`, "'")
  open = "(* starts with \"(*\" *)\nopen = \"(\", \"*\" ;".replace(`"`, quote)
  close = "(* ends with \"*)\" *)\nclose = \"*\", \")\" ;".replace(`"`, quote)
  expect reading(:iso, "{open}\n{close}") == "open = ('(' '*'); close = ('*' ')')"
  expect reading(:iso, open) == "open = ('(' '*')"
  expect reading(:iso, close) == "close = ('*' ')')"
}

test "a comment that's left open is reported where it starts" {
  style = each(Style.iso, Style.wirth)
  expect reading(style, "a = \"x\" ; (* open\nb = \"y\" ;") == "1:11: this has no closing `*)`"
}

test "a stray apostrophe in a comment means nothing" {
  expect reading(:iso, `a = "x" ; (* it's *) b = "y" ; (* that's *)`) == "a = 'x'; b = 'y'"
}

// The size of the `(* *)` comment that a text starts with, if it's closed. This is written from
// README.md and NOTES.md.
fn comment_size(text: Str) -> Int? {
  var depth = 1, at = 2
  while at + 2 <= text.size {
    is_quoted = text[at - 1] is '"' | '\'' and text.get(at + 2) == text[at - 1]
    if not is_quoted and text[at..].starts_with("*)") {
      depth -= 1
      at += 2
      if depth == 0 { return at }
    } else if not is_quoted and text[at..].starts_with("(*") and text.get(at + 2) != ')' {
      depth += 1
      at += 2
    } else {
      at += 1
    }
  }

  none
}

test "a comment ends just where it should, whatever brackets and quotes it has" (seed: Int) {
  pieces: List<Text> = ["(*", "*)", "*)", `"`, `"`, "'", "'", "`", "(", "*", ")", " ", "*/", "//"]
  var rng = random.new(seed)
  for _ in 0..200 {
    text = "(*" + List.filled_by(rng.below(12), _ => pieces[rng.below(pieces.size)]).join("")
    size = comment_size(text)

    // A name is put where the comment should end, so a comment that runs on would swallow it.
    probe = if size is some(end) { "{text[..end]}a {text[end..]}" } else { text }
    for style in [Style.iso, Style.wirth] {
      first = tokenize(probe, style).tokens[0]
      expected = if size is some(end) { (Kind.name("a"), end + 1) } else { (Kind.end, 1) }
      expect (probe, (first.kind, first.position.column)) == (probe, expected)
    }
  }
}
