// The styles, and how each one writes things. Reading and printing both go by this table.

import ./names { Names }

pub table Style | title: Str {
  w3c           | "W3C EBNF"
  python        | "the Python reference's EBNF"
}

// What a piece of punctuation means, however a style spells it.
internal type Mark =
  | defines
  | bar
  | minus
  | open_group
  | close_group
  | open_optional
  | close_optional
  | optional
  | zero_or_more
  | one_or_more
  | range

// How a style sets off something that it only describes in words.
internal type Prose =
  | between(Text, Text)
  // A comment that is a rule's whole body, as in Go's `newline = /* U+000A */ .`
  | comment

// What an alternative with nothing in it means.
internal type EmptyAlternative =
  // Some authors mean the empty text by it, and some only put a bar before each alternative.
  | refused
  | leading_bar_is_layout

internal data Notation {
  // If a mark has several spellings, the first is printed.
  marks: List<(Text, Mark)>,
  names: Names,
  quotes: Text,
  line_comment: Text? = none,
  block_comment: (Text, Text)? = none,
  prose: Prose? = none,
  empty_alternative: EmptyAlternative,
  // A rule goes on only over lines that are indented further than its name.
  must_indent: Bool = false,
}

const w3c = Notation {
  marks: [
    ("::=", :defines),
    ("|", :bar),
    ("-", :minus),
    ("(", :open_group),
    (")", :close_group),
    ("?", :optional),
    ("*", :zero_or_more),
    ("+", :one_or_more),
  ],
  names: :hyphenated,
  quotes: "\"'",
  block_comment: ("/*", "*/"),
  prose: :comment,
  empty_alternative: :refused,
}

const python = Notation {
  marks: [
    ("::=", :defines),
    (":", :defines),
    ("|", :bar),
    ("(", :open_group),
    (")", :close_group),
    ("[", :open_optional),
    ("]", :close_optional),
    ("?", :optional),
    ("*", :zero_or_more),
    ("+", :one_or_more),
    ("...", :range),
  ],
  names: :plain,
  quotes: "\"'",
  line_comment: "#",
  prose: :between("<", ">"),
  empty_alternative: :leading_bar_is_layout,
  must_indent: true,
}

internal fn Style.notation(self) -> read Notation {
  match self {
    :w3c => w3c
    :python => python
  }
}

internal fn Notation.spelling(self, mark: Mark) -> Str? {
  (try @marks.first_where(each => each.1 == mark)).0
}

internal fn Notation.has(self, mark: Mark) -> Bool { @spelling(mark) is not none }
