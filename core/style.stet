// The styles, and how each one writes things. Reading and printing both go by this table.

import ./names { Names }

pub table Style | title: Str {
  bnf           | "BNF"
  ebnf          | "BNF with brackets"
  abnf          | "ABNF"
  iso           | "ISO EBNF"
  wirth         | "Wirth's EBNF"
  w3c           | "W3C EBNF"
  python        | "the Python reference's EBNF"
  lark          | "Lark's EBNF"
}

// What a piece of punctuation means, and how each style spells it. Spaces separate the spellings
// of a mark that has several, and the first is the one that's printed.
internal table Mark | bnf: Str | ebnf: Str | abnf: Str | iso: Str | wirth: Str | w3c: Str
    | python: Str | lark: Str {
  defines         | "::=" | "::=" | "="  | "="     | "="        | "::=" | "::= :" | ":"
  adds            | ""    | ""    | "=/" | ""      | ""         | ""    | ""      | ""
  extend          | ""    | ""    | ""   | ""      | ""         | ""    | ""      | "%extend"
  terminator      | ""    | ""    | ""   | "; ."   | ". ;"      | ""    | ""      | ""
  bar             | "|"   | "|"   | "/"  | "| / !" | "|"        | "|"   | "|"     | "|"
  comma           | ""    | ""    | ""   | ","     | ""         | ""    | ""      | ","
  minus           | ""    | ""    | ""   | "-"     | ""         | "-"   | ""      | ""
  open_group      | ""    | "("   | "("  | "("     | "("        | "("   | "("     | "("
  close_group     | ""    | ")"   | ")"  | ")"     | ")"        | ")"   | ")"     | ")"
  open_optional   | ""    | "["   | "["  | "[ (/"  | "["        | ""    | "["     | "["
  close_optional  | ""    | "]"   | "]"  | "] /)"  | "]"        | ""    | "]"     | "]"
  open_repeat     | ""    | `{`   | ""   | `{ (:`  | `{`        | ""    | ""      | ""
  close_repeat    | ""    | `}`   | ""   | `} :)`  | `}`        | ""    | ""      | ""
  open_arguments  | ""    | ""    | ""   | ""      | ""         | ""    | ""      | `{`
  close_arguments | ""    | ""    | ""   | ""      | ""         | ""    | ""      | `}`
  optional        | ""    | "?"   | ""   | ""      | ""         | "?"   | "?"     | "?"
  zero_or_more    | ""    | "*"   | ""   | ""      | ""         | "*"   | "*"     | "*"
  one_or_more     | ""    | "+"   | ""   | ""      | ""         | "+"   | "+"     | "+"
  times           | ""    | ""    | ""   | "*"     | ""         | ""    | ""      | "~"
  range           | ""    | ""    | ""   | ""      | "… ... .." | ""    | "..."   | ".."
  keep_tokens     | ""    | ""    | ""   | ""      | ""         | ""    | ""      | "!"
  priority        | ""    | ""    | ""   | ""      | ""         | ""    | ""      | "."
}

internal fn Style.spellings(self, mark: Mark) -> Str {
  from constants

  match self {
    :bnf => mark.bnf
    :ebnf => mark.ebnf
    :abnf => mark.abnf
    :iso => mark.iso
    :wirth => mark.wirth
    :w3c => mark.w3c
    :python => mark.python
    :lark => mark.lark
  }
}

internal fn Style.spelling(self, mark: Mark) -> Str { @spellings(mark).cut(' ').0 }

internal fn Style.has(self, mark: Mark) -> Bool { not @spellings(mark).is_empty() }

// How a style sets off something that it only describes in words.
internal type Prose =
  | between(Text, Text)
  // A comment that is a rule's whole body, as in Go's `newline = /* U+000A */ .`
  | comment

// What an alternative with nothing in it means.
internal type EmptyAlternative =
  | empty_text
  // Some authors mean the empty text by it, and some only put a bar before each alternative.
  | refused
  | leading_bar_is_layout

internal data Notation {
  names: Names,
  quotes: Text,
  // A word or a sign is a terminal even without quotes.
  has_bare_terminals: Bool = false,
  // Three or four single or double quotes in a row stand for that one mark.
  has_quoted_quotes: Bool = false,
  // A backslash between double quotes begins an escape.
  has_escapes: Bool = false,
  // A character can be written by its number outside quotes, as in `%x0A` or `#xA`.
  has_char_numbers: Bool = false,
  line_comments: List<Text> = [],
  block_comment: (Text, Text)? = none,
  // `(* *)`, which may hold others of its kind, and is never prose.
  has_nested_comments: Bool = false,
  prose: Prose? = none,
  empty_alternative: EmptyAlternative,
  // A rule goes on only over lines that are indented further than its name.
  must_indent: Bool = false,
  // A second definition of a rule adds alternatives to it.
  may_redefine: Bool = false,
}

const bnf = Notation {
  names: :angled,
  quotes: "\"'",
  has_bare_terminals: true,
  has_quoted_quotes: true,
  empty_alternative: :empty_text,
  must_indent: true,
}

const abnf = Notation {
  names: :caseless,
  quotes: "\"",
  has_char_numbers: true,
  line_comments: [";"],
  prose: :between("<", ">"),
  empty_alternative: :refused,
  must_indent: true,
}

const iso = Notation {
  names: :spaced,
  quotes: "\"'",
  has_nested_comments: true,
  prose: :between("?", "?"),
  empty_alternative: :empty_text,
  may_redefine: true,
}

const wirth = Notation {
  names: :plain,
  quotes: "\"`'",
  has_quoted_quotes: true,
  has_escapes: true,
  line_comments: ["//"],
  block_comment: ("/*", "*/"),
  has_nested_comments: true,
  prose: :comment,
  empty_alternative: :empty_text,
}

const w3c = Notation {
  names: :hyphenated,
  quotes: "\"'",
  has_char_numbers: true,
  block_comment: ("/*", "*/"),
  prose: :comment,
  empty_alternative: :refused,
}

const python = Notation {
  names: :plain,
  quotes: "\"'",
  line_comments: ["#"],
  prose: :between("<", ">"),
  empty_alternative: :leading_bar_is_layout,
  must_indent: true,
}

const lark = Notation {
  names: :lower_case,
  quotes: "\"",
  has_escapes: true,
  line_comments: ["//", "#"],
  empty_alternative: :empty_text,
  must_indent: true,
}

internal fn Style.notation(self) -> read Notation {
  match self {
    :bnf | :ebnf => bnf
    :abnf => abnf
    :iso => iso
    :wirth => wirth
    :w3c => w3c
    :python => python
    :lark => lark
  }
}

// Whether the style has some way to write a character that can't go between quotes as it is.
internal fn Style.can_write_unquotable(self) -> Bool {
  @notation().has_escapes or @notation().has_char_numbers
}
