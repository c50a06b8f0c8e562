// How each style writes one terminal.

import ./char_set { CharRange, CharSet, Code }
import ./expr { Expr }
import ./style { Style }

// Returns none if the style can't write this terminal in one piece.
internal fn spell(terminal: Expr, style: Style) -> Text? {
  match terminal {
    :text(text) => spell_text(text, style)
    :caseless(text) if style is :abnf => abnf_quoted(text)
    :caseless(text) if style is :lark => "{escaped(text)}i"
    :chars(set) => spell_set(set, style)
    :prose(words) => spell_prose(words, style)
    else => none
  }
}

fn spell_text(text: Str, style: Style) -> Text? {
  match style {
    :abnf => abnf_text(text)
    // Neither allows empty quotes.
    :iso | :lark if text.is_empty() => "()"
    :wirth | :lark => escaped(text)
    :w3c if text.char_list() is [char] and not can_quote(char) => "#x{hex(Int(char))}"
    :bnf | :ebnf | :iso | :w3c | :python => quoted(text)
  }
}

fn quoted(text: Str) -> Text? {
  if not text.chars.all(can_quote) { return none }
  if not text.has('"') { "\"{text}\"" } else if not text.has('\'') { "'{text}'" } else { none }
}

// Whether a character can go between quotes as it is, with no escape.
internal fn can_quote(char: Char) -> Bool { not char.is_unsafe_to_print() }

// Finds the first character of a text, or the lowest of a set, that can't be quoted.
internal fn first_unquotable(terminal: Expr) -> Code? {
  match terminal {
    :text(text) => text.chars.first_where(char => not can_quote(char)).map(char => Int(char))
    :chars(set) => set.first_shared(unquotable)
    else => none
  }
}

// A set can have a million characters, so it's compared with these ranges, which are worked out
// from `can_quote` when the library is built. They include the surrogates, which aren't characters.
const unquotable = find_unquotable()

fn find_unquotable() -> CharSet {
  var ranges = List<CharRange>()
  for code in 0..=char_set.max_code {
    if Char.of(u32(code)) is some(char) and can_quote(char) { continue }
    ranges.push(CharRange { first: code, last: code })
  }

  CharSet.of(ranges)
}

fn escaped(text: Str) -> Text {
  pieces = text.char_list().map(char => match char {
    '"' | '\\' => "\\{char}"
    '\n' => "\\n"
    '\r' => "\\r"
    '\t' => "\\t"
    _ if can_quote(char) => "{char}"
    _ if Int(char) <= 0xFFFF => "\\u{hex(Int(char), 4)}"
    else => "\\U{hex(Int(char), 8)}"
  })

  "\"{pieces.join("")}\""
}

fn hex(code: Code, width: Size = 2) -> Text { code.hex(width).upper_ascii() }

// RFC 5234 allows nothing else between quotes or in prose.
fn is_printable_ascii(text: Str) -> Bool { text.bytes.all(byte => ' ' <= byte <= '~') }

fn abnf_quoted(text: Str) -> Text? {
  if is_printable_ascii(text) and not text.has('"') { "\"{text}\"" } else { none }
}

// Plain quotes would make a letter match in either case.
fn abnf_text(text: Str) -> Text {
  in_quotes =
    abnf_quoted(text) else return "%x{text.char_list().map(char => hex(Int(char))).join(".")}"

  if text.bytes.any(byte => byte.is_letter()) { "%s{in_quotes}" } else { in_quotes }
}

fn spell_set(set: CharSet, style: Style) -> Text? {
  if style is :w3c and not set.ranges.is_empty() { return w3c_set(set) }
  [range] = set.ranges else return none
  if style is :abnf { return "%x{hex(range.first)}-{hex(range.last)}" }
  if not style.has(:range) { return none }

  dots: Text = if style is :wirth { " {style.spelling(:range)} " } else { style.spelling(:range) }
  "{try spell_code(range.first, style)}{dots}{try spell_code(range.last, style)}"
}

fn spell_code(code: Code, style: Style) -> Text? { spell_text("{try Char.of(u32(code))}", style) }

fn w3c_set(set: CharSet) -> Text {
  is_negated = set.has(char_set.max_code) and set.has(0) and set.ranges.size > 1
  listed = if is_negated { set.complement() } else { set }
  var out: Text = if is_negated { "[^" } else { "[" }, follows_number = false
  for range in listed.ranges {
    // A digit just after a number would be read as part of it.
    is_bare = is_bare_in_set(range.first)
      and is_bare_in_set(range.last)
      and not (follows_number and u8(range.first).to_digit(16) is not none)
    ends: List<Code> = if range.first == range.last {
      [range.first]
    } else {
      [range.first, range.last]
    }

    out.add(ends.map(code => if is_bare { "{Char(u8(code))}" } else { "#x{hex(code)}" }).join("-"))
    follows_number = not is_bare
  }

  out + "]"
}

fn is_bare_in_set(code: Code) -> Bool { '!' <= code <= '~' and not `[]^-#\`.has(u8(code)) }

fn spell_prose(words: Str, style: Style) -> Text? {
  notation = style.notation()
  (open, close) = match try notation.prose {
    :between(before, after) => (before, after)
    :comment => try notation.block_comment
  }

  if words.contains(close) or (style is :abnf and not is_printable_ascii(words)) { return none }
  if open == "<" { "{open}{words}{close}" } else { "{open} {words} {close}" }
}
