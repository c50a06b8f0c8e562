// How the styles write the name of a rule.

import scan { Scanner }
import unicode

internal type Names =
  // Letters, digits and underscores.
  | plain
  // Read in the same way, but printed in lower case, since Lark keeps capitals for its lexer.
  | lower_case
  // The same, with hyphens between words.
  | hyphenated
  // The same, with hyphens at the end too, and a letter's case doesn't tell one name from another.
  | caseless
  // Words with spaces between them. The spaces don't tell one name from another.
  | spaced
  // Nearly anything, in angle brackets.
  | angled

// In characters. Each use and each helper rule holds a copy of its rule's name, so with no limit a
// text could take memory in proportion to the square of its size.
internal const max_name_length = 256

// This leaves room for a separator and the 19 digits of any number.
const cut_stem_length = max_name_length - 20

const not_in_angled = ascii_set("<>|\"")

internal fn is_word_char(char: Char) -> Bool {
  unicode.is_letter(char) or char.is_digit() or char == '_'
}

// Consumes a name and returns it. If none comes next, it consumes nothing.
internal fn Names.eat(self, edit input: Scanner) -> Text? {
  claim input.remaining() <= old input.remaining()
  claim result is none or input.remaining() < old input.remaining()

  if self is :angled { return eat_angled(edit input) }
  first = try input.peek()
  if not is_word_char(first) or first.is_digit() { return none }

  var name: Text = input.eat_chars_while(is_word_char)
  match self {
    :plain | :lower_case | :angled => {}
    :caseless => name.add(input.eat_chars_while(char => is_word_char(char) or char == '-'))
    :hyphenated => while eat_joined_word(edit input, char => char == '-') is some((hyphens, word)) {
      name.add("{hyphens}{word}")
    }
    :spaced => while eat_joined_word(edit input, char => char.is_space()) is some((_, word)) {
      name.add(" {word}")
    }
  }

  name
}

// Two names mean the same rule if they have the same key.
internal fn Names.key(self, name: Str) -> Text {
  match self {
    :plain | :lower_case | :hyphenated | :angled => name
    :caseless => name.lower_ascii()
    :spaced => name.replace(" ", "")
  }
}

// Returns the name itself if the style's definition allows it, or else one like it that it does.
// That's stricter than reading is, so that other tools can read what we print.
internal fn Names.respell(self, name: Str) -> Text {
  claim result.char_count() <= max_name_length

  if name.char_count() <= max_name_length and @allows(name) { return name }

  kept = name.char_list().map(char => {
    if is_word_char(char) and char != '_' and (Int(char) < 128 or not @is_ascii()) {
      "{char}"
    } else {
      " "
    }
  })

  var words = kept.join("").words().map(word => "{word}")
  if words.first()?.get(0) is none | some('0'..='9') { words.insert(0, "rule") }
  joined = words.join(@separator())
  spelled = if self is :lower_case { joined.lower_ascii() } else { joined }
  spelled.first_chars(max_name_length).trim_suffix(@separator())
}

// Returns the stem with its next number, counting from `first`. A stem that leaves no room is cut,
// and shares its count with all that are cut to the same, so that none tries the others' numbers.
internal fn Names.numbered(self, stem: Str, first: Int, edit last_numbers: Map<Text, Int>) -> Text {
  whole = @with_next_number(stem, first, edit last_numbers)
  if whole.char_count() <= max_name_length { return whole }
  @with_next_number(stem.first_chars(cut_stem_length), first, edit last_numbers)
}

fn Names.with_next_number(self, stem: Str, first: Int, edit last_numbers: Map<Text, Int>) -> Text {
  edit number = last_numbers.get_or_insert(@key(stem), first - 1)
  number += 1
  "{stem}{@separator()}{number}"
}

fn Names.separator(self) -> Str {
  from constants

  match self {
    :plain | :lower_case | :hyphenated | :angled => "_"
    :caseless => "-"
    :spaced => " "
  }
}

fn Names.is_ascii(self) -> Bool { self is :lower_case | :caseless }

fn Names.allows(self, name: Str) -> Bool {
  written: Text = if self is :angled { "<{name}>" } else { name }
  var input = scan.new(written)
  if @eat(edit input) != name or (@is_ascii() and not name.bytes.is_ascii()) { return false }

  match self {
    :plain | :hyphenated | :angled => true
    :caseless | :spaced => not name.has('_')
    :lower_case => name == name.lower_ascii() and name.trim_prefix("_").get(0) is some('a'..='z')
  }
}

// A name starts right after its bracket, so `<`, `<=` and `<>` can still be terminals.
fn eat_angled(edit input: Scanner) -> Text? {
  var ahead = input
  if not ahead.eat("<") or not is_word_char(try ahead.peek()) { return none }
  name = unicode.words(ahead.eat_until_one_of(not_in_angled)).join(" ")
  if not ahead.eat(">") { return none }
  input = ahead
  name
}

// Consumes a run of separators and the word after it, and returns both.
fn eat_joined_word(edit input: Scanner, is_separator: fn(Char) -> Bool) -> (Text, Text)? {
  var ahead = input
  separators: Text = ahead.eat_chars_while(is_separator)
  word: Text = ahead.eat_chars_while(is_word_char)
  if separators.is_empty() or word.is_empty() { return none }
  input = ahead
  (separators, word)
}
