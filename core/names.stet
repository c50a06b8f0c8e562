// How the styles write the name of a rule.

import scan { Scanner }
import unicode

internal type Names =
  // Letters, digits and underscores.
  | plain
  // The same, with single hyphens between words.
  | hyphenated

internal fn is_word_char(char: Char) -> Bool {
  unicode.is_letter(char) or char.is_digit() or char == '_'
}

// Consumes a name and returns it. If none comes next, it consumes nothing.
internal fn Names.eat(self, edit input: Scanner) -> Text? {
  first = try input.peek()
  if not is_word_char(first) or first.is_digit() { return none }

  var name: Text = input.eat_chars_while(is_word_char)
  while self is :hyphenated and eat_joined_word(edit input, "-") is some(word) {
    name.add("-{word}")
  }

  name
}

// Consumes a word that follows a run of separators.
fn eat_joined_word(edit input: Scanner, separators: AsciiSet) -> Text? {
  var ahead = input
  if ahead.eat_while(separators).is_empty() { return none }
  word: Text = ahead.eat_chars_while(is_word_char)
  if word.is_empty() { return none }
  input = ahead
  word
}
