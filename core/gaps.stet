// What a grammar has that a style, or plain productions, have no way to say.

import ./char_set { Code }

pub type Construct =
  // A group, an option or a repetition.
  | brackets
  // A repetition with a number of times, or of one or more.
  | count
  // `a - b`. It can be put in another way only if both sides are sets of single characters.
  | exception
  // Parameters, or a use with arguments of a rule that isn't defined.
  | parameters
  // Arguments that grow without end, as in `f{x}: x | f{x x}`.
  | endless_arguments
  | caseless_text
  // A set or a range of characters.
  | char_set
  // A text that doesn't fit in one pair of quotes.
  | mixed_text
  // A character that there's no way to write, such as a line feed where quotes have no escapes.
  | character(Code)
  | prose
  // Additions to a rule that the grammar doesn't define.
  | addition
  // More levels than could be read again.
  | deep_nesting

// `rule` is a name from the grammar as it was read.
pub data Gap { rule: Text, construct: Construct }

// Every construct that couldn't be put in any other way. If the limit on growth is reached while
// rules with parameters are copied or exceptions worked out, it's those that were found by then.
pub data Inexpressible { gaps: List<Gap> }

// A short grammar can stand for a huge one, so the caller sets how much rewriting may add. This is
// only given if no gap was found.
pub data TooLarge { rule: Text, max_growth: Size }

Construct is Shown {
  fn text(self) -> Text {
    match self {
      :brackets => "a group, an option or a repetition"
      :count => "a repetition count"
      :exception => "an exception"
      :parameters => "parameters or arguments"
      :endless_arguments => "arguments that grow without end"
      :caseless_text => "a text that ignores case"
      :char_set => "a set of characters"
      :mixed_text => "a text that doesn't fit in one pair of quotes"
      :character(code) => "the character {char_set.code_label(code)}"
      :prose => "a description in words"
      :addition => "additions but no definition"
      :deep_nesting => "very deep nesting"
    }
  }
}

Gap is Shown {
  fn text(self) -> Text { "`{@rule}` has {@construct}" }
}

Inexpressible is Shown {
  fn text(self) -> Text {
    "this can't be expressed: {@gaps.map(gap => "{gap}").join("; ")}"
  }
}

TooLarge is Shown {
  fn text(self) -> Text {
    "at `{@rule}`, the grammar grew by more than max_growth ({@max_growth})"
  }
}
