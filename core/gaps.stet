// What a grammar has that a style, or plain productions, have no way to say.

pub type Construct =
  // A group, an option or a repetition.
  | brackets
  // A repetition with a number of times, or of one or more.
  | count
  // `a - b`. It can be put in another way only if both sides are sets of single characters.
  | exception

// `rule` is a name from the grammar as it was read.
pub data Gap { rule: Text, construct: Construct }

// Every construct that couldn't be put in any other way.
pub data Inexpressible { gaps: List<Gap> }

Construct is Shown {
  fn text(self) -> Text {
    match self {
      :brackets => "a group, an option or a repetition"
      :count => "a repetition count"
      :exception => "an exception"
    }
  }
}

Gap is Shown {
  fn text(self) -> Text { "`{@rule}` has {@construct}" }
}

Inexpressible is Shown {
  fn text(self) -> Text {
    "this can't be expressed: {@gaps.map(gap => "{gap}").join("; ")}"
  }
}
