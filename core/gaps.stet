// What a grammar has that a style, or plain productions, have no way to say.

pub type Construct =
  // A group, an option or a repetition.
  | brackets
  // A repetition with a number of times, or of one or more.
  | count

// `rule` is a name from the grammar as it was read.
pub data Gap { rule: Text, construct: Construct }

Construct is Shown {
  fn text(self) -> Text {
    match self {
      :brackets => "a group, an option or a repetition"
      :count => "a repetition count"
    }
  }
}

Gap is Shown {
  fn text(self) -> Text { "`{@rule}` has {@construct}" }
}
