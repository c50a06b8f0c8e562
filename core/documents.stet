// What a join is given, and why it may fail.

import ./grammar { Grammar, Use }

pub data Document { label: Text, grammar: Grammar }

// A name in the document that has this label.
pub data LabeledName { label: Text, name: Text }

// Says that a name, which is undefined or a rule that's all prose, means another document's rule.
pub data Link { from: LabeledName, to: LabeledName }

pub data NoDocuments {}

pub data RepeatedLabel { label: Text }

pub type Fault =
  // The name matches several rules of other documents. These are its uses, and those rules.
  | clash(List<Use>, List<LabeledName>)
  // This use or addition doesn't fit the parameters of this rule.
  | misfit(Use, LabeledName)
  // The rest are about a link from the name. Here it's neither undefined nor a rule of prose.
  | not_linkable
  | missing_target(LabeledName)
  | target_in_same_document(LabeledName)
  // A rule of prose has no arguments to give it.
  | target_has_parameters(LabeledName)
  | repeated_link
  | circular_link

// The names in a problem are spelled as their own documents have them.
pub data Problem { label: Text, name: Text, fault: Fault }

pub data Unjoinable { problems: List<Problem> }

// A use from an earlier join keeps its label, since its position is in that document's text.
internal fn Document.label_for(self, use: Use) -> Text { use.label else @label }

internal fn Document.labeled(self, use: Use) -> Use { Use { ..use, label: @label_for(use) } }

LabeledName is Shown {
  fn text(self) -> Text { "{@label}'s `{@name}`" }
}

NoDocuments is Shown {
  fn text(self) -> Text { "there are no documents to join" }
}

RepeatedLabel is Shown {
  fn text(self) -> Text { "several documents have the label `{@label}`" }
}

Problem is Shown {
  fn text(self) -> Text {
    fault: Text = match @fault {
      :clash(uses, rules) =>
        "at {uses.map(place).join(", ")} could be {rules.map(rule => "{rule}").join(" or ")}"
      :misfit(use, rule) => "at {place(use)} doesn't fit the parameters of {rule}"
      :not_linkable => "has a link, but is neither an undefined name nor a rule of prose"
      :missing_target(target) => "is linked to {target}, which isn't defined"
      :target_in_same_document(target) => "is linked to {target}, in the same document"
      :target_has_parameters(target) => "is prose, and is linked to {target}, which has parameters"
      :repeated_link => "has more than one link"
      :circular_link => "has a link that leads back to it"
    }

    "{LabeledName { label: @label, name: @name }} {fault}"
  }
}

fn place(use: Use) -> Text { "{use.label.map(label => "{label} ") else ""}{use.position}" }

Unjoinable is Shown {
  fn text(self) -> Text {
    "these can't be joined: {@problems.map(problem => "{problem}").join("; ")}"
  }
}
