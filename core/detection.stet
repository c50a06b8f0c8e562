// Works out a text's style by reading it in all of them.

import ./grammar { Grammar }
import ./lexer { SyntaxError }
import ./parser { NestedTooDeeply, parse }
import ./style { Style }

// One meaning of a text, and every style that gives it that meaning.
pub data Reading { styles: List<Style>, grammar: Grammar }

// The text is valid in styles that disagree about what it means.
pub data Ambiguous { readings: List<Reading> }

// Each style's error. The style that got furthest is first, since it's the likeliest to be meant.
pub data NoStyleFits { errors: List<SyntaxError> }

Ambiguous is Shown {
  fn text(self) -> Text {
    groups = @readings.map(reading => reading.styles.map(style => style.title).join(" or "))
    place = @disputed_rule().map(name => ", starting at the rule `{name}`") else ""
    "the text means different things in {groups.join(", and in ")}{place}"
  }
}

NoStyleFits is Shown {
  fn text(self) -> Text {
    "the text fits no style{@errors.first().map(error => ", and the closest stops at {error}") else ""}"
  }
}

// Names the first rule that the readings don't all agree on.
pub fn Ambiguous.disputed_rule(self) -> Text? {
  for reading in @readings {
    for at, rule in reading.grammar.rules {
      if @readings.any(other => other.grammar.rules.get(at) != rule) { return rule.name }
    }
  }

  none
}

pub fn detect(text: Str) -> Reading {
  // No style is ever passed over that reads the text in another way.
  claim if succeeds {
    every style in Style.all {
      if parse(text, style) returns grammar {
        result.styles.has(style) and result.grammar.rules == grammar.rules
      }
    }
  }

  claim if fails Ambiguous { readings } {
    every style in Style.all {
      if parse(text, style) returns grammar { is_named(readings, style, grammar) }
    }
  }

  // No style is named that doesn't read the text so, and no ambiguity is made up.
  claim if succeeds { is_true_of(text, result) }
  claim if fails Ambiguous { readings } {
    readings.size >= 2
      and all_differ(readings)
      and every reading in readings { is_true_of(text, reading) }
  }

  // Those two are the only outcomes, unless no style can read the text or one runs out of depth.
  claim if fails NoStyleFits { errors } {
    errors.size == Style.all.size and every style in Style.all {
      parse(text, style) fails SyntaxError(error) and errors.has(error)
    }
  }

  claim (fails NestedTooDeeply)
    == any style in Style.all { parse(text, style) fails NestedTooDeeply }

  var fits = List<Fit>(), errors = List<SyntaxError>()
  for at, style in Style.all {
    invariant every i in 0..at {
      if parse(text, Style.all[i]) returns found {
        any fit in fits {
          fit.style == Style.all[i] and fit.grammar.rules == found.rules
        }
      }
    }

    invariant every fit in fits {
      parse(text, fit.style) returns found and found == fit.grammar
    }

    invariant fits.size + errors.size == at
    invariant every i in 0..at { not (parse(text, Style.all[i]) fails NestedTooDeeply) }
    invariant every i in 0..at {
      if fits.is_empty() {
        parse(text, Style.all[i]) fails SyntaxError(error) and errors.has(error)
      }
    }

    grammar = parse(text, style) catch SyntaxError(error) {
      errors.push(error)
      continue
    }

    fits.push(Fit { style, grammar })
  }

  if fits.is_empty() {
    errors.sort_with((a, b) => a.position > b.position)
    fail NoStyleFits { errors }
  }

  choose(fits)
}

data Fit { style: Style, grammar: Grammar }

spec fn is_named(readings: [Reading], style: Style, found: Grammar) -> Bool {
  any reading in readings {
    reading.styles.has(style) and reading.grammar.rules == found.rules
  }
}

// Each of its styles reads those rules, and its uses are those that the first one reads.
spec fn is_true_of(text: Str, reading: Reading) -> Bool {
  reading.styles.size > 0
    and parse(text, reading.styles[0]) returns first
    and first == reading.grammar
    and every style in reading.styles {
      parse(text, style) returns found and found.rules == reading.grammar.rules
    }
}

spec fn comes_from(fits: [Fit], reading: Reading) -> Bool {
  reading.styles.size > 0
    and (any fit in fits {
      fit.style == reading.styles[0] and fit.grammar == reading.grammar
    })
    and every style in reading.styles {
      any fit in fits {
        fit.style == style and fit.grammar.rules == reading.grammar.rules
      }
    }
}

spec fn all_differ(readings: [Reading]) -> Bool {
  every j in 0..readings.size {
    every i in 0..j { readings[i].grammar.rules != readings[j].grammar.rules }
  }
}

// Returns the one meaning that all the styles give the text.
fn choose(fits: [Fit]) -> Reading {
  require not fits.is_empty()
  claim succeeds == every fit in fits { fit.grammar.rules == fits[0].grammar.rules }
  claim if succeeds {
    every fit in fits {
      result.styles.has(fit.style) and result.grammar.rules == fit.grammar.rules
    }
  }

  claim if fails Ambiguous { readings } {
    every fit in fits { is_named(readings, fit.style, fit.grammar) }
  }

  claim if succeeds { comes_from(fits, result) }
  claim if fails Ambiguous { readings } {
    readings.size >= 2
      and all_differ(readings)
      and every reading in readings { comes_from(fits, reading) }
  }

  if fits.any(fit => fit.grammar.rules != fits[0].grammar.rules) {
    fail Ambiguous { readings: group_by_meaning(fits) }
  }

  Reading { styles: fits.map(fit => fit.style), grammar: fits[0].grammar }
}

fn group_by_meaning(fits: [Fit]) -> List<Reading> {
  claim every fit in fits { is_named(result, fit.style, fit.grammar) }
  claim all_differ(result)
  claim every reading in result { comes_from(fits, reading) }

  var readings = List<Reading>()
  for fit in fits {
    if readings.find_where(reading => reading.grammar.rules == fit.grammar.rules) is some(same) {
      readings[same].styles.push(fit.style)
    } else {
      readings.push(Reading { styles: [fit.style], grammar: fit.grammar })
    }
  }

  readings
}
