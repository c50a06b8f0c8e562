// Writes rules with every bracket shown, and errors, places and gaps, so that a test can say
// briefly what it expects. It shares no code with the printer.

import ./expr { Expr }
import ./gaps { Gap }
import ./grammar { Rule }
import ./lexer { SyntaxError }
import ./parser
import ./style { Style }

pub fn outline(item: Expr) -> Text {
  match item {
    :text(text) => "'{text}'"
    :caseless(text) => "i'{text}'"
    :chars(set) => "[{set.ranges.map(range => "{range.first}-{range.last}").join(" ")}]"
    :prose(words) => "<{words}>"
    :rule(name, []) => name
    :rule(name, arguments) => "{name}({arguments.map(outline).join(", ")})"
    :parameter(name) => "${name}"
    :sequence(items) => "({items.map(outline).join(" ")})"
    :choice(items) => "({items.map(outline).join(" | ")})"
    :repeat(inner, count) => "{outline(inner)}#{count.min}..{count.max.map(max => "{max}") else ""}"
    :except(left, right) => "({outline(left)} - {outline(right)})"
  }
}

pub fn outline_rules(rules: [Rule]) -> Text {
  lines = rules.map(rule => {
    parameters = if rule.parameters.is_empty() { "" } else { "({rule.parameters.join(", ")})" }
    "{rule.name}{parameters} {if rule.is_only_added_to { "+=" } else { "=" }} {outline(rule.body)}"
  })

  lines.join("; ")
}

// The outline of a text's rules, or else its error.
pub fn reading(style: Style, text: Str) -> Text {
  grammar = parser.parse(text, style) catch SyntaxError(error) {
    return "{error.position}: {error.message}"
  }

  outline_rules(grammar.rules)
}

// The line and column of whatever follows this start of a text.
pub fn place_after(start: Str) -> Text {
  lines = start.split('\n').list()
  "{lines.size}:{lines[lines.size - 1].char_count() + 1}"
}

pub fn outline_gaps(gaps: [Gap]) -> Text { gaps.map(gap => "{gap}").join("; ") }
