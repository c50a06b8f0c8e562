// Writes out rules that use nothing but what a style has.

import ./expr { Count, Expr }
import ./grammar { Rule }
import ./spelling { spell }
import ./style { Style }

const line_width = 80

// How tightly an expression holds together, from the loosest to the tightest.
type Binding = choice | sequence | repeat | atom

internal fn write_rule(rule: Rule, style: Style) -> Text {
  alternatives: List<Expr> = if rule.body is :choice(all) { all } else { [rule.body] }
  var out = head(rule, style), width = out.char_count()
  for at, alternative in alternatives {
    bar: Text = if at == 0 { "" } else { " {style.spelling(:bar)}" }
    piece = "{bar} {write(alternative, :choice, style)}"
    if at > 0 and width + piece.char_count() > line_width {
      out.add("\n   ")
      width = 3
    }

    out.add(piece)
    width += piece.char_count()
  }

  if style.has(:terminator) { out.add(" {style.spelling(:terminator)}") }
  out + "\n"
}

fn head(rule: Rule, style: Style) -> Text {
  name = call(rule.name, rule.parameters, style)
  if style is :lark {
    return if rule.is_only_added_to { "%extend {name}:" } else { "{name}:" }
  }

  "{name} {style.spelling(if rule.is_only_added_to { :adds } else { :defines })}"
}

fn call(name: Str, arguments: [Text], style: Style) -> Text {
  if style.notation().names is :angled { return "<{name}>" }
  if arguments.is_empty() { name } else { "{name}\{{arguments.join(", ")}}" }
}

// Puts the expression in brackets if it binds more loosely than its place needs.
fn write(item: Expr, needed: Binding, style: Style) -> Text {
  (text, binding) = write_bare(item, style)
  if Int(binding) < Int(needed) { "({text})" } else { text }
}

fn write_bare(item: Expr, style: Style) -> (Text, Binding) {
  match item {
    :text(_) | :caseless(_) | :chars(_) | :prose(_) =>
      (spell(item, style) else panic("the rewriter leaves only what can be spelled"), :atom)
    :parameter(name) => (name, :atom)
    :rule(name, arguments) =>
      (call(name, arguments.map(argument => write(argument, :atom, style)), style), :atom)
    :sequence(items) => {
      separator = if style is :iso { ", " } else { " " }
      (items.map(each => write(each, :sequence, style)).join(separator), :sequence)
    }
    :choice(alternatives) => {
      written = alternatives.map(each => write(each, :choice, style))
      (written.join(" {style.spelling(:bar)} "), :choice)
    }
    :repeat(inner, count) => write_repeat(inner, count, style)
    // The W3C doesn't say how tightly a minus binds, so in a sequence it gets brackets.
    :except(left, right) =>
      ("{write(left, :repeat, style)} - {write(right, :repeat, style)}", :choice)
  }
}

fn write_repeat(inner: Expr, count: Count, style: Style) -> (Text, Binding) {
  if count == expr.zero_or_one and style.has(:open_optional) {
    return ("[ {write(inner, :choice, style)} ]", :atom)
  }

  if count == expr.zero_or_more and style.has(:open_repeat) {
    // A sign right after the braces would take the place of their own count.
    binding: Binding = if style.has(:one_or_more) { :repeat } else { :atom }
    return ("\{ {write(inner, :choice, style)} }", binding)
  }

  item = write(inner, :atom, style)
  text = match style {
    :abnf => "{abnf_prefix(count)}{item}"
    :iso => "{count.min} * {item}"
    else => "{item}{suffix(count)}"
  }

  (text, :repeat)
}

fn abnf_prefix(count: Count) -> Text {
  if count.max == count.min { return "{count.min}" }
  least = if count.min == 0 { "" } else { "{count.min}" }
  "{least}*{count.max.map(max => "{max}") else ""}"
}

fn suffix(count: Count) -> Text {
  if count == expr.zero_or_one { return "?" }
  if count == expr.zero_or_more { return "*" }
  if count == expr.one_or_more { return "+" }
  max = count.max else panic("the rewriter leaves only the counts that the style has")
  if max == count.min { "~{max}" } else { "~{count.min}..{max}" }
}
