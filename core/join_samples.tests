// Random documents and links, with so few names that they keep meeting.

import random { Rng }
import ./documents { Document, LabeledName, Link, Unjoinable }
import ./grammar { Grammar }
import ./joining { join }
import ./lexer { SyntaxError }
import ./oracle { Window }
import ./parser { parse }
import ./style { Style }

// A document, with what its writer knows of it. One that was joined earlier has no style.
pub data Written { document: Document, style: Style?, heads: List<Text> }

pub data JoinSample { written: List<Written>, links: List<Link> }

pub fn JoinSample.documents(self) -> List<Document> { @written.map(each => each.document) }

// `n` and `x` are also parameters, BIT is a core rule, and a second `n` might be called `n-2` or
// `d-n`.
const names: List<Text> = ["n", "n", "N", "m n", "mn", "x", "y", "BIT", "bit", "n-2", "d-n"]

// Several of these give a renamed rule the same name, and some give it nothing.
const labels: List<Text> = ["d", "D", "(d)", "d m", "dé_m", "e", "7", "**", "é", "w".repeat(254)]

pub fn window_for(grammar: Grammar) -> Window {
  undefined = grammar.undefined_rules().map(rule => rule.name).sorted()
  Window { alphabet: ['0', '1', '2'], max_length: 2, undefined, prose: ["words"] }
}

pub fn join_sample(seed: Int, index: Int) -> JoinSample {
  var rng = random.stream(seed, index)
  var shuffled = labels
  rng.shuffle(edit shuffled)
  written = List.filled_by(rng.between(1, 4), at => any_document(edit rng, shuffled[at]))
  links = List.filled_by([0, 0, 1, 2, 3][rng.below(5)], _ => {
    from = any_end(edit rng, written, true)
    Link { from, to: any_end(edit rng, written, false) }
  })

  JoinSample {
    written,
    links: links.filter(link => link.from.label != link.to.label or rng.chance(0.1)),
  }
}

// Most are of the kind that a link needs at that end.
fn any_end(edit rng: Rng, written: [Written], is_source: Bool) -> LabeledName {
  Document { label, grammar } = copy written[rng.below(written.size)].document
  prose = grammar.rules.filter(rule => rule.body is :prose(_)).map(rule => rule.name)
  others = if is_source {
    grammar.undefined_rules().map(rule => rule.name)
  } else {
    grammar.rules.map(rule => rule.name)
  }

  likely = prose + prose + others
  LabeledName {
    label,
    name: any_of(edit rng, if likely.is_empty() or rng.chance(0.1) { names } else { likely }),
  }
}

fn any_of(edit rng: Rng, texts: [Text]) -> Text { texts[rng.below(texts.size)] }

fn any_document(edit rng: Rng, label: Str) -> Written {
  while rng.chance(0.1) {
    parts = ["a", "b"].map(part => any_document(edit rng, label + part).document)
    joined = join(parts) catch Unjoinable(_) { continue }
    return Written { document: Document { label, grammar: joined.grammar }, style: none, heads: [] }
  }

  style = [Style.abnf, Style.abnf, Style.lark, Style.lark, Style.iso, Style.w3c][rng.below(6)]
  allowed = names.filter(
    name => (style is :iso or not name.has(' ')) and (style is :abnf | :w3c or not name.has('-'))
  )
  loop {
    var heads = List.filled_by(rng.between(1, 3), _ => any_of(edit rng, allowed))
    if style is :lark and rng.chance(0.4) { heads[0] = "y" }
    text = heads.map(head => any_rule(edit rng, head, allowed, style)).join("\n")
    grammar = parse(text, style) catch SyntaxError(_) { continue }
    return Written { document: Document { label, grammar }, style, heads }
  }
}

fn any_rule(edit rng: Rng, name: Str, allowed: [Text], style: Style) -> Text {
  alternatives = List.filled_by(rng.between(1, 2), _ => {
    items = List.filled_by(rng.between(1, 2), _ => {
      if rng.chance(0.5) { return "\"{rng.below(3)}\"" }
      used = any_of(edit rng, allowed)
      if style is :lark and rng.chance(if used == "y" { 0.7 } else { 0.03 }) {
        used + `{"2"}`
      } else {
        used
      }
    })

    items.join(if style is :iso { ", " } else { " " })
  })

  body = alternatives.join(if style is :abnf { " / " } else { " | " })
  (is_addition, is_prose) = (rng.chance(0.3), rng.chance(0.25))
  match style {
    :abnf =>
      "{name} {if is_addition { "=/" } else { "=" }} {if is_prose { "<words>" } else { body }}"
    :iso => "{name} = {if is_prose { "? words ?" } else { body }};"
    :lark => {
      parameters = if name == "y" { any_of(edit rng, ["", `{n}`, `{n}`, `{n}`, `{x}`]) } else { "" }

      "{if is_addition { "%extend " } else { "" }}{name}{parameters}: {body}"
    }
    else => "{name} ::= {body}"
  }
}
