// Joins far more documents, rules and links than any family of specifications has, and prints the
// times. A step that took quadratic time would not finish.

import grammars { Document, LabeledName, Link, Style, Unjoinable }

const size = 50_000

fn joined(separator: Str, piece: fn(Int) -> Text) -> Text {
  List.filled_by(size, piece).join(separator)
}

fn document(label: Str, style: Style, text: Str) -> Document {
  Document { label, grammar: grammars.parse(text, style) }
}

fn link(from_label: Str, from: Str, to_label: Str, to: Str) -> Link {
  Link {
    from: LabeledName { label: from_label, name: from },
    to: LabeledName { label: to_label, name: to },
  }
}

fn join(title: Str, documents: [Document], links: [Link], expected: Str) {
  start = Clock.monotonic()
  outcome: Text = {
    result = grammars.join(documents, links)
    undefined = result.grammar.undefined_rules()
    "{result.grammar.rules.size} rules, {result.renamed.size} renamed, {undefined.size} undefined"
  } catch Unjoinable { problems } {
    "{problems.size} problems"
  }

  if outcome != expected { panic("{title}: {outcome}") }
  Console.print("{title}: {outcome} {Clock.monotonic() - start}")
}

fn main() {
  small = List.filled_by(
    size,
    n => document("d{n}", :abnf, "r{n} = t r{n + 1} DIGIT\nt = \"x\"\ntop =/ t"),
  )
  join("many documents", small, [], "{2 * size + 2} rules, {size - 1} renamed, 2 undefined")
  join("a clash of many", small + [document("user", :w3c, "s ::= t")], [], "1 problems")

  // Every label gives the same name.
  alike = List.filled_by(size, n => {
    document("d" + n.to_radix(2, 16).replace("0", "*").replace("1", "!"), :w3c, "t ::= 'x'")
  })

  join("labels that differ in signs", alike, [], "{size} rules, {size - 1} renamed, 0 undefined")

  // Every rule is renamed, and the numbers that they'd all try first are taken. The long label
  // leaves the same of every name once it's cut.
  cases = joined("\n", n => "{n.to_radix(2, 16).replace("0", "a").replace("1", "A")} ::= 'x'")
  for (title, label, stem) in [
    ("a label", "b", "b-" + "a".repeat(16)),
    ("no label", "**", "a".repeat(16)),
    ("a long label", "b".repeat(1000), "b".repeat(236)),
  ] {
    taken = "s ::= " + joined(" ", n => "{stem}-{n}")
    twice = [document("a", :w3c, cases), document(label, :w3c, cases), document("c", :w3c, taken)]
    join(
      "names that differ in case, with {title}",
      twice,
      [],
      "{2 * size + 1} rules, {size} renamed, {size} undefined",
    )
  }

  prose = ["a", "b"].map(label => document(label, :abnf, joined("\n", n => "p{n} = <words>")))
  circle = List.filled_by(size, n => link("a", "p{n}", "b", "p{n}"))
    + List.filled_by(size, n => link("b", "p{n}", "a", "p{(n + 1) % size}"))
  join("a chain of links", prose, circle[1..], "{2 * size} rules, {size} renamed, 0 undefined")
  join("a circle of links", prose, circle, "{2 * size} problems")

  template = document("a", :lark, "f\{{joined(", ", n => "p{n}")}}: p0")
  misuses = document("b", :lark, "s: " + joined(" ", _ => "f"))
  join("many misfits of many parameters", [template, misuses], [], "{size} problems")
}
