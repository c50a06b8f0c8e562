// A slow join that's written from README.md and NOTES.md, and calls none of the real one's code. It
// renames nothing, since it knows each rule by its label and name.

import ./documents { LabeledName, Link, Problem, Unjoinable }
import ./expr { Expr }
import ./grammar { Rule, Use }
import ./join_samples { JoinSample, Written, join_sample }
import ./joining { Joined, join }
import ./outline { outline }

// A rule or an undefined name. One that nobody defines has the label "".
type Id = LabeledName

fn is_same(within: Written, a: Str, b: Str) -> Bool {
  match within.style {
    some(:abnf) => a.upper_ascii() == b.upper_ascii()
    some(:iso) => a.words().list().join("") == b.words().list().join("")
    else => a == b
  }
}

fn definitions(within: Written) -> List<Rule> {
  within.document.grammar.rules.filter(rule => not rule.is_only_added_to)
}

fn definition(within: Written, name: Str) -> Rule? {
  definitions(within).first_where(rule => is_same(within, rule.name, name))
}

fn is_taken(within: Written, rule: Rule) -> Bool {
  within.style is some(:abnf) and not within.heads.any(head => is_same(within, head, rule.name))
}

// BIT is the samples' only core rule.
fn id_of(sample: JoinSample, within: Written, rule: Rule) -> Id {
  if is_taken(within, rule) {
    for each in sample.written {
      if definitions(each).first_where(other => is_taken(each, other)) is some(first) {
        return Id { label: each.document.label, name: first.name }
      }
    }
  }

  Id { label: within.document.label, name: rule.name }
}

fn labeled(sample: JoinSample, label: Str) -> Written {
  sample.written.first_where(each => each.document.label == label) else panic("no such label")
}

fn links_from(sample: JoinSample, from: LabeledName) -> List<Link> {
  within = labeled(sample, from.label)
  sample.links.filter(
    link => link.from.label == from.label and is_same(within, link.from.name, from.name)
  )
}

fn link_faults(sample: JoinSample, link: Link) -> List<Text> {
  within = labeled(sample, link.from.label)
  own = definition(within, link.from.name)
  target = definition(labeled(sample, link.to.label), link.to.name)
  is_prose = own?.body is some(:prose(_))
  is_used = within.document.grammar.uses.any(use => is_same(within, use.name, link.from.name))

  var reached = links_from(sample, link.to)
  for _ in sample.links {
    reached = reached + reached.flat_map(each => links_from(sample, each.to))
  }

  faults: List<(Bool, Text)> = [
    (not is_prose and not (own is none and is_used), "not_linkable"),
    (target is none, "missing_target"),
    (link.from.label == link.to.label, "target_in_same_document"),
    (is_prose and target is some(rule) and rule.parameters.size > 0, "target_has_parameters"),
    (links_from(sample, link.from).size > 1, "repeated_link"),
    (reached.has(link), "circular_link"),
  ]
  faults.filter(fault => fault.0).map(fault => fault.1)
}

fn target_of(sample: JoinSample, link: Link) -> Id {
  within = labeled(sample, link.to.label)
  id_of(sample, within, definition(within, link.to.name) else panic("the link has no fault"))
}

// All that a name could mean. That's nothing if its link is at fault.
fn meanings(sample: JoinSample, within: Written, name: Str) -> List<Id> {
  if definition(within, name) is some(rule) { return [id_of(sample, within, rule)] }
  if links_from(sample, Id { label: within.document.label, name }).first() is some(link) {
    return if link_faults(sample, link).is_empty() { [target_of(sample, link)] } else { [] }
  }

  var found = List<Id>()
  for other in sample.written {
    for rule in definitions(other) {
      if is_same(within, rule.name, name) { found.push_unique(id_of(sample, other, rule)) }
    }
  }

  if found.is_empty() { [Id { label: "", name }] } else { found }
}

// One document's definition of a rule, or its additions to one.
data Piece { id: Id, within: Written, rule: Rule }

fn pieces(sample: JoinSample) -> List<Piece> {
  sample.written.flat_map(within => within.document.grammar.rules.filter_map(rule => {
    [id] = meanings(sample, within, rule.name) else return none
    Piece { id, within, rule }
  }))
}

// The piece that gives each rule its place and its parameters.
fn heads(all: [Piece]) -> List<Piece> {
  var found = List<Piece>()
  for piece in all {
    is_head = piece.id.label == "" or not piece.rule.is_only_added_to
    if is_head and not found.any(head => head.id == piece.id) { found.push(piece) }
  }

  found
}

fn loose(name: Str) -> Text { name.lower_ascii().replace(" ", "") }

fn argument_counts(body: Expr, name: Str) -> List<Int> {
  var counts = List<Int>()
  body.walk(part => if part is :rule(used, arguments) and used == name {
    counts.push(arguments.size)
  })

  counts
}

// Those of links are a set, since two links may have the same one.
fn expected_problems(sample: JoinSample) -> List<Text> {
  of_links = sample.links.flat_map(link => {
    link_faults(sample, link).map(fault => "link {link.from.label} {loose(link.from.name)} {fault}")
  })

  var found = Set.of(of_links).keys()
  all_heads = heads(pieces(sample))
  for within in sample.written {
    (label, grammar) = (within.document.label, within.document.grammar)
    for name in Set.of(grammar.uses.map(use => use.name)) {
      ids = meanings(sample, within, name)
      uses = grammar.uses.filter(use => use.name == name)
      if ids.size > 1 {
        found.push("clash {label} {name} {uses.map(use => use.position)} {ids}")
      }

      [id] = ids else continue
      head = all_heads.first_where(each => each.id == id) else continue
      parameters = head.rule.parameters
      misfit =
        "misfit {label} {name} {Id { label: head.within.document.label, name: head.rule.name }}"
      calls = grammar.rules.flat_map(rule => argument_counts(rule.body, name))
      for count in calls {
        if count != parameters.size { found.push(misfit) }
      }

      // Each use that isn't in a body is an addition.
      if grammar.rule(name) is some(rule) and rule.parameters != parameters {
        found.append(List.filled(uses.size - calls.size, misfit))
      }
    }
  }

  found.sorted()
}

fn summary(problems: [Problem]) -> List<Text> {
  var of_links = Set<Text>(), others = List<Text>()
  for Problem { label, name, fault } in problems {
    match fault {
      :clash(uses, rules) =>
        others.push("clash {label} {name} {uses.map(use => use.position)} {rules}")
      :misfit(_, rule) => others.push("misfit {label} {name} {rule}")
      else => of_links.add("link {label} {loose(name)} {"{fault}".cut('(').0}")
    }
  }

  (of_links.keys() + others).sorted()
}

// `taken` has the documents' names, and those of earlier renamings.
fn check_new_name(id: Id, name: Str, taken: [Text]) {
  expect name.char_count() <= 256 and not taken.map(loose).has(loose(name))

  runs = id.label.bytes.split_where(byte => not byte.is_letter() and not byte.is_digit())
  words = runs.filter(run => not run.is_empty()).map(run => run.utf8_lossy())
  wanted = (words + [id.name.replace(" ", "-")]).join("-")
  if words.size > 0 and wanted.char_count() <= 256 and not taken.map(loose).has(loose(wanted)) {
    expect name == wanted
    return
  }

  (stem, digits) = name.cut_last('-')
  expect digits?.to_int() is some(number) and number >= 2
  expect stem == if wanted.char_count() > 254 { wanted.first_chars(236) } else { wanted[..] }
}

// Checks the rules' order and the renamings, and returns each rule's joined name.
fn checked_names(sample: JoinSample, joined: Joined, ids: [Id]) -> Map<Id, Text> {
  expect joined.grammar.rules.size == ids.size
  had = sample.written.flat_map(each => grammar.all_names(each.document.grammar.rules).keys())
  var names = Map<Id, Text>(), renamed = List<(Text, Text, Text)>()
  for at, id in ids {
    name = joined.grammar.rules[at].name
    expect not names.values().has(name)
    if ids[..at].any(earlier => earlier.name == id.name) {
      check_new_name(id, name, had + renamed.map(each => each.2))
      renamed.push((id.label, id.name, name))
    } else {
      expect name == id.name
    }

    names[id] = name
  }

  expect joined.renamed.map(each => (each.label, each.old_name, each.new_name)) == renamed
  names
}

fn compare_joined(sample: JoinSample, joined: Joined) {
  all = pieces(sample)
  names = checked_names(sample, joined, heads(all).map(head => head.id))
  for at, head in heads(all) {
    rule = joined.grammar.rules[at]
    added = all.filter(piece => piece.id == head.id and piece.rule.is_only_added_to)
    own: List<Piece> = if head.id.label == "" { [] } else { [head] }
    bodies = (own + added).map(piece => {
      link =
        links_from(sample, Id { label: piece.within.document.label, name: piece.rule.name }).first()
      if not piece.rule.is_only_added_to and link is some(found) {
        return Expr.rule(names.get(target_of(sample, found)) else panic("it's defined"), [])
      }

      translated(piece.rule.body, name => joined_name(sample, piece.within, name, names), rule)
    })

    expect outline(rule.body) == outline(expr.choice(bodies))
    expect rule.is_only_added_to == own.is_empty()
    expect rule.parameters.size == head.rule.parameters.size
  }

  expect joined.grammar.uses == sample.written.flat_map(within => {
    within.document.grammar.uses.map(use => Use {
      name: joined_name(sample, within, use.name, names),
      in_rule: joined_name(sample, within, use.in_rule, names),
      position: use.position,
      label: use.label else within.document.label,
    })
  })

  unmatched = sample.written.flat_map(within => {
    within.document.grammar.uses.filter(use => meanings(sample, within, use.name)[0].label == "")
  })

  listed = joined.grammar.undefined_rules()
    .flat_map(rule => rule.uses.map(use => (rule.name, use.position)))
  expect listed.sorted() == unmatched.map(use => (use.name, use.position)).sorted()
}

fn joined_name(sample: JoinSample, within: Written, name: Str, names: Map<Id, Text>) -> Text {
  [id] = meanings(sample, within, name) else panic("a name with a problem was joined")
  names.get(id) else id.name
}

// No sample's rule has more than one parameter.
fn translated(item: Expr, rename: fn(Text) -> Text, into: Rule) -> Expr {
  match take item.map_parts(part => translated(part, rename, into)) {
    :rule(name, arguments) => :rule(rename(name), arguments)
    :parameter(_) => :parameter(into.parameters[0])
    other => other
  }
}

test "a join gives the model's rules, uses and renamings, or else its problems" (seed: Int) {
  var joined_count = 0
  for index in 0..40 {
    sample = join_sample(seed, index)
    joined = join(sample.documents(), sample.links) catch Unjoinable { problems } {
      expect not problems.is_empty() and summary(problems) == expected_problems(sample)
      continue
    }

    expect expected_problems(sample).is_empty()
    compare_joined(sample, joined)
    joined_count += 1
  }

  expect joined_count >= 4
}
