// Joins the grammars of several documents into one.

import ./catalog { Catalog, Renaming }
import ./documents {
  Document, Fault, LabeledName, Link, NoDocuments, Problem, RepeatedLabel, Unjoinable,
}
import ./expr { Expr, new_name }
import ./grammar { Grammar, Mention, Position, Rule, Use }
import ./join_links { Links }
import ./style { Style }

pub data Joined { grammar: Grammar, renamed: List<Renaming> }

// What each name in one document is called in the joined grammar. A name that has a problem is left
// out, so that it leads to no others.
type Meanings = Map<Text, Text>

// A rule of the joined grammar, while its definition and additions are gathered from the documents.
type Draft {
  origin: LabeledName,
  parameters: List<Text>,
  definition: Expr? = none,
  additions: List<Expr> = [],
}

spec fn has_repeated_label(documents: [Document]) -> Bool {
  any j in 0..documents.size {
    any i in 0..j { documents[i].label == documents[j].label }
  }
}

spec fn places_of(documents: [Document]) -> [(Text?, Position)] {
  documents.flat_map(document => {
    document.grammar.uses.map(use => (some(use.label else document.label), use.position))
  })
}

pub fn join(documents: [Document], given_links: [Link] = []) -> Joined {
  claim (fails NoDocuments) == documents.is_empty()
  claim (fails RepeatedLabel) == has_repeated_label(documents)

  // No use is lost, made up, moved or given another document's label.
  claim if succeeds {
    result.grammar.uses.map(use => (use.label, use.position)) == places_of(documents)
  }

  claim if succeeds {
    every j in 0..result.grammar.rules.size {
      every i in 0..j { result.grammar.rules[i].name != result.grammar.rules[j].name }
    }
  }

  check_labels(documents)

  var catalog = Catalog.new(documents)
  links = join_links.check(documents, given_links)
  var problems = copy links.problems
  meanings = documents.map(document => meanings_of(document, catalog, links, edit problems))
  var drafts = drafts_of(documents, meanings, catalog)
  for at, document in documents { problems.append(misfits(document, meanings[at], drafts)) }
  if not problems.is_empty() { fail Unjoinable { problems } }

  for at, document in documents { add_bodies(edit drafts, document, meanings[at]) }
  replace_linked_prose(edit drafts, catalog, links)
  rules = finished_rules(drafts, edit catalog)
  grammar = Grammar.new(rules, joined_mentions(documents, meanings))
  Joined { grammar, renamed: catalog.renamings() }
}

fn check_labels(documents: [Document]) {
  claim (fails NoDocuments) == documents.is_empty()
  claim (fails RepeatedLabel) == has_repeated_label(documents)

  if documents.is_empty() { fail NoDocuments {} }

  var labels = Set<Text>()
  for at, document in documents {
    invariant every label: Text {
      labels.has(label) == any i in 0..at { documents[i].label == label }
    }

    if labels.has(document.label) { fail RepeatedLabel { label: document.label } }
    labels.add(document.label)
  }
}

fn meanings_of(
  document: Document,
  catalog: Catalog,
  links: Links,
  edit problems: List<Problem>,
) -> Meanings {
  // Neither a link nor another document can change what a document's own rule is called.
  claim every rule in document.grammar.rules {
    rule.is_only_added_to
      or result.get(rule.name) == catalog.rules_of(document.label).get(rule.name)
  }

  var meanings = copy catalog.rules_of(document.label)
  for undefined in document.grammar.undefined_rules() {
    name = undefined.name
    here = LabeledName { label: document.label, name }
    if links.sources.has(here) {
      if links.targets.get(here) is some(target) { meanings[name] = catalog.joined_name(target) }
      continue
    }

    match catalog.matches(name, document.grammar.source.names) {
      [] => meanings[name] = name
      [only] => meanings[name] = only
      several => {
        uses = undefined.uses.map(use => document.labeled(use))
        rules = several.map(rule => catalog.origin(rule))
        problems.push(Problem { label: document.label, name, fault: :clash(uses, rules) })
      }
    }
  }

  meanings
}

// Returns the joined rules in their order, with no bodies yet. A rule has the place of its
// definition, or else of its first addition.
fn drafts_of(documents: [Document], meanings: [Meanings], catalog: Catalog) -> Map<Text, Draft> {
  var drafts = Map<Text, Draft>()
  for at, document in documents {
    for rule in document.grammar.rules {
      name = meanings[at].get(rule.name) else continue
      if drafts.has(name) or (rule.is_only_added_to and catalog.defines(name)) { continue }
      origin = LabeledName { label: document.label, name: rule.name }
      drafts[name] = Draft { origin, parameters: rule.parameters }
    }
  }

  drafts
}

// As within one document, an addition has to repeat its rule's parameter names.
fn misfits(document: Document, meanings: Meanings, drafts: Map<Text, Draft>) -> List<Problem> {
  written = Map.of(document.grammar.rules, rule => (rule.name, rule.parameters))
  var problems = List<Problem>()
  document.grammar.each_mention((use, role) => {
    name = meanings.get(use.name) else return
    draft = drafts.get(name) else return
    fits = match role {
      :addition => written.get(use.name) == draft.parameters
      :call(argument_count) => argument_count == draft.parameters.size
    }

    if not fits {
      fault = Fault.misfit(document.labeled(use), draft.origin)
      problems.push(Problem { label: document.label, name: use.name, fault })
    }
  })

  problems
}

fn add_bodies(edit drafts: Map<Text, Draft>, document: Document, meanings: Meanings) {
  for rule in document.grammar.rules {
    edit draft = drafts.get(new_name(meanings, rule.name)) else panic("every rule has a draft")
    body = rule.body.renamed(meanings, only: :rules)

    // Only a shared core rule is defined again, and its body is always the same.
    if rule.is_only_added_to { draft.additions.push(body) } else { draft.definition = body }
  }
}

// The only rules that a link may be from are those that are all prose.
fn replace_linked_prose(edit drafts: Map<Text, Draft>, catalog: Catalog, links: Links) {
  for from, target in links.targets {
    name = catalog.rules_of(from.label).get(from.name) else continue
    edit draft = drafts.get(name) else panic("every rule has a draft")
    draft.definition = :rule(catalog.joined_name(target), [])
  }
}

fn finished_rules(drafts: Map<Text, Draft>, edit catalog: Catalog) -> List<Rule> {
  claim every j in 0..result.size {
    every i in 0..j { result[i].name != result[j].name }
  }

  spec names = drafts.keys()
  var rules = List<Rule>()
  for at, entry in take drafts.entry_list() {
    invariant rules.size == at and every i in 0..at { rules[i].name == names[i] }

    rules.push(with_distinct_parameters(entry.value.to_rule(entry.key), edit catalog))
  }

  rules
}

fn Draft.to_rule(take self, name: Str) -> Rule {
  Draft { parameters, definition, additions, .. } = take self
  is_only_added_to = definition is none
  var bodies = additions
  if take definition is some(body) { bodies.insert(0, body) }
  Rule { name, parameters, body: expr.choice(bodies), is_only_added_to }
}

// A link or a shared core rule can make a rule use another that's spelled like its own parameter.
// Once that was printed, it would be read back as the parameter.
fn with_distinct_parameters(take rule: Rule, edit catalog: Catalog) -> Rule {
  claim result.name == (old rule).name

  if rule.parameters.is_empty() { return rule }

  var used = Set<Text>()
  rule.body.walk(part => if part is :rule(name, _) { used.add(name) })

  // Only Lark's style has parameters, so a new one is numbered in its way, as `x_2` and not `x-2`.
  names = Style.lark.notation().names
  new_names = Map.of(rule.parameters, name => {
    (name, if used.has(name) { catalog.fresh_name(name, names) } else { name })
  })

  body = rule.body.renamed(new_names, only: :parameters)
  Rule { ..rule, parameters: new_names.values(), body }
}

fn joined_mentions(documents: [Document], meanings: [Meanings]) -> List<Mention> {
  claim result.map(each => (each.use.label, each.use.position)) == places_of(documents)

  var mentions = List<Mention>()
  for at, document in documents {
    document.grammar.each_mention((use, role) => {
      joined = Use {
        name: new_name(meanings[at], use.name),
        in_rule: new_name(meanings[at], use.in_rule),
        position: use.position,
        label: document.label_for(use),
      }

      mentions.push(Mention { use: joined, role })
    })
  }

  mentions
}
