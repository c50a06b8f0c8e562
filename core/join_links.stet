// Checks the links that a join is given, and finds the names at their ends.

import graph
import ./documents { Document, Fault, LabeledName, Link, Problem }
import ./grammar { Grammar, Rule }
import ./names { Names }

// The names here are spelled as their documents have them.
internal data Links {
  // Every name that has a link, and the targets of those whose link has no fault.
  sources: Set<LabeledName>,
  targets: Map<LabeledName, LabeledName>,
  problems: List<Problem>,
}

// What a name is in its own document.
type Kind = absent | undefined | prose | plain_rule | rule_with_parameters

data End { at: LabeledName, kind: Kind }

// One document's names, by their keys.
type Scope { names: Names, by_key: Map<Text, (Text, Kind)> }

internal fn check(documents: [Document], links: [Link]) -> Links {
  labels = Set.of(links.flat_map(link => [link.from.label, link.to.label]))
  var scopes = Map<Text, Scope>()
  for document in documents {
    if labels.has(document.label) { scopes[document.label] = scope_of(document.grammar) }
  }

  ends = links.map(link => (find(link.from, edit scopes), find(link.to, edit scopes)))
  groups = groups_of(ends.map(((from, to)) => (from.at, to.at)))
  var sources = Set<LabeledName>(), targets = Map<LabeledName, LabeledName>()
  var problems = Set<Problem>()
  for (from, to) in ends {
    var faults = faults_of(from, to)
    if sources.has(from.at) { faults.push(:repeated_link) }
    if groups.get(from.at) == groups.get(to.at) { faults.push(:circular_link) }
    for fault in faults {
      problems.add(Problem { label: from.at.label, name: from.at.name, fault })
    }

    sources.add(from.at)
    if faults.is_empty() { targets[from.at] = to.at } else { _ = targets.swap_remove(from.at) }
  }

  Links { sources, targets, problems: problems.keys() }
}

fn scope_of(grammar: Grammar) -> Scope {
  names = grammar.source.names
  var by_key = Map<Text, (Text, Kind)>()
  for use in grammar.uses { by_key[names.key(use.name)] = (use.name, :undefined) }
  for rule in grammar.rules { by_key[names.key(rule.name)] = (rule.name, kind_of(rule)) }
  Scope { names, by_key }
}

fn kind_of(rule: Rule) -> Kind {
  if rule.is_only_added_to { return :undefined }
  if not rule.parameters.is_empty() { return :rule_with_parameters }
  if rule.body is :prose(_) { :prose } else { :plain_rule }
}

// A name that its document doesn't have keeps the spelling of the first link that gives it.
fn find(given: LabeledName, edit scopes: Map<Text, Scope>) -> End {
  edit scope = scopes.get(given.label) else return End { at: given, kind: :absent }
  key = scope.names.key(given.name)
  (name, kind) = scope.by_key.get_or_insert(key, (given.name, :absent))
  End { at: LabeledName { label: given.label, name }, kind }
}

// What's wrong with one link, whatever the others are.
fn faults_of(from: End, to: End) -> List<Fault> {
  var faults = List<Fault>()
  if from.kind is not :undefined | :prose { faults.push(:not_linkable) }
  if to.kind is :absent | :undefined { faults.push(:missing_target(to.at)) }
  if from.at.label == to.at.label { faults.push(:target_in_same_document(to.at)) }
  if from.kind is :prose and to.kind is :rule_with_parameters {
    faults.push(:target_has_parameters(to.at))
  }

  faults
}

// Gives two names the same number just when links lead from each to the other.
fn groups_of(edges: [(LabeledName, LabeledName)]) -> Map<LabeledName, Int> {
  nodes = Set.of(edges.flat_map(((from, to)) => [from, to])).keys()
  var groups = Map<LabeledName, Int>()
  for number, members in graph.strongly_connected_components(nodes, edges) {
    for member in members { groups[member] = number }
  }

  groups
}
