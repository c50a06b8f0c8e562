// Joins the grammars of several documents into one.

import ./catalog { Catalog, Renaming }
import ./documents { Document, NoDocuments, Problem, RepeatedLabel, Unjoinable }
import ./expr { Expr, new_name }
import ./grammar { Grammar, Rule, Use }

pub data Joined { grammar: Grammar, renamed: List<Renaming> }

// What each name in one document is called in the joined grammar. A name that has a problem is left
// out, so that it leads to no others.
type Meanings = Map<Text, Text>

pub fn join(documents: [Document]) -> Joined {
  check_labels(documents)

  var catalog = Catalog.new(documents), problems = List<Problem>()
  own = documents.map(document => catalog.add(document))
  meanings = List.filled_by(documents.size, at => {
    with_borrowed(own[at], documents[at], catalog, edit problems)
  })

  if not problems.is_empty() { fail Unjoinable { problems } }

  grammar = Grammar.new(joined_rules(documents, meanings), joined_uses(documents, meanings))
  Joined { grammar, renamed: catalog.renamings() }
}

fn check_labels(documents: [Document]) {
  if documents.is_empty() { fail NoDocuments {} }

  var labels = Set<Text>()
  for document in documents {
    if labels.has(document.label) { fail RepeatedLabel { label: document.label } }
    labels.add(document.label)
  }
}

// Adds the meaning of each name that the document doesn't define.
fn with_borrowed(
  own: Meanings,
  document: Document,
  catalog: Catalog,
  edit problems: List<Problem>,
) -> Meanings {
  var meanings = copy own
  for undefined in document.grammar.undefined_rules() {
    name = undefined.name
    match catalog.matches(name, document.grammar.source.names) {
      [] => meanings[name] = name
      [only] => meanings[name] = only
      several => {
        uses = undefined.uses.map(use => document.labeled(use))
        rules = several.map(rule => catalog.origin(rule))
        problems.push(Problem { label: document.label, name, fault: :clash(uses, rules) })
      }
    }
  }

  meanings
}

fn joined_rules(documents: [Document], meanings: [Meanings]) -> List<Rule> {
  var rules = Map<Text, Rule>()
  for at, document in documents {
    for rule in document.grammar.rules {
      // Documents that share a core rule each have a copy.
      name = new_name(meanings[at], rule.name)
      if rules.has(name) { continue }
      rules[name] = Rule { ..rule, name, body: with_joined_names(rule.body, meanings[at]) }
    }
  }

  rules.values()
}

// Unlike `Expr.renamed`, this leaves alone a parameter that's spelled like a rule.
fn with_joined_names(item: Expr, meanings: Meanings) -> Expr {
  match take item.map_parts(part => with_joined_names(part, meanings)) {
    :rule(name, arguments) => :rule(new_name(meanings, name), arguments)
    other => other
  }
}

fn joined_uses(documents: [Document], meanings: [Meanings]) -> List<Use> {
  var uses = List<Use>()
  for at, document in documents {
    for use in document.grammar.uses {
      name = new_name(meanings[at], use.name)
      uses.push(Use { ..document.labeled(use), name, in_rule: new_name(meanings[at], use.in_rule) })
    }
  }

  uses
}
