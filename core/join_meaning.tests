// What must never happen in a join, tried on random documents. Nothing here says how a name finds
// its rule.

import graph
import random
import ./documents { Document, Link, Unjoinable }
import ./expr { Expr }
import ./grammar { Grammar, Rule }
import ./join_samples { join_sample, window_for }
import ./joining { Joined, join }
import ./lowering { compare_lowered }
import ./oracle { Strings, accepted }
import ./printing { compare_printed }
import ./samples { Sample }

fn try_join(documents: [Document], links: [Link]) -> Joined? {
  join(documents, links) catch Unjoinable(_) { none }
}

// A core rule may have another document's spelling, so those are only seen through their users.
fn named_rules(document: Document) -> List<Rule> {
  document.grammar.rules.filter(rule => {
    rule.parameters.is_empty() and not rule.is_only_added_to and loose(rule.name) != "bit"
  })
}

fn loose(name: Str) -> Text { name.lower_ascii().replace(" ", "") }

fn strings(joined: Joined, label: Str, name: Str) -> Strings {
  renaming = joined.renamed.first_where(each => each.label == label and each.old_name == name)
  accepted(joined.grammar.rules, renaming?.new_name else name, window_for(joined.grammar))
}

test "the documents' order changes neither whether they join nor what a rule accepts" (seed: Int) {
  var rng = random.new(seed)
  for index in 0..10 {
    sample = join_sample(seed, index)
    var shuffled = sample.documents()
    rng.shuffle(edit shuffled)
    other = try_join(shuffled, sample.links)
    joined = try_join(sample.documents(), sample.links) else {
      expect other is none
      continue
    }

    reordered = other else panic("the order made the join fail")
    expect window_for(joined.grammar) == window_for(reordered.grammar)
    for document in shuffled {
      for rule in named_rules(document) {
        expect strings(joined, document.label, rule.name)
          == strings(reordered, document.label, rule.name)
      }
    }
  }
}

fn names_in(body: Expr) -> List<Text> {
  var names = List<Text>()
  body.walk(part => if part is :rule(name, _) { names.push(name) })
  names
}

fn reached_from(name: Text, grammar: Grammar) -> Set<Text> {
  graph.reachable([name], from => grammar.rule(from).map(rule => names_in(rule.body)) else [])
}

test "a rule that leads to no undefined name, link or addition accepts what it did" (seed: Int) {
  for index in 0..10 {
    sample = join_sample(seed, index)
    joined = try_join(sample.documents(), sample.links) else continue
    added_to = sample.documents()
      .flat_map(document => document.grammar.rules)
      .filter(rule => rule.is_only_added_to)
    open = added_to.map(rule => loose(rule.name))
      + sample.links.flat_map(link => [loose(link.from.name), loose(link.to.name)])
    for Document { label, grammar } in sample.documents() {
      for rule in named_rules(Document { label, grammar }) {
        reached = reached_from(rule.name, grammar)
        if reached.any(name => grammar.rule(name) is none or open.has(loose(name))) { continue }
        expect strings(joined, label, rule.name)
          == accepted(grammar.rules, rule.name, window_for(grammar))
      }
    }
  }
}

test "a joined grammar lowers and prints with the same meaning, and reads back" (seed: Int) {
  for index in 0..3 {
    sample = join_sample(seed, index)
    grammar = try_join(sample.documents(), sample.links)?.grammar else continue
    _ = compare_lowered(grammar.rules, window_for(grammar))
    _ = compare_printed(Sample { rules: grammar.rules, window: window_for(grammar) })
  }
}
