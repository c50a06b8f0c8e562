// Gives each rule that a document defines its name in the joined grammar, and finds it again.

import ./documents { Document, LabeledName }
import ./expr { new_name }
import ./grammar
import ./names { Names, max_name_length }

pub data Renaming { label: Text, old_name: Text, new_name: Text }

internal type Catalog {
  // Where each rule is from, by its joined name.
  origins: Map<Text, LabeledName> = Map(),
  // The joined name of each rule, by its document's label and its name there.
  joined_names: Map<Text, Map<Text, Text>> = Map(),
  // The joined name of each core rule that documents take as it is, by its name in lower case.
  core_rules: Map<Text, Text> = Map(),
  // The ways of comparing names that the documents have, and the rules that each key matches.
  comparisons: Set<Names>,
  by_key: Map<(Names, Text), Set<Text>> = Map(),
  // The loose key of every name that a document has, or that was made up.
  taken_keys: Set<Text>,
  last_numbers: Map<Text, Int> = Map(),
}
  claim every method {
    every key in old @taken_keys { @taken_keys.has(key) }
  }

internal fn Catalog.new(documents: [Document]) -> Catalog {
  claim every document in documents {
    every name in grammar.all_names(document.grammar.rules) {
      result.taken_keys.has(loose_key(name))
    }
  }

  var taken_keys = Set<Text>()
  for document in documents {
    for name in grammar.all_names(document.grammar.rules) { taken_keys.add(loose_key(name)) }
  }

  comparisons = Set.of(documents.map(document => document.grammar.source.names))
  var catalog = Catalog { comparisons, taken_keys }
  for document in documents { catalog.add(document) }
  catalog
}

// No style takes two names for the same unless these are equal.
fn loose_key(name: Str) -> Text { Names.caseless.key(Names.spaced.key(name)) }

fn Catalog.add(edit self, document: Document) {
  var joined_names = Map<Text, Text>()
  for rule in document.grammar.rules {
    if rule.is_only_added_to { continue }
    origin = LabeledName { label: document.label, name: rule.name }
    is_core = document.grammar.source.core_rules.has(rule.name)
    joined_name = if is_core { @add_core_rule(origin) } else { @add_rule(origin) }

    // A core rule answers to each document's spelling, or their order would decide who finds it.
    for names in copy @comparisons {
      @by_key.get_or_insert((names, names.key(rule.name)), Set()).add(joined_name)
    }

    joined_names[rule.name] = joined_name
  }

  @joined_names[document.label] = joined_names
}

fn Catalog.add_core_rule(edit self, origin: LabeledName) -> Text {
  key = Names.caseless.key(origin.name)
  if @core_rules.get(key) is some(name) { return name }
  name = @add_rule(origin)
  @core_rules[key] = name
  name
}

fn Catalog.add_rule(edit self, origin: LabeledName) -> Text {
  name = if @origins.has(origin.name) { @name_after_label(origin) } else { origin.name }
  @origins[name] = origin
  name
}

// Makes a name such as `uri-port`. It gets a number if it's taken or too long, or if the label has
// nothing to give it.
fn Catalog.name_after_label(edit self, origin: LabeledName) -> Text {
  claim not (old @taken_keys).has(loose_key(result)) and @taken_keys.has(loose_key(result))

  // There's no number unless one is needed.
  spec wanted = label_prefix(origin.label) + origin.name.replace(" ", "-")
  claim result == wanted
    or label_prefix(origin.label).is_empty()
    or wanted.char_count() > max_name_length
    or (old @taken_keys).has(loose_key(wanted))

  prefix = label_prefix(origin.label)
  name = prefix + origin.name.replace(" ", "-")
  if not prefix.is_empty() and name.char_count() <= max_name_length and @try_take(name) {
    return name
  }

  // Names that differ only in case share a count, so that none tries the others' numbers.
  @fresh_name(name, :caseless)
}

// Each run of ASCII letters and digits in a label, with a hyphen after it.
fn label_prefix(label: Str) -> Text {
  var prefix = ""
  for char in "{label} ".chars {
    if char is 'a'..='z' | 'A'..='Z' | '0'..='9' {
      prefix.push_char(char)
    } else if not prefix.is_empty() and not prefix.ends_with("-") {
      prefix.push('-')
    }
  }

  prefix
}

// Numbers a name in the way that `names` does, to make one that no document has.
internal fn Catalog.fresh_name(edit self, stem: Str, names: Names) -> Text {
  claim not (old @taken_keys).has(loose_key(result)) and @taken_keys.has(loose_key(result))

  loop {
    name = names.numbered(stem, 2, edit @last_numbers)
    if @try_take(name) { return name }
  }
}

fn Catalog.try_take(edit self, name: Str) -> Bool {
  claim result == not (old @taken_keys).has(loose_key(name))

  key = loose_key(name)
  if @taken_keys.has(key) { return false }
  @taken_keys.add(key)
  true
}

// Returns the joined names of the rules that a name matches, in the documents' order.
internal fn Catalog.matches(self, name: Str, names: Names) -> List<Text> {
  @by_key.get((names, names.key(name))).map(found => found.keys()) else []
}

// The joined name of each rule that this document defines.
internal fn Catalog.rules_of(self, label: Str) -> read Map<Text, Text> {
  @joined_names.get(label) else panic("every document was added")
}

internal fn Catalog.joined_name(self, rule: LabeledName) -> Text {
  new_name(@rules_of(rule.label), rule.name)
}

internal fn Catalog.defines(self, joined_name: Str) -> Bool { @origins.has(joined_name) }

internal fn Catalog.origin(self, joined_name: Str) -> LabeledName {
  @origins.get(joined_name) else panic("each joined name came from the catalog")
}

internal fn Catalog.renamings(self) -> List<Renaming> {
  @origins.filter_map((name, origin) => {
    if name == origin.name { return none }
    Renaming { label: origin.label, old_name: origin.name, new_name: name }
  })
}
