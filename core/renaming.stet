// Gives every name a spelling that a style allows, and that means no other rule in that style.

import ./core_rules
import ./expr { new_name }
import ./grammar { Rule }
import ./names { max_name_length }
import ./style { Style }

type Renamer {
  style: Style,
  defined: Set<Text>,
  new_names: Map<Text, Text> = Map(),
  taken_keys: Set<Text> = Set(),
  last_numbers: Map<Text, Int> = Map(),
}
  claim every _, spelling in @new_names { @taken_keys.has(key_of(spelling, @style)) }
  claim are_told_apart(@new_names, @style)
  claim every _, spelling in @new_names { spelling.char_count() <= max_name_length }
  claim every name, spelling in @new_names {
    @style is not :abnf or core_rules.body_of(spelling) is none or @defined.has(name)
  }

spec fn key_of(name: Text, style: Style) -> Text { style.notation().names.key(name) }

// No two names get spellings that the style would take for the same rule.
spec fn are_told_apart(new_names: Map<Text, Text>, style: Style) -> Bool {
  every name, spelling in new_names {
    every other, other_spelling in new_names {
      name == other or key_of(spelling, style) != key_of(other_spelling, style)
    }
  }
}

// Maps each name in the rules, and in `originals`, to its new one. The originals get first choice.
internal fn choose_names(rules: [Rule], originals: Set<Text>, style: Style) -> Map<Text, Text> {
  claim every name in originals.union(grammar.all_names(rules)) { result.has(name) }
  claim are_told_apart(result, style)
  claim every _, spelling in result { spelling.char_count() <= max_name_length }

  // ABNF would give a core rule's meaning to a name that has no definition.
  claim every name, spelling in result {
    if style is :abnf and core_rules.body_of(spelling) is not none {
      any rule in rules { rule.name == name and not rule.is_only_added_to }
    }
  }

  defined = rules.filter(rule => not rule.is_only_added_to).map(rule => rule.name)
  var renamer = Renamer { style, defined: Set.of(defined) }
  names = style.notation().names
  for name in originals {
    if names.respell(name) == name { _ = renamer.try_name(name, name) }
  }

  all = originals.union(grammar.all_names(rules))
  for name in all {
    invariant every done in all { _rest.has(done) or renamer.new_names.has(done) }

    if not renamer.new_names.has(name) { renamer.rename(name) }
  }

  renamer.new_names
}

fn Renamer.rename(edit self, name: Str) {
  claim @new_names.has(name) and every other, _ in old @new_names { @new_names.has(other) }

  names = @style.notation().names
  stem = names.respell(name)
  var candidate = stem
  while not @try_name(name, candidate) {
    candidate = names.respell(names.numbered(stem, 2, edit @last_numbers))
  }
}

fn Renamer.try_name(edit self, name: Str, candidate: Str) -> Bool {
  proved require candidate.char_count() <= max_name_length

  // ABNF would take an undefined `digit` to be its own DIGIT.
  is_captured =
    @style is :abnf and not @defined.has(name) and core_rules.body_of(candidate) is not none
  key = @style.notation().names.key(candidate)
  if is_captured or @taken_keys.has(key) { return false }

  @taken_keys.add(key)
  @new_names[name] = candidate
  true
}

internal fn rename_rule(rule: Rule, new_names: Map<Text, Text>) -> Rule {
  Rule {
    name: new_name(new_names, rule.name),
    parameters: rule.parameters.map(parameter => new_name(new_names, parameter)),
    body: rule.body.renamed(new_names),
    is_only_added_to: rule.is_only_added_to,
  }
}
