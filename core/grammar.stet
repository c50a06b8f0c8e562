// The one model that every style is read into.

import ./expr { Expr }
import ./names { Names }

// Both are counted from 1, and a column is a count of characters.
pub data Position { line: Int, column: Int }

Position is Ordered

Position is Shown {
  fn text(self) -> Text { "{@line}:{@column}" }
}

// A rule together with all its later additions.
pub data Rule {
  name: Text,
  parameters: List<Text> = [],
  body: Expr,
  // The text only adds to this rule, as an RFC may to one that another RFC defines.
  is_only_added_to: Bool = false,
}

// Every name in these rules, whether it's of a rule, a parameter or something undefined.
internal fn all_names(rules: [Rule]) -> Set<Text> {
  var names = Set.of(rules.map(rule => rule.name))
  for rule in rules {
    names.extend(rule.parameters)
    rule.body.walk(part => if part is :rule(name, _) { names.add(name) })
  }

  names
}

// A place where the text names a rule. In a joined grammar, `label` says which document's text.
pub data Use { name: Text, in_rule: Text, position: Position, label: Text? = none }

pub data UndefinedRule { name: Text, uses: List<Use> }

// What a use does with its rule: adds to it, or calls it with so many arguments.
internal type Role = addition | call(Size)

// A use with its role. That of an undefined name can't be checked until a join finds its rule.
internal data Mention { use: Use, role: Role }

// What a join has to know about a grammar's text, beyond its rules and uses.
internal data Source {
  // How its names are compared with those of other documents.
  names: Names = :plain,
  // The ABNF core rules that it uses, and neither defines nor adds to.
  core_rules: Set<Text> = Set(),
}

// Only reading and joining make one. So the rules have different names, each use of one has the
// right number of arguments, and both lists are in the order of the text.
pub type Grammar {
  pub readonly rules: List<Rule>,
  pub readonly uses: List<Use>,
  // Callers are given the uses as a plain list, so the roles are kept beside it. Other modules only
  // see the two together, as mentions.
  roles: List<Role>,
  internal source: Source,
}
  claim @roles.size == @uses.size

// Two styles that read the same rules and uses from a text give equal grammars.
Grammar is Equal {
  fn equals(self, other: Self) -> Bool { @rules == other.rules and @uses == other.uses }
}

internal fn Grammar.new(
  take rules: List<Rule>,
  take mentions: List<Mention>,
  take source: Source = Source {},
) -> Grammar {
  claim result.rules == old rules
  claim result.uses == (old mentions).map(mention => mention.use)

  roles = mentions.map(mention => mention.role)
  var uses = List<Use>()
  uses.reserve(mentions.size)
  for mention in take mentions { uses.push(take mention.use) }
  Grammar { rules, uses, roles, source }
}

// Visits each use with its role, in order, without copying it.
internal inline fn Grammar.each_mention(self, visit: fn(Use, Role)) {
  for at, use in @uses { visit(use, @roles[at]) }
}

pub fn Grammar.rule(self, name: Str) -> read Rule? { @rules.first_where(rule => rule.name == name) }

spec fn Grammar.defines(self, name: Str) -> Bool {
  any rule in @rules { rule.name == name and not rule.is_only_added_to }
}

// Lists each rule that's used or added to but never defined, in the order of their first uses.
pub fn Grammar.undefined_rules(self) -> List<UndefinedRule> {
  // Just the undefined names that are used have an entry.
  claim every use in @uses {
    @defines(use.name) or any entry in result { entry.name == use.name }
  }

  claim every entry in result { not @defines(entry.name) and not entry.uses.is_empty() }

  // An entry has exactly its name's uses, in their order, and no name is listed twice.
  claim every entry in result { entry.uses == @uses.filter(use => use.name == entry.name) }
  claim every j in 0..result.size {
    every i in 0..j { result[i].name != result[j].name }
  }

  defined = @defined_names()
  var missing = Map<Text, List<Use>>()
  for at, use in @uses {
    invariant every i in 0..at { defined.has(@uses[i].name) or missing.has(@uses[i].name) }
    invariant every name, all in missing { not defined.has(name) and all.size > 0 }
    invariant every name: Text {
      defined.has(name)
        or (missing.get(name) else []) == @uses[..at].filter(one => one.name == name)
    }

    if not defined.has(use.name) { missing.get_or_insert(use.name, []).push(use) }
  }

  missing.entry_list().map(entry => UndefinedRule { name: entry.key, uses: entry.value })
}

fn Grammar.defined_names(self) -> Set<Text> {
  claim every name: Text { result.has(name) == @defines(name) }

  var defined = Set<Text>()
  for rule in @rules {
    if not rule.is_only_added_to { defined.add(rule.name) }
  }

  defined
}
