// The last step of reading: gathers the definitions that one text has into the rules of a grammar.

import ./core_rules
import ./expr { Expr, new_name }
import ./grammar { Grammar, Mention, Position, Rule, Source, Use }
import ./lexer { SyntaxError }
import ./style { Style }

internal data Definition {
  name: Text,
  parameters: List<Text>,
  position: Position,
  is_addition: Bool,
  body: Expr,
}

// The definitions of one rule, and where the first is that isn't an addition.
type DefinitionGroup {
  parameters: List<Text> = [],
  defined_at: Position? = none,
  bodies: List<Expr> = [],
}

internal fn assemble(style: Style, definitions: [Definition], written: [Mention]) -> Grammar {
  spellings = first_spellings(style, definitions, written)
  mentions = written.map(each => Mention {
    use: Use {
      name: new_name(spellings, each.use.name),
      in_rule: new_name(spellings, each.use.in_rule),
      position: each.use.position,
    },
    role: each.role,
  })

  var groups = Map<Text, DefinitionGroup>()
  for definition in definitions {
    name = new_name(spellings, definition.name)
    edit group = groups.get_or_insert(name, DefinitionGroup { parameters: definition.parameters })
    if group.conflict_with(definition, style) is some(message) {
      fail SyntaxError { style, position: definition.position, message: "`{name}` {message}" }
    }

    group.bodies.push(definition.body.renamed(spellings))
    if not definition.is_addition { group.defined_at = group.defined_at else definition.position }
  }

  var source = Source { names: style.notation().names }
  if style is :abnf { source.core_rules = add_core_rules(edit groups, mentions) }
  for Mention { use, role } in mentions {
    group = groups.get(use.name) else continue
    if role is :call(argument_count) and argument_count != group.parameters.size {
      message = "`{use.name}` takes {group.parameters.size.with_noun("argument", "arguments")}"
      fail SyntaxError { style, position: use.position, message }
    }
  }

  rules = groups.map((name, group) => Rule {
    name,
    parameters: group.parameters,
    body: expr.choice(group.bodies),
    is_only_added_to: group.defined_at is none,
  })

  Grammar.new(rules, mentions, source)
}

fn DefinitionGroup.conflict_with(self, definition: Definition, style: Style) -> Text? {
  // Where the style doesn't say, the second might be meant to replace the first or to add to it.
  is_second = not definition.is_addition and not style.notation().may_redefine
  if is_second and @defined_at is some(first) { return "is already defined at {first}" }
  if definition.parameters != @parameters { return "had other parameters earlier" }
  none
}

// ABNF's core rules need no definition. Those that are used become ordinary rules, so that they
// mean the same in any style. Returns the names of those that the text doesn't add to.
fn add_core_rules(edit groups: Map<Text, DefinitionGroup>, mentions: [Mention]) -> Set<Text> {
  var unchanged = Set<Text>()
  for Mention { use, .. } in mentions {
    if groups.get(use.name)?.defined_at is not none { continue }
    body = core_rules.body_of(use.name) else continue
    if not groups.has(use.name) { unchanged.add(use.name) }
    edit group = groups.get_or_insert(use.name, DefinitionGroup {})
    group.bodies.insert(0, body)
    group.defined_at = use.position
  }

  unchanged
}

// A style may let one name be spelled in several ways. This maps each spelling to the one in the
// rule's definition, or else to the one in its first use.
fn first_spellings(
  style: Style,
  definitions: [Definition],
  mentions: [Mention],
) -> Map<Text, Text> {
  names = definitions.map(each => each.name)
    + definitions.flat_map(each => each.parameters)
    + mentions.map(each => each.use.name)
  var by_key = Map<Text, Text>(), spellings = Map<Text, Text>()
  for name in names {
    spellings[name] = by_key.get_or_insert(style.notation().names.key(name), name)
  }

  spellings
}
