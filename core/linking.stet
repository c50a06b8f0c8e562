// Joins the definitions that a text has into one grammar.

import ./core_rules
import ./expr { Expr, new_name }
import ./grammar { Grammar, Position, Rule, Use }
import ./lexer { SyntaxError }
import ./style { Style }

internal data Definition { name: Text, position: Position, is_addition: Bool, body: Expr }

// The definitions of one rule, and where the first is that isn't an addition.
type Draft { defined_at: Position? = none, bodies: List<Expr> = [] }

internal fn link(style: Style, definitions: [Definition], uses: [Use]) -> Grammar {
  spellings = first_spellings(style, definitions, uses)
  var drafts = Map<Text, Draft>()
  for definition in definitions {
    name = new_name(spellings, definition.name)
    edit draft = drafts.get_or_insert(name, Draft {})
    draft.bodies.push(definition.body.renamed(spellings))
    if definition.is_addition { continue }

    // Where the style doesn't say, the second might be meant to replace the first or to add to it.
    if draft.defined_at is some(first) and not style.notation().may_redefine {
      message = "`{name}` is already defined at {first}"
      fail SyntaxError { style, position: definition.position, message }
    }

    draft.defined_at = draft.defined_at else definition.position
  }

  if style is :abnf { add_core_rules(edit drafts, spellings, uses) }
  rules = drafts.map((name, draft) => Rule {
    name,
    body: expr.choice(draft.bodies),
    is_only_added_to: draft.defined_at is none,
  })

  respelled = uses.map(use => Use {
    name: new_name(spellings, use.name),
    in_rule: new_name(spellings, use.in_rule),
    position: use.position,
  })

  Grammar.new(rules, respelled)
}

// ABNF's core rules need no definition. Those that are used become ordinary rules, so that they
// mean the same in any style.
fn add_core_rules(edit drafts: Map<Text, Draft>, spellings: Map<Text, Text>, uses: [Use]) {
  for use in uses {
    name = new_name(spellings, use.name)
    if drafts.get(name)?.defined_at is not none { continue }
    body = core_rules.body_of(name) else continue
    edit draft = drafts.get_or_insert(name, Draft {})
    draft.bodies.insert(0, body)
    draft.defined_at = use.position
  }
}

// A style may let one name be spelled in several ways. This maps each spelling to the one in the
// rule's definition, or else to the one in its first use.
fn first_spellings(style: Style, definitions: [Definition], uses: [Use]) -> Map<Text, Text> {
  var by_key = Map<Text, Text>(), spellings = Map<Text, Text>()
  for name in definitions.map(each => each.name) + uses.map(use => use.name) {
    spellings[name] = by_key.get_or_insert(style.notation().names.key(name), name)
  }

  spellings
}
