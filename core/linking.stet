// Joins the definitions that a text has into one grammar.

import ./expr { Expr, new_name }
import ./grammar { Grammar, Position, Rule, Use }
import ./lexer { SyntaxError }
import ./style { Style }

internal data Definition { name: Text, position: Position, body: Expr }

// The definitions of one rule.
type Draft { first: Definition, bodies: List<Expr> }

internal fn link(style: Style, definitions: [Definition], uses: [Use]) -> Grammar {
  spellings = first_spellings(style, definitions, uses)
  var drafts = Map<Text, Draft>()
  for definition in definitions {
    name = new_name(spellings, definition.name)
    edit draft = drafts.get_or_insert_by(name, () => Draft { first: definition, bodies: [] })

    // Where the style doesn't say, the second might be meant to replace the first or to add to it.
    if not draft.bodies.is_empty() and not style.notation().may_redefine {
      message = "`{name}` is already defined at {draft.first.position}"
      fail SyntaxError { style, position: definition.position, message }
    }

    draft.bodies.push(definition.body.renamed(spellings))
  }

  rules = drafts.map((name, draft) => Rule { name, body: expr.choice(draft.bodies) })
  respelled = uses.map(use => Use {
    name: new_name(spellings, use.name),
    in_rule: new_name(spellings, use.in_rule),
    position: use.position,
  })

  Grammar.new(rules, respelled)
}

// A style may let one name be spelled in several ways. This maps each spelling to the one in the
// rule's definition, or else to the one in its first use.
fn first_spellings(style: Style, definitions: [Definition], uses: [Use]) -> Map<Text, Text> {
  var by_key = Map<Text, Text>(), spellings = Map<Text, Text>()
  for name in definitions.map(each => each.name) + uses.map(use => use.name) {
    spellings[name] = by_key.get_or_insert(style.notation().names.key(name), name)
  }

  spellings
}
