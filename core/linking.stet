// Joins the definitions that a text has into one grammar.

import ./expr { Expr }
import ./grammar { Grammar, Position, Rule, Use }
import ./lexer { SyntaxError }
import ./style { Style }

internal data Definition { name: Text, position: Position, body: Expr }

internal fn link(style: Style, definitions: [Definition], take uses: List<Use>) -> Grammar {
  var first_positions = Map<Text, Position>()
  for definition in definitions {
    // The second might be meant to replace the first, or to add to it.
    if first_positions.get(definition.name) is some(first) {
      message = "`{definition.name}` is already defined at {first}"
      fail SyntaxError { style, position: definition.position, message }
    }

    first_positions[definition.name] = definition.position
  }

  Grammar.new(definitions.map(each => Rule { name: each.name, body: each.body }), uses)
}
