// Reads a grammar in a style that it doesn't know beforehand, and converts it.

import grammars { Ambiguous }

const version_grammar = """
  version = number 2("." number) [ "-" label ]
  number  = "0" / %x31-39 *DIGIT
  """

fn main() {
  reading = grammars.detect(version_grammar)
  grammar = reading.grammar
  Console.print("The style is {reading.styles[0].title}.")
  for rule in grammar.undefined_rules() {
    for use in rule.uses {
      Console.print("`{rule.name}` is undefined, at {use.position}.")
    }
  }

  printed = grammars.print(grammar, :w3c)
  Console.print("\nIn the W3C's style:\n{printed.text}")
  for gap in printed.rewritten { Console.print("Rewritten: {gap}.") }

  productions = grammars.lower(grammar)
  Console.print("It lowers to {productions.size} plain productions.")

  // Square brackets could be a set of characters or an optional part, so nothing is assumed.
  _ = grammars.detect("sign ::= [minus]") catch Ambiguous(ambiguous) {
    Console.print("\nOf `sign ::= [minus]`, {ambiguous}.")
  }
}
