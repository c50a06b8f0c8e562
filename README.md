# grammars
Reads grammars in the rival Backus-Naur styles that specifications use into one model. You can then list a grammar's undefined rules, lower it to plain productions, or print it in another style.

Add it to a Stet project with `stet add PATH-TO-THIS-FOLDER local/grammars`.

```stet
import local/grammars

fn main() {
  // Or name the style: grammars.parse(text, :abnf)
  grammar = grammars.detect(`version = 1*DIGIT ["-" label]`).grammar

  for rule in grammar.undefined_rules() {
    Console.print("{rule.name} at {rule.uses[0].position}")  // label at 1:24
  }

  // version ::= DIGIT+ ("-" label)?
  // DIGIT ::= [0-9]
  Console.print(grammars.print(grammar, :w3c).text)

  for production in grammars.lower(grammar) {
    Console.print("{production.name} has {production.symbols.size} symbols")
  }
}
```

demo/main.stet is a longer example.

| Call | Returns | Fails with |
|-|-|-|
| `parse(text, style)` | A `Grammar`, whose `rules` each have a name, parameters and an `Expr` | `SyntaxError`, with a line and a column |
| `detect(text)` | The grammar, and every style that reads it so | `Ambiguous`, with each meaning and its styles, or `NoStyleFits`, with each style's error |
| `grammar.undefined_rules()` | Each name that isn't defined, with all its uses | |
| `lower(grammar)` | Productions, each a name and a list of symbols | `Inexpressible`, with each rule and construct at fault |
| `print(grammar, style)` | The `text`, what was `rewritten` for lack of a notation, and what was `renamed` | `Inexpressible` |

Reading fails with `NestedTooDeeply` at 200 levels of brackets. Lowering and printing fail with `TooLarge` if they'd add more than about a million symbols, which their last argument, `max_growth`, changes.

The limit doesn't hide what can't be expressed. Such a grammar fails with `Inexpressible` and the same gaps whatever `max_growth` is, so `TooLarge` means that a higher limit would succeed. There's one allowance: if the limit is reached while rules with parameters are being copied, or exceptions worked out, the rest of the grammar isn't looked at. You then get the gaps found so far, or `TooLarge` if there are none, and a higher limit may show more.

## Styles
| Style | As in | A rule | `[ ]` | Also |
|-|-|-|-|-|
| `:bnf` | Algol 60 | `<a> ::= <b> + x` | Terminals | Quotes are optional |
| `:ebnf` | Textbooks | `<a> ::= { <b> } "x"+` | Optional | Quotes are optional |
| `:abnf` | RFC 5234 and 7405 | `a = 1*3b / %x30-39` | Optional | `=/`, `%s"x"`, `<prose>`, the core rules |
| `:iso` | ISO 14977 | `a = 3 * b, { c } ;` | Optional | `a - b`, `? prose ?`, repeated definitions |
| `:wirth` | Go, Oberon | `a = b { "0" … "9" } .` | Optional | Escapes, and the `.` may be left out |
| `:w3c` | XML | `a ::= b+ [^a-z#x20]` | A set | `a - b`, production numbers, `[WFC: …]` |
| `:python` | Python's reference | `a ::= b* "0"..."9"` | Optional | `a: b`, `<prose>` |
| `:lark` | Lark | `list{x}: x ("," x)~0..3` | Optional | Parameters, `%extend`, `"x"i`, `"a".."z"`. No regular expressions or `%ignore` |

What a style lacks is put in another way that accepts the same strings, often with a helper rule such as `a_1`. These can't be, and are reported as `Inexpressible`:
- An exception, unless both its sides are sets of single characters. `:iso` and `:w3c` can print any.
- Arguments that grow without end, arguments to an undefined rule, or a grammar whose rules all have parameters. `:lark` can print those.
- When printing, a character or prose that the style has no way to write, such as a line feed in `:iso`.
- When printing, additions to a rule that isn't defined, except in `:abnf` and `:lark`.

## What's proved, and what's tested
Proved, for calls that return:
- If `detect` gives a grammar, every style that can read the text is named, and reads the same rules from it. If it fails as ambiguous, every such style is named beside its own meaning.
- Of the uses that reading recorded, `undefined_rules` lists all those that have no definition, and no others. Recording them is only tested.
- Building a set of characters from ranges, taking its complement and subtracting one from another each give exactly the right characters, and so does finding the first that two sets share.
- The plans for writing "exactly n" and "at most n" without counts allow just those numbers of items. Turning a plan into rules is only tested.

Only tested:
- Lowering and printing keep the strings that each rule accepts, and report what they can't keep. On random grammars, an independent oracle compares all strings of up to three characters over a small alphabet, before and after. JSON's grammar is also compared with a JSON parser.
- The limit hides no gap, apart from the allowance above. On random grammars, the answers under small limits are compared with the answer under one that's never reached.
- Each style is read as its definition says, by examples. What we print is read back by our own reader, and hasn't been tried on other tools.
- No text causes a panic or a hang, by random and damaged texts. test/large.stet runs grammars of 50,000 rules, and one of 1.7 MB is detected in under half a second.
