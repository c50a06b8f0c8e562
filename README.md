# grammars
Reads grammars in the rival Backus-Naur styles that specifications use into one model. You can then list a grammar's undefined rules, lower it to plain productions, print it in another style, or join it with the grammars of other documents.

Add it to a Stet project with `stet add PATH-TO-THIS-FOLDER local/grammars`.

```stet
import local/grammars

fn main() {
  // Or name the style: grammars.parse(text, :abnf)
  grammar = grammars.detect(`version = 1*DIGIT ["-" label]`).grammar

  for rule in grammar.undefined_rules() {
    Console.print("{rule.name} at {rule.uses[0].position}")  // label at 1:24
  }

  // version ::= DIGIT+ ("-" label)?
  // DIGIT ::= [0-9]
  Console.print(grammars.print(grammar, :w3c).text)

  for production in grammars.lower(grammar) {
    Console.print("{production.name} has {production.symbols.size} symbols")
  }
}
```

demo/main.stet is a longer example.

| Call | Returns | Fails with |
|-|-|-|
| `parse(text, style)` | A `Grammar`, whose `rules` each have a name, parameters and an `Expr` | `SyntaxError`, with a line and a column |
| `detect(text)` | The grammar, and every style that reads it so | `Ambiguous`, with each meaning and its styles, or `NoStyleFits`, with each style's error |
| `grammar.undefined_rules()` | Each name that isn't defined, with all its uses | |
| `join(documents, links)` | One `grammar`, and the rules that were `renamed` | `NoDocuments`, `RepeatedLabel`, or `Unjoinable`, with every problem |
| `lower(grammar)` | Productions, each a name and a list of symbols | `Inexpressible`, with each rule and construct at fault |
| `print(grammar, style)` | The `text`, what was `rewritten` for lack of a notation, and what was `renamed` | `Inexpressible` |

A name of a rule or a parameter may have at most 256 characters, counted as the grammar holds it: in code points, without angle brackets, and with one space between words. A longer one is a `SyntaxError` at its start. Helpers' names and respelled ones are cut to keep within that limit.

Reading fails with `NestedTooDeeply` at 200 levels of brackets. Lowering and printing fail with `TooLarge` if they'd add more than about a million symbols, which their last argument, `max_growth`, changes. Rewrites that stay in proportion to the text aren't counted, and those can add a few hundred symbols for each huge count.

The limit doesn't hide what can't be expressed. Such a grammar fails with `Inexpressible` and the same gaps whatever `max_growth` is, so `TooLarge` means that a higher limit would succeed. There's one allowance: if the limit is reached while rules with parameters are being copied, or exceptions worked out, the rest of the grammar isn't looked at. You then get the gaps found so far, or `TooLarge` if there are none, and a higher limit may show more.

## Joining
```stet
import local/grammars { Document, LabeledName, Link }

fn main() {
  http = grammars.parse("Host = uri-host [\":\" port]\nport = <port, see [URI]>", :abnf)
  uri = grammars.parse("reg-name ::= [a-z]+\nport ::= [0-9]*", :w3c)
  link = Link {
    from: LabeledName { label: "http", name: "port" },
    to: LabeledName { label: "uri", name: "port" },
  }

  joined = grammars.join(
    [Document { label: "http", grammar: http }, Document { label: "uri", grammar: uri }],
    [link],
  )

  // Host ::= uri-host (":" port)?
  // port ::= uri-port
  // reg-name ::= [a-z]+
  // uri-port ::= [0-9]*
  Console.print(grammars.print(joined.grammar, :w3c).text)

  for rule in joined.renamed {
    Console.print("{rule.label}: {rule.old_name} is now {rule.new_name}")  // uri: port is now uri-port
  }
}
```

What a name means:
1. If its own document defines it, it means that rule, whatever the others define.
2. Otherwise it means the rule of that name that another document defines. Names are compared as the using document's style compares them: ABNF ignores case, and ISO spaces. If several rules match, that's a clash, even if their bodies are equal.
3. An ABNF core rule that several documents take, without defining it or adding to it, counts as one rule. It appears once, as the first of them has it.
4. A name that matches nothing stays undefined. Such names are one if they're spelled alike.
5. Additions to a rule that their document doesn't define go to the rule that the name means, after its own alternatives, in the documents' order. All its users see them. If nobody defines it, it's still only added to.
6. A link says that a name in one document means a certain rule that another defines, in place of point 2. Each end is compared as its own document's style compares names. You may link an undefined name, or a rule whose whole body is prose. That rule keeps its place, and accepts what its target does. Prose is never replaced without a link.

Rules and uses follow the documents' order. Where two rules are spelled exactly alike, the later is renamed. Each use has its document's `label` and its position in that document's text. A use in a grammar that was never joined has no label.

A renamed rule's new name is its document's label, a hyphen, and its old name with hyphens for spaces. In the label, each run of characters other than ASCII letters and digits becomes one hyphen, or is dropped if it's at either end, so `RFC 3986 (URI)` gives `RFC-3986-URI-port`. Renamings and uses still give the label as you wrote it. If nothing is left of the label, the rule gets a number, as in `port-2`. A new name is never one that a document has, so one that's taken gets a number too, as in `uri-port-2`. One that's too long is cut and numbered.

A joined grammar may be a document of a later join. There it compares names exactly and defines its core rules itself, and its uses keep their labels. A detected grammar compares names as the first of its reading's styles does. `==` on grammars looks only at their rules and uses, so two that are equal may still join differently.

Each problem of `Unjoinable` has a label, a name and a `fault`:

| Fault | The name |
|-|-|
| `:clash(uses, rules)` | Matches several rules |
| `:misfit(use, rule)` | Has a use or an addition that doesn't fit its rule's parameters. An addition has to repeat their names |
| `:not_linkable` | Has a link, but is neither undefined nor a rule of prose |
| `:missing_target(target)` | Is linked to something that the named document doesn't define |
| `:target_in_same_document(target)` | Is linked within its own document |
| `:target_has_parameters(target)` | Is a rule of prose, and is linked to a rule with parameters |
| `:repeated_link` | Has more than one link |
| `:circular_link` | Has a link that leads back to it |

## Styles
| Style | As in | A rule | `[ ]` | Also |
|-|-|-|-|-|
| `:bnf` | Algol 60 | `<a> ::= <b> + x` | Terminals | Quotes are optional |
| `:ebnf` | Textbooks | `<a> ::= { <b> } "x"+` | Optional | Quotes are optional |
| `:abnf` | RFC 5234 and 7405 | `a = 1*3b / %x30-39` | Optional | `=/`, `%s"x"`, `<prose>`, the core rules |
| `:iso` | ISO 14977 | `a = 3 * b, { c } ;` | Optional | `a - b`, `? prose ?`, repeated definitions |
| `:wirth` | Go, Oberon | `a = b { "0" … "9" } .` | Optional | Go's escapes, Oberon's `(* *)` comments, and the `.` may be left out |
| `:w3c` | XML | `a ::= b+ [^a-z#x20]` | A set | `a - b`, production numbers, `[WFC: …]` |
| `:python` | Python's reference | `a ::= b* "0"..."9"` | Optional | `a: b`, `<prose>` |
| `:lark` | Lark | `list{x}: x ("," x)~0..3` | Optional | Parameters, `%extend`, `"x"i`, `"a".."z"`. No regular expressions or `%ignore` |

Documents disagree on how to quote a quotation mark, so Wirth's style and both BNF styles have one rule. Where a terminal starts, exactly three or four like quotes in a row, single or double, are a whole terminal: that one mark, as in Oberon's `"""`. Otherwise, a like quote directly after a closing one is a syntax error there, as in `"say ""hi"""`. Backquotes are just read in pairs. The rule has a limit: a doubled quote never stands for a mark inside a longer terminal, so `"""hi"""` is a mark, `hi` and a mark, with no warning, and in Wirth's style that `hi` is a name. Put such a text in the other kind of quotes, as in `'"hi"'`.

In ISO's style and Wirth's, `(* *)` comments nest. Inside one, a `(*` or `*)` with like quotes directly on both sides, single or double, neither opens nor closes a comment, as in `(* starts with "(*" *)`. Other quotes there mean nothing, so `(* it's fine *)` is a comment. The rule has a limit: a bracket in a longer quotation, as in `"(* x"`, still counts, and one that only happens to touch two quotes, as in `(* "a"*)"b"`, doesn't. Either can make a comment run on over rules, with no warning if a later `*)` closes it.

In the W3C's style, a production number goes at the start of its rule's line, and anywhere else it looks just like a set. So if a text's first rule has a number, a bracket of digits with at most one final letter, such as `[2]` or `[4a]`, is a syntax error where it would be read as a set and the next rule's name follows it with no number between. Put the number at the start of the rule's line, or the set in parentheses, as in `([01])`. The rule has a limit: if the first rule has no number, or the bracket has anything else in it, as `[ 2 ]` has, it's read as a set with no warning.

What a style lacks is put in another way that accepts the same strings, often with a helper rule such as `a_1`. These can't be, and are reported as `Inexpressible`:
- An exception, unless both its sides are sets of single characters. `:iso` and `:w3c` can print any.
- Arguments that grow without end, arguments to an undefined rule, or a grammar whose rules all have parameters. `:lark` can print those.
- When printing, a character or prose that the style has no way to write, such as a line feed in `:iso`, or prose in `:abnf` that has `>` or anything outside U+0020 to U+007E. An exception between sets is refused only for a character that's left in its result, so `[#x0-#x7E] - [#x0-#x1F]` prints there. Each rule that it names still has to be printed too.
- Additions to a rule that isn't defined. `:abnf` and `:lark` can print those. In ABNF, a core rule counts as defined.

## What's proved, and what's tested
The proofs cover the parts below. That a text is read with the right meaning, and that lowering, printing and joining keep the strings that each rule accepts, are only tested.

Proved, for calls that don't panic:
- **Detecting.** `detect` agrees with what `parse` gives in each style. If it gives a grammar, it names just the styles that can read the text, and they all read those rules from it. If it fails as ambiguous, there are at least two different meanings, each with just the styles that give it. It fails with `NoStyleFits` only if no style reads the text, and with `NestedTooDeeply` just when `parse` fails that way in some style.
- **Reading ends.** `parse` never loops forever, though its time and memory aren't bounded. No index, range or conversion in the lexer or the parser can fail. The code that they call to read names and build the grammar is only proved to end.
- **Undefined rules.** Of the uses that a grammar holds, `undefined_rules` lists all those that have no definition, and no others. Each name is listed once, with its uses in order. That reading records every use is only tested.
- **Sets of characters.** Building one from ranges, taking its complement and subtracting one from another each give exactly the right characters, and so does finding the first that two sets share.
- **Exceptions.** Working out `a - b` gives a set just when both its sides are written as sets, and it has exactly the right characters, given the sets of the rules that it names. A rule that's only added to never counts as a set. Nor does a letter that ignores case, such as ABNF's `"e"`. Finding the named rules' sets, and putting the result in place, are only tested.
- **Counts.** The plans for writing "exactly n" and "at most n" without counts allow just those numbers of items. Choosing the plans for a count, and turning them into rules, are only tested.
- **Printed names.** Printing chooses a spelling of at most 256 characters for every name. No two get spellings that the style would take for the same, and in ABNF no undefined name is spelled as a core rule. That the text uses those spellings, and that they're valid, is only tested. So is the limit on the names that reading, lowering and joining give.
- **Additions.** Lowering never succeeds if a rule is marked as only added to. Marking it, which gap is given, and what printing does with it are only tested.
- **Gaps aren't lost.** A gap is something that can't be expressed. Once one is found, no later pass removes it, and the last step fails with all that were found. Finding them is only tested.
- **Joining.** It fails with `NoDocuments` just when there are none, and with `RepeatedLabel` just when a label is repeated. If it succeeds, no two rules have the same name, and the uses are at exactly the documents' places, in order and with the right labels. Which rule each name means, the rules' bodies, and when a join is `Unjoinable` are only tested.
- **New names in a join.** A join keeps a list of the names that are taken, and never makes up one that's on it. A renamed rule gets no number unless its label leaves nothing, or the new name is on that list or too long. Only tested: that the list holds just the right names, how a label is cleaned, which rules are renamed, and that `renamed` gives each one's real name.

Only tested:
- Joining gives the rules, uses, renamings and problems that this page says. On random documents, labels and links, they're compared with those of a slow model. On the same documents, the oracle checks strings of up to two symbols: the documents' order changes nothing, nor does joining change a rule that leads to no undefined name, link or addition, and the result lowers, prints and reads back with the same meaning. test/large_joins.stet joins 50,000 documents, and 100,000 links, in under a second each, even if every new name needs a number. A clash lists every matching rule for each document that uses the name, so that list can grow with the square of the number of documents.
- Lowering and printing keep the strings that each rule accepts. On random grammars, an independent oracle compares all strings of up to three symbols, before and after. The symbols are three characters, each undefined name and each piece of prose. JSON's grammar is also compared with a JSON parser.
- A grammar is refused for just what can't be expressed, in each rule that has it. On random grammars, the gaps are compared with those of a model that's written from this page. For a character in an argument, it allows the gap to name any rule with parameters. What's listed as `rewritten` is tested by examples.
- In ISO's style, random exceptions between sets are refused only for a character that the oracle finds in the rule, and otherwise read back with the same characters.
- The limit hides no gap, apart from the allowance above. On random grammars, the answers under small limits are compared with the answer under one that's never reached.
- The limit bounds what copying rules with parameters adds. On random rules, lowering gives at most four times `max_growth` in symbols.
- Each style is read as its definition says, by examples, and ABNF's core rules are compared with the text of RFC 5234. Where rules end, and the places of uses and errors, are also tested on random grammars. What we print is read back by our own reader, and hasn't been tried on other tools. Printed ABNF is also checked to have only printable ASCII and line feeds.
- Outside terminals, the kind of space or line end changes nothing, and nor does wrapping a rule onto an indented line. That's tried at each space of an example in each style, apart from wrapping a line comment, a W3C label or a Lark hint. Leaving out one quote or closing bracket from those examples never loses a rule without an error.
- Adding a comment of a kind that a style has, above a rule or after a line of it, never stops `detect` naming that style, or changes what it reads. Nor do Lark's `!rule` and priorities change a rule. That's tried on random grammars.
- Every line of up to seven quotes, spaces and quoted letters gives the terminals or the error that a model of the rule on quotes does.
- In both BNF styles, each format character, such as a zero-width space, is refused by its code point at every place in two examples, and kept between quotes.
- Random `(* *)` comments of brackets and quotes end where a model of the rule says, in both styles that have them.
- In a W3C text whose first rule has a number, a later one is skipped or refused, with every mix of some spaces, line ends, comments and constraints around it. No such mix between a rule's name and its `::=` changes what's read.
- No text causes a panic in the rest of the library, or takes very long, by random and damaged texts. test/large.stet runs grammars of 50,000 rules, and one of 1.7 MB is detected in about a second. Each use and each helper holds a copy of its rule's name, so the longest names take up to about nine times the memory of short ones. The worst case that we've measured is a 77 KB rule of 19-digit counts with the longest name, which takes 1.8 GB to lower and print.

Checked at run time, with a panic that only a bug of ours should reach: the depth of the stack, counters that could overflow, the indexes and ranges outside the lexer and the parser, and that each pass leaves only what the next can handle.
