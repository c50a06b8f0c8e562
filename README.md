# grammars
Specifications write their grammars in rival Backus-Naur styles, so that `[a]` is an optional part in one and a set of characters in another. This package reads eight of those styles into one model. You can then list a grammar's undefined rules, lower it to plain productions, print it in another style, or join it with the grammars of other documents.

## Reading and converting a grammar
Add the package to a Stet project with `stet add PATH-TO-THIS-FOLDER local/grammars`, and then run this program.

```stet
import local/grammars

fn main() {
  // Or name the style: grammars.parse(text, :abnf)
  grammar = grammars.detect(`version = 1*DIGIT ["-" label]`).grammar

  for rule in grammar.undefined_rules() {
    Console.print("{rule.name} at {rule.uses[0].position}")  // label at 1:24
  }

  // version ::= DIGIT+ ("-" label)?
  // DIGIT ::= [0-9]
  Console.print(grammars.print(grammar, :w3c).text)

  for production in grammars.lower(grammar) {
    Console.print("{production.name} has {production.symbols.size} symbols")
  }
}
```

demo/main.stet is a longer example. These are all the calls:

| Call | Returns | Fails with |
|-|-|-|
| `parse(text, style)` | A `Grammar`, whose `rules` each have a name, parameters and an `Expr` | `SyntaxError`, with a line and a column |
| `detect(text)` | The grammar, and every style that reads it so | `Ambiguous`, with each meaning and its styles, or `NoStyleFits`, with each style's error |
| `grammar.undefined_rules()` | Each name that isn't defined, with all its uses | |
| `join(documents, links)` | One `grammar`, and the rules that were `renamed` | `NoDocuments`, `RepeatedLabel`, or `Unjoinable`, with every problem |
| `lower(grammar)` | Productions, each a name and a list of symbols | `Inexpressible`, with each rule and construct at fault |
| `print(grammar, style)` | The `text`, what was `rewritten` for lack of a notation, and what was `renamed` | `Inexpressible` |

## Joining grammars
One document often leans on another's rules. Give each a label, and add a link wherever a name should mean a certain rule.

```stet
import local/grammars { Document, LabeledName, Link }

fn main() {
  http = grammars.parse("Host = uri-host [\":\" port]\nport = <port, see [URI]>", :abnf)
  uri = grammars.parse("reg-name ::= [a-z]+\nport ::= [0-9]*", :w3c)
  link = Link {
    from: LabeledName { label: "http", name: "port" },
    to: LabeledName { label: "uri", name: "port" },
  }

  joined = grammars.join(
    [Document { label: "http", grammar: http }, Document { label: "uri", grammar: uri }],
    [link],
  )

  // Host ::= uri-host (":" port)?
  // port ::= uri-port
  // reg-name ::= [a-z]+
  // uri-port ::= [0-9]*
  Console.print(grammars.print(joined.grammar, :w3c).text)

  for rule in joined.renamed {
    Console.print("{rule.label}: {rule.old_name} is now {rule.new_name}")  // uri: port is now uri-port
  }
}
```

## What's proved, and what's only tested
The proofs are about calls that don't panic.

| You can rely on | What's proved | What's only tested |
|-|-|-|
| A text is read as this page says. | Reading ends, though its time and memory aren't bounded. | The meaning that's read is tested, by examples and on random texts. So is that spaces, line ends and wrapping change nothing, outside terminals, line comments, W3C labels and Lark's hints. Nor does a comment of the style's own kind, apart from the known limits. In examples, a missing quote or bracket never loses a rule without an error. |
| No style is assumed. | `detect` agrees with `parse` in every style. It gives a grammar only if all the styles that fit read the same rules, and an ambiguity names each meaning with just its styles. It says that none fits only if none does, and fails with `NestedTooDeeply` just when some style does. | |
| Every undefined rule is listed. | Each is listed once, with just the uses that the grammar holds, in order. | That reading records every use is tested. |
| Lowering and printing keep the strings that each rule accepts. | Sets of characters, exceptions between given sets, and the plans for writing out counts are exact. The spellings chosen for printing are told apart, keep within 256 characters, and never turn an undefined name into an ABNF core rule. | Putting those parts to use, and all the rest, is tested on random grammars, by comparing all strings of up to three symbols. What's printed is read back by our own reader, and hasn't been tried on other tools. |
| What can't be expressed is reported. | A gap that's been found is never lost, and a rule that's marked as only added to is never lowered. | Finding the gaps is tested against a model, and so is that `max_growth` hides none, apart from its allowance. |
| A join keeps each document's meaning. | No two rules get the same name, and every use keeps its place and its label. A made-up name is never on the join's list of taken ones. `NoDocuments` and `RepeatedLabel` are given just when they apply. | That list, what each name means, the rules' bodies, the renamings and the problems are tested against a model. So is that the documents' order changes no rule's strings. |
| No text crashes your program. | No index, range or conversion in the lexer or the parser can fail. | The rest is tested with random and damaged texts, and with 50,000 rules or documents. |

The depth of the stack, counters, the other indexes, and that each pass leaves only what the next can handle are checked at run time, with a panic that only a bug of ours should reach.

## Known limits
A `⏎` stands for a line feed. These give a wrong grammar with no warning:
- A range without its brackets is an exception, so the W3C's `letter ::= 'a'-'z'` and ISO's `letter = "a" - "z" ;` accept only `a`.
- An unusual W3C production number becomes a set in the rule above, as in `[1] a ::= b⏎[1.1] b ::= "x"`, and so does `[A4]`.
- A misplaced number does too if the first rule has none, as in `a ::= b⏎[2]⏎b ::= "x"`, or if it's written like `[ 2 ]`.
- BNF takes comments, curly quotes and two dots for terminals, as in `<a> ::= <b> ; a comment`, `<a> ::= “x”` and `<d> ::= 0 | .. | 9`.
- BNF's `<e> ::= <e> || <t>` and `<e> ::= | <t>` gain an empty alternative.
- In BNF, `'<c> {<c>}'` is one literal text, and `< b >` and `<+op>` are terminals, so no undefined name is listed.
- A remark in brackets joins the rule above even if it isn't indented, so ABNF's `a = b⏎(see below)` is `b see below`.
- A comment can turn an empty rule above it into prose, as in Wirth's `a =⏎/* note */⏎b = "x"`.
- A `(* *)` comment can swallow rules if a bracket is in a longer quotation or happens to touch two quotes, so `a = "1" ; (* "(* x" *) b = "2" ; (* "x *)" *)` loses `b`.
- A doubled quote never stands for a mark inside a terminal, so Wirth's `s = """hi""" .` is a mark, the name `hi` and a mark. Write `'"hi"'`.
- One escape or comment that a style lacks settles an ambiguous text, so `a: "\n" | "\d"` is Python's alone, and has no line feed.
- A core rule doesn't see a change to another, so in ABNF's `x = HEXDIG⏎DIGIT =/ "_"`, `x` doesn't accept `_`.
- In a join, ABNF's `key = 1*char` means the core rule CHAR even if another document has `char = %x20-10FFFF`, and no link can change that.
- A join ignores Lark's `%import`, so `%import b.X -> Y⏎s: Y` uses b's `Y` and not its `X`.

These fail where they needn't, or with the wrong name:
- A letter that ignores case isn't a set, so the W3C's `s ::= [a-z] - e` can't be lowered once it's joined with ABNF's `e = "e"`.
- Lark's style keeps rules with parameters, so it refuses the exception in the W3C's `s ::= [a-c] - x` joined with Lark's `x: f{"a"}⏎f{p}: p | "c"`, though that lowers.
- A long argument is judged even if it's never used, so ISO's style refuses Lark's `s: first{"a", "<div class=x>\n"}⏎first{x, y}: x`.
- If a join links the `y` of `%extend f{x}: x y` to a rule `x`, it renames the parameter, and a second join with `f{x}: x` is a misfit. Join them all at once.
- `TooLarge` can name a rule that the grammar doesn't have, such as `f_1` when `s ::= x - "b"`, joined with Lark's `x: f{"a"}⏎f{p}: p | "c"`, is lowered with a `max_growth` of 8.

These take much memory, and `max_growth` doesn't stop them:
- A 74 KB rule of 19-digit counts with the longest name takes 590 MB to lower, and one like it took 1.8 GB to lower and print, since each use and helper copies the name.
- If 2,000 documents define `t` and 2,000 use it, listing the clashes takes over 300 MB, which grows with the square of their number.

## The fine print
NOTES.md has the smaller rules that aren't given here.

### Styles
| Style | As in | A rule | `[ ]` | Also |
|-|-|-|-|-|
| `:bnf` | Algol 60 | `<a> ::= <b> + x` | Terminals | Quotes are optional |
| `:ebnf` | Textbooks | `<a> ::= { <b> } "x"+` | Optional | Quotes are optional |
| `:abnf` | RFC 5234 and 7405 | `a = 1*3b / %x30-39` | Optional | `=/`, `%s"x"`, `<prose>`, the core rules |
| `:iso` | ISO 14977 | `a = 3 * b, { c } ;` | Optional | `a - b`, `? prose ?`, repeated definitions |
| `:wirth` | Go, Oberon | `a = b { "0" … "9" } .` | Optional | Go's escapes, Oberon's `(* *)` comments, and the `.` may be left out |
| `:w3c` | XML | `a ::= b+ [^a-z#x20]` | A set | `a - b`, production numbers, `[WFC: …]` |
| `:python` | Python's reference | `a ::= b* "0"..."9"` | Optional | `a: b`, `<prose>` |
| `:lark` | Lark | `list{x}: x ("," x)~0..3` | Optional | Parameters, `%extend`, `"x"i`, `"a".."z"`. No regular expressions or `%ignore` |

**Quoted quotes.** In Wirth's style and both BNF styles, exactly three or four like quotes where a terminal starts, single or double, are that one mark, as in Oberon's `"""`. Any other like quote directly after a closing one is a syntax error, as in `"say ""hi"""`. Backquotes are just read in pairs.

**Nested comments.** In ISO's style and Wirth's, `(* *)` comments nest. Inside one, a `(*` or `*)` with like quotes directly on both sides, single or double, neither opens nor closes a comment, as in `(* starts with "(*" *)`. Other quotes there mean nothing.

**Production numbers.** In the W3C's style, a number goes at the start of its rule's line. If the first rule has one, then a bracket of digits with at most one final letter, such as `[4a]`, is a syntax error where it would be read as a set and the next rule's name follows with no number between. Move the number, or put the set in parentheses, as in `([01])`.

### What can't be expressed
What a style lacks is put in another way that accepts the same strings, often with a helper rule such as `a_1`. Each thing that can't be is a gap, and fails as `Inexpressible`. Besides those in the known limits, these are the gaps:
- An exception is one, unless both its sides are written as sets of single characters. A rule that's only added to is no set. `:iso` and `:w3c` can print any exception.
- So are arguments that grow without end, arguments to an undefined rule, and a grammar whose rules all have parameters. `:lark` can print those.
- So is a character or prose that the style has no way to write, such as a line feed in `:iso`, or prose in `:abnf` that has `>` or anything outside U+0020 to U+007E. An exception between sets is refused only for a character that's left in its result, but each rule that it names has to be printed too.
- So are additions to a rule that isn't defined. `:abnf` and `:lark` can print those. In ABNF, a core rule counts as defined.

### Sizes
A name of a rule or a parameter may have at most 256 code points, without angle brackets and with one space between words. A longer one is a `SyntaxError` at its start, and new names are cut to fit. Reading fails with `NestedTooDeeply` at 200 levels of brackets.

Lowering and printing fail with `TooLarge` if they'd add more than about a million symbols, which their last argument, `max_growth`, changes. Rewrites that stay in proportion to the text aren't counted, and those can add a few hundred symbols for each huge count.

A grammar that can't be expressed gets the same gaps whatever `max_growth` is, so `TooLarge` means that a higher limit would succeed. There's one allowance: if the limit is reached while rules with parameters are being copied, or exceptions worked out, the rest isn't looked at. You then get the gaps found so far, or `TooLarge` if there are none, and a higher limit may show more.

### What a name means in a join
1. If its own document defines it, or takes it as an ABNF core rule, it means that rule.
2. Otherwise it means the rule of that name that another document defines. Names are compared as the using document's style compares them: ABNF ignores case, and ISO spaces. If several rules match, that's a clash, even if their bodies are equal.
3. A core rule that several documents take, without defining it or adding to it, counts as one rule. It appears once, as the first of them has it.
4. A name that matches nothing stays undefined. Such names are one only if they're spelled exactly alike.
5. Additions to a rule that their document doesn't define go to the rule that the name means, after its own alternatives, in the documents' order. All its users see them. If nobody defines it, it's still only added to.
6. A link says that a name means a certain rule of another document, in place of point 2. Each end is compared as its own document's style compares names. You may link an undefined name, or a rule whose whole body is prose. That rule keeps its place, and accepts what its target does. Prose is never replaced without a link.

Rules and uses follow the documents' order. Each use has its document's `label` and its position in that document's text. A use in a grammar that was never joined has no label.

Where two rules are spelled exactly alike, the later is renamed to its document's label, a hyphen, and its old name with hyphens for spaces. In the label, each run of characters other than ASCII letters and digits becomes one hyphen, or is dropped at either end, so `RFC 3986 (URI)` gives `RFC-3986-URI-port`. Renamings and uses still give the label as you wrote it. The name gets a number just if nothing is left of the label, as in `port-2`, or if it's taken or has to be cut, as in `uri-port-2`.

A joined grammar may be a document of a later join. There it compares names exactly and defines its core rules itself, and its uses keep their labels. A detected grammar compares names as the first of its styles does. `==` looks only at rules and uses, so two equal grammars may still join differently.

Each problem of `Unjoinable` has a label, a name and a `fault`:

| Fault | The name |
|-|-|
| `:clash(uses, rules)` | Matches several rules |
| `:misfit(use, rule)` | Has a use or an addition that doesn't fit its rule's parameters. An addition has to repeat their names |
| `:not_linkable` | Has a link, but is neither undefined nor a rule of prose |
| `:missing_target(target)` | Is linked to something that the named document doesn't define |
| `:target_in_same_document(target)` | Is linked within its own document |
| `:target_has_parameters(target)` | Is a rule of prose, and is linked to a rule with parameters |
| `:repeated_link` | Has more than one link |
| `:circular_link` | Has a link that leads back to it |

## Working on the package
grammars.stet has all that callers import, and the code is in core/. A text goes through lexer.stet, parser.stet and assembly.stet. Lowering and printing run the passes of rewriter.stet, and a join starts in joining.stet.

There are three places for tests:
- The .tests files in core/ test the code beside them, or are shared helpers. The oracle, the models and the tests' own tables of the styles are kept apart from the code that they check, on purpose.
- tests/ has tests that use only the public calls, as a user would. `stet test` runs these and those in core/.
- test/ has programs that run very large inputs through an optimized build. Only `stet test --scripts` runs them.

.ci/run has the commands that a change has to pass.
