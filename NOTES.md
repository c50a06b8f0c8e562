# Notes

## Rules that must always hold
1. Lowering my grammar, or printing it in any style, never changes which strings a rule accepts, and what's printed reads back with the same meaning. That's also so if the grammar was joined.
2. If a style can't express something in my grammar, I'm told what and where. Nothing is dropped silently, and a size limit doesn't hide it, apart from the one allowance in README.md.
3. If two styles read my text differently, I'm given both names, and neither is picked for me. A comment never hides a style that has comments of its kind.
4. Every rule that I use and don't define, or that none of my joined documents defines, is listed with every place where it's used.
5. No text crashes my program. Text that isn't valid gets an error with its line and column.
6. Joining never changes which strings a rule accepts, except through an undefined name, a link or an addition that the rule leads to. The documents' order never changes them.
7. Each renaming gives the name that the rule really has in the joined grammar.

## Other rules
Reading:
- A style fits when the whole text is valid in it. No reading is dropped for being unlikely, so `a ::= [b]` is ambiguous even if `b` is a rule. Two styles agree only if they give equal rules, once nested sequences and choices are flattened. Accepting the same strings isn't enough.
- A parameter stands for an expression, as in Lark's `list{item, ","}`. ECMAScript's on/off flags, as in `Expression[+In]`, aren't read.
- A grammar accepts strings of Unicode code points, and nothing is skipped between terminals. ABNF's numbers are code points, and the W3C's `[^a]` is every other code point.
- A line ends at a line feed, a carriage return, or the pair of them. Outside terminals, each of Unicode's spaces means the same as a plain one. One U+FEFF that starts the text is skipped.
- A text with no rules is an error. So is a second definition of a rule, except in ISO's style.
- Additions are merged into their rule, wherever they are. A rule that's only added to is listed as undefined, and each addition is one of its uses.
- ABNF's names ignore case, and ISO's ignore spaces. A name gets the spelling of its first definition or addition, or else of its first use.
- The limit on a name's length is on each spelling that's read, and not on what's skipped, such as Lark's aliases and imports. ISO's names run on over spaces, so there a row of names counts as one, and a use can be refused for spaces that its definition lacks.
- The ABNF core rules that a text uses and doesn't define are added to the end of its grammar.
- In the BNF, ABNF, Python and Lark styles, a line that continues a rule has to be indented, unless it starts with a bar or other punctuation of the notation. A line that continues prose, or a name in angle brackets, always has to be.
- In both BNF styles, a quote always starts a quoted terminal, `ε` is the empty text, and a bare `...` is an error. If any terminal is quoted, all those made of signs have to be.
- In both BNF styles, a format character (Unicode's category Cf) outside quoted terminals is an error that gives its code point, even within a name.
- In BNF with brackets, `*`, `+` and `?` repeat only what they touch, and braces just before one only group. One that follows a bare sign is part of it, so `-?` is one terminal.
- A backslash is an escape only between the double quotes of Wirth's and Lark's styles. Both have `\n`, `\r`, `\t`, `\f`, `\"`, `\\`, `\x`, `\u` and `\U`. Wirth's also has `\a`, `\b`, `\v`, and exactly three octal digits up to `\377`, which give a code point. Any other is an error, so that style doesn't fit the text.
- A text that ignores case has to be ASCII.
- An empty alternative is an error in the ABNF, W3C and Python styles, though Python's allows a bar before the first.
- In Wirth's and the W3C's styles, a rule whose whole body is a `/* */` comment is prose. Any other comment is skipped, so in Wirth's an alternative that's only a comment is the empty text. A `(* *)` comment is never prose, and inside one, `(*)` closes a comment and opens none.
- A W3C production number is skipped only if it starts a line, is made of letters and digits with a digit first, and has just spaces between it and the rule's name on that line. One that's anywhere else is refused as README.md says, even with comments or constraints after it.
- A W3C constraint needs a space after its colon, so `[WFC:x]` is a set. A set can't have `::=` in it, since that's the sign of a missing bracket.
- A minus binds more tightly than a sequence. ISO's `{ x }-` is one or more of x, even if x can be empty.
- Lark's `%import`, `%declare` and `-> alias` are skipped, so imported names are undefined. A comment runs from `#` or `//` to the end of its line. An addition has to repeat its rule's parameter names.
- Lark's `?`, `!`, `!?` or `?!` before a rule's name on its line is skipped, and so is a priority after the name and any parameters, as in `a.-1:`. But a `?` in the middle of a line, just after an item, makes that item optional.

Lowering and printing:
- Rules keep their order, and each is followed by its helpers. Comments and layout aren't kept.
- A rule with parameters is replaced by a numbered copy for each list of arguments, so one that's never used disappears. Printing in Lark's style keeps it as it is.
- Lowering leaves prose and undefined names as symbols.
- A set of characters gives at most one gap, for the first character that would have to be written and can't be.
- A gap names every rule that has the construct. But a character in a short argument is judged where the argument is used, so its gap may name the rule with parameters, and not the one that passed it. For `a: f{"\t"}` in BNF it names `f`, and likewise in `rewritten`.
- A side of an exception counts as a set only by how it's written: sets, single characters, choices and exceptions of those, and defined rules that are such sets and don't lead back to themselves.
- ISO's style prints an exception as it's written, unless it's between sets and is written with a character that the style lacks. Then it's worked out and listed as rewritten, and README.md's allowance applies to it.
- Besides what's added, `max_growth` counts each use of a set of more than 12 ranges in working out an exception, and the parameters that a very deep rule passes to its helpers, if it has more than 12. A copy of a rule with parameters counts as if its arguments and counts were written out, even in a style that has counts. So copying adds no more than about four times `max_growth` in symbols.
- `TooLarge` names the first rule for which the limit left no room, apart from a known limit in README.md.
- Whatever is repeated zero times is dropped first, so nothing in it is refused.
- A respelled name is cut to 256 characters. A name that has no room for a number, such as a helper's or a renamed rule's, is cut to 236 first, so in a join a very long label may leave nothing of the old name.
- Printed ABNF has only printable ASCII and line feeds. Lark's style is printed with lower-case names. In ABNF, an undefined name that matches a core rule is renamed.

Joining:
- Other documents can use a core rule that an ABNF document takes, and a link can go to it but not from it.
- A core rule that several documents take answers to each of their spellings, so that their order doesn't matter. A clash names it once, and there and in a renaming it has the label of the first document that takes it.
- A rule that nobody defines has the place and the parameters of its first addition. Its other additions and its uses have to fit those.
- A linked prose rule is still a rule of its own. It can be part of a clash, and additions to it don't reach its target. The link isn't a use, and its target can't have parameters.
- A name whose link is at fault, or that has a clash, means nothing, so its uses give no further problems. Two links from one name are refused even if they agree.
- A new name is taken if a document has it, as a rule, a parameter or an undefined name, or if an earlier renaming gave it, even in another case or with other spaces. So `t` and `T` from `b` become `b-t` and `b-T-2`.
- A label that starts with a digit gives a name that does, as in `3986-port`.
- A parameter gets a number, as in `x_2`, if its rule comes to use a rule of that name. That isn't listed, since it's no rule.
- A joined grammar's uses have the joined grammar's names. A problem has the names that its documents have.
