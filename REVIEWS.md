# Reviews

## 2027-01-08, at 1a5257a
Tried, through a caller that isn't committed:
- About 40 texts and joins by hand: the same document twice, a join inside a join, taken names, odd labels, core rules, links, and comments or page text that look like grammar.
- 250 random joins of ABNF, ISO, W3C and Lark documents, with clashing names and counts of up to about 1,000. Each was lowered, printed in all eight styles and read back, and a separate oracle compared all strings of up to four characters. Nothing differed, and each renaming led to the right rule.
- 20,000 damaged texts. None panicked, and all that printed read back.
- Chains, additions and templates of 30,000 rules, 199 levels of brackets, and 200,000 repeats of each of 12 fragments. None took more than seconds.

I found three bugs. Each needs a join, and none changes which strings a rule accepts. A `⏎` stands for a line feed.

### Bugs
1. **An exception is refused if a side has one of ABNF's quoted letters.**
   - Input: join `a`, the W3C's `s ::= [a-z] - e`, with `b`, ABNF's `e = "e"`. Lower the result, or print it in any style but ISO's or the W3C's.
   - Right answer: `s` is the set `[a-df-z]`. README.md refuses an exception "unless both its sides are sets of single characters", and `"e"` is just `E` or `e`. The library itself prints it as `e ::= [Ee]`, and gives that answer for `e = %x45 / %x65`.
   - What it did: `Inexpressible`, "`s` has an exception".
   - A real case: `s ::= [a-z] - HEXDIG` lowers if the ABNF document takes the core rule, but is refused if it has RFC 5234's own line, `HEXDIG = DIGIT / "A" / "B" / "C" / "D" / "E" / "F"`.
2. **An addition that repeats its rule's parameter names is refused in a second join.**
   - Input, all in Lark's style: `a` is `%extend f{x}: x y`, `b` is `x: "1"`, and `c` is `f{x}: x⏎s: f{"2"}`. Join `a` and `b`, with a link from a's `y` to b's `x`. Then join the result, labelled `ab`, with `c`.
   - Right answer: it joins, as it does when all three are joined at once with that link. Both texts write `f{x}`, which is all that README.md asks of an addition.
   - What it did: `Unjoinable`, "ab's `f` at a 1:9 doesn't fit the parameters of c's `f`". The first join had made it `f{x_2}`, and listed no renaming.
3. **`TooLarge` can name a rule that the grammar doesn't have.**
   - Input: join the W3C's `s ::= x - "b"` with Lark's `x: f{"a"}⏎f{p}: p | "c"`, and lower it with a `max_growth` of 8.
   - Right answer: `f`. NOTES.md says that it names the first rule for which the limit left no room, and the rules are `s`, `x` and `f`.
   - What it did: it named `f_1`, which the caller never sees, since the call failed.

### For the owner to decide
These look deliberate, but could hurt a user. I saw each of them. The first four give no error.
- **A core rule wins over another document's rule, and no link can change that.** Join ABNF's `char = %x20-10FFFF`, a name that JSON's RFC defines too, with ABNF's `key = 1*char`. `key` then takes only `%x01-7F`, the core rule CHAR. Nothing is undefined, the only sign is a renaming to `LABEL-char`, and a link from that `char` is `:not_linkable`.
- **An unusual W3C production number becomes a set in the rule above.** `[1] a ::= b⏎[1.1] b ::= "x"` is detected as the W3C's, with `a ::= b [.1]`, though the number starts its line. So is `[A4]`. In `a ::= b⏎[2]⏎b ::= "x"`, `a` ends in `"2"`.
- **BNF takes comments and curly quotes for terminals.** `<a> ::= <b> ; a comment` is detected as `<b> ";" "a" "comment"`, and `<a> ::= “x”` as three terminals. `0 | 1 | .. | 9` has the terminal `..`, though `...` is an error.
- **A core rule doesn't see a change to another.** In ABNF's `x = HEXDIG⏎DIGIT =/ "_"`, `x` doesn't accept `_`, though RFC 5234 defines HEXDIG by DIGIT. Neither README.md nor NOTES.md says so.
- **Small inputs can take much memory, and `max_growth` doesn't stop them.** A 74 KB rule of 19-digit counts with the longest name took 590 MB to lower. In 100 KB of documents, 2,000 that define `t` and 2,000 that use it took 430 MB to report the clashes.

## Second review, at 5dd2ab8
The first review was mostly of joins, so this one is mostly of reading. I didn't try its findings again, and the code hasn't changed since. Tried, from a project that adds the library and isn't committed:
- About 110 texts and joins by hand: the habits of published grammars, comments that mention the notation, and what pasting leaves behind.
- 1,500 grammars with odd characters in their names, terminals and prose, printed in all eight styles. All 8,427 prints read back the same, and the rest were refused as `Inexpressible`.
- 28 large inputs of other shapes, such as 20,000 exceptions, parameters or names that print alike. No call took more than about three seconds.
- Five kinds of nesting, up to 198 deep, built natively and as JavaScript. None ran out of stack.

I found five bugs. The first four give a wrong grammar with no error. ISO 14977 and the Oberon report are cited from memory, since I had no copies.

### Bugs
1. **An ISO comment that quotes `(*` can swallow rules.**
   - Input: detect `(* starts with "(*" *)⏎open = "(", "*" ;⏎(* ends with "*)" *)⏎close = "*", ")" ;`.
   - Right answer: the rules `open` and `close`. In ISO 14977 a quoted terminal inside a comment neither opens nor closes one, and README.md says that each style is read as its definition says, and that a comment above a rule changes nothing.
   - What it did: it gave ISO's style with only `close`, and nothing undefined. Either comment alone, with its rule, is a `SyntaxError`.
2. **Oberon's `"""` turns part of a rule into a terminal.**
   - Input: detect the Oberon-07 report's `string = """ {character} """ | digit {hexDigit} "X".`
   - Right answer: a quotation mark, any number of `character` and another quotation mark, or at least an error. README.md names Oberon as a source of Wirth's style.
   - What it did: it gave Wirth's style, and the first alternative is the literal text ` {character} `, with no quotation marks. The use of `character` isn't listed. BNF's `<s> ::= """ <chars> """` goes the same way, and Wirth's doubled quotes in `"say ""hi"""` give `say hi`.
3. **A comment after a W3C rule's name turns its production number into a terminal.**
   - Input: detect `a ::= b⏎[2] b /* note */⏎    ::= "x"`.
   - Right answer: `a ::= b`, as it is without the comment. The number is at the start of its rule's line, and README.md says that a comment after a line of a rule never changes what's read.
   - What it did: `a ::= b "2"`. With `[1] ` before the first rule, it's a `SyntaxError` at 2:1 that says to put the number at the start of the rule's line, where it already is. Both also happen if `::=` follows the comment on the same line.
4. **In both BNF styles, an invisible character becomes a terminal.**
   - Input: detect `<a> ::= <b>⏎<b> ::= x`, with a zero-width space (U+200B) at the end of the first line, as text from a web page may have.
   - Right answer: `a` accepts `x`, or else an error. The other six styles refuse that character, and BNF refuses U+200E.
   - What it did: `a` accepts only `x` followed by U+200B, and prints in ABNF as `a = b %x200B`. A soft hyphen, and a U+FEFF after the text's start, also become terminals.
5. **An argument that's never used is refused if it's long.**
   - Input: print Lark's `s: first{"a", "<div class=x>\n"}⏎first{x, y}: x` in ISO's style.
   - Right answer: it prints, since `s` accepts just `a`. NOTES.md says that a character in an argument is judged where the argument is used, and with `"<div>\n"` it does print.
   - What it did: `Inexpressible`, "`s` has the character U+000A".

### For the owner to decide
These look deliberate, but could hurt a user. I saw each of them, and none gives an error.
- **One comment or escape of another kind still settles an ambiguous text.** `a = b c .⏎b = "x" .⏎c = "y" .` is ambiguous, but with Oberon's `(* note *)` above it, it's ISO's alone, and `a` uses one undefined rule, `b c`. `a: "\n" | "\d"` is Python's alone, so the line feed becomes a backslash and an n. The owner has had two faults like these mended before.
- **Lark's `%import` is ignored in a join.** Join `%import b.X -> Y⏎s: Y` with `b`, which is `X: "1"⏎Y: "2"`. Then `s` accepts `2`, though its text asks for b's `X`.
- **A range without its brackets is an exception.** The W3C's `letter ::= 'a'-'z'` and ISO's `letter = "a" - "z" ;` accept only `a`, and `c ::= #x20-#x7E` only a space.
- **BNF misreads some bare signs.** `<e> ::= <e> || <t>` gains an empty alternative, and so does a rule with a bar before its first alternative. `<string> ::= '<character> {<character>}'` is one literal text. `< b >` and `<+op>` are terminals, so they aren't listed as undefined.
- **A comment can turn an empty rule into prose.** In Wirth's `a =⏎b = "x"`, `a` is the empty text. With `/* note */` on a line above `b`, it's the prose "note". NOTES.md allows that, but README.md says that a comment above a rule changes nothing.
- **A remark in brackets joins the rule above, even if it isn't indented.** ABNF's `a = b⏎(see below)` is `b see below`. In BNF with brackets the words become terminals, so not even an undefined name shows it.
