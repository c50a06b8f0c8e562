# Reviews

## 2027-01-08, at 1a5257a
Tried, through a caller that isn't committed:
- About 40 texts and joins by hand: the same document twice, a join inside a join, taken names, odd labels, core rules, links, and comments or page text that look like grammar.
- 250 random joins of ABNF, ISO, W3C and Lark documents, with clashing names and counts of up to about 1,000. Each was lowered, printed in all eight styles and read back, and a separate oracle compared all strings of up to four characters. Nothing differed, and each renaming led to the right rule.
- 20,000 damaged texts. None panicked, and all that printed read back.
- Chains, additions and templates of 30,000 rules, 199 levels of brackets, and 200,000 repeats of each of 12 fragments. None took more than seconds.

I found three bugs. Each needs a join, and none changes which strings a rule accepts. A `⏎` stands for a line feed.

### Bugs
1. **An exception is refused if a side has one of ABNF's quoted letters.**
   - Input: join `a`, the W3C's `s ::= [a-z] - e`, with `b`, ABNF's `e = "e"`. Lower the result, or print it in any style but ISO's or the W3C's.
   - Right answer: `s` is the set `[a-df-z]`. README.md refuses an exception "unless both its sides are sets of single characters", and `"e"` is just `E` or `e`. The library itself prints it as `e ::= [Ee]`, and gives that answer for `e = %x45 / %x65`.
   - What it did: `Inexpressible`, "`s` has an exception".
   - A real case: `s ::= [a-z] - HEXDIG` lowers if the ABNF document takes the core rule, but is refused if it has RFC 5234's own line, `HEXDIG = DIGIT / "A" / "B" / "C" / "D" / "E" / "F"`.
2. **An addition that repeats its rule's parameter names is refused in a second join.**
   - Input, all in Lark's style: `a` is `%extend f{x}: x y`, `b` is `x: "1"`, and `c` is `f{x}: x⏎s: f{"2"}`. Join `a` and `b`, with a link from a's `y` to b's `x`. Then join the result, labelled `ab`, with `c`.
   - Right answer: it joins, as it does when all three are joined at once with that link. Both texts write `f{x}`, which is all that README.md asks of an addition.
   - What it did: `Unjoinable`, "ab's `f` at a 1:9 doesn't fit the parameters of c's `f`". The first join had made it `f{x_2}`, and listed no renaming.
3. **`TooLarge` can name a rule that the grammar doesn't have.**
   - Input: join the W3C's `s ::= x - "b"` with Lark's `x: f{"a"}⏎f{p}: p | "c"`, and lower it with a `max_growth` of 8.
   - Right answer: `f`. NOTES.md says that it names the first rule for which the limit left no room, and the rules are `s`, `x` and `f`.
   - What it did: it named `f_1`, which the caller never sees, since the call failed.

### For the owner to decide
These look deliberate, but could hurt a user. I saw each of them. The first four give no error.
- **A core rule wins over another document's rule, and no link can change that.** Join ABNF's `char = %x20-10FFFF`, a name that JSON's RFC defines too, with ABNF's `key = 1*char`. `key` then takes only `%x01-7F`, the core rule CHAR. Nothing is undefined, the only sign is a renaming to `LABEL-char`, and a link from that `char` is `:not_linkable`.
- **An unusual W3C production number becomes a set in the rule above.** `[1] a ::= b⏎[1.1] b ::= "x"` is detected as the W3C's, with `a ::= b [.1]`, though the number starts its line. So is `[A4]`. In `a ::= b⏎[2]⏎b ::= "x"`, `a` ends in `"2"`.
- **BNF takes comments and curly quotes for terminals.** `<a> ::= <b> ; a comment` is detected as `<b> ";" "a" "comment"`, and `<a> ::= “x”` as three terminals. `0 | 1 | .. | 9` has the terminal `..`, though `...` is an error.
- **A core rule doesn't see a change to another.** In ABNF's `x = HEXDIG⏎DIGIT =/ "_"`, `x` doesn't accept `_`, though RFC 5234 defines HEXDIG by DIGIT. Neither README.md nor NOTES.md says so.
- **Small inputs can take much memory, and `max_growth` doesn't stop them.** A 74 KB rule of 19-digit counts with the longest name took 590 MB to lower. In 100 KB of documents, 2,000 that define `t` and 2,000 that use it took 430 MB to report the clashes.
