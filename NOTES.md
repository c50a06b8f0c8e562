# Notes

## Open questions
- **Which styles?** SPEC.md names none. We take BNF, BNF with brackets, ABNF, ISO 14977, Wirth's, the W3C's, the Python reference's and Lark's.
- **What is a parameter?** We take it to stand for an expression, as in Lark's `list{item, ","}`. ECMAScript's on/off flags, as in `Expression[+In]`, aren't read.
- **When does a style fit?** We say that it fits when the whole text is valid in it. No reading is dropped for being unlikely, so `a ::= [b]` is ambiguous even if `b` is a rule.

## Rules that must always hold
1. Lowering my grammar never changes which strings a rule accepts.
2. Printing my grammar in another style never changes which strings a rule accepts.
3. If a style can't express something in my grammar, I'm told what and where. Nothing is dropped silently.
4. If two styles read my text differently, I'm given both names, and neither is picked for me.
5. Every rule that I use and don't define is listed, with every place where I use it.
6. No text crashes my program. Bad text gets an error with its line and column.
