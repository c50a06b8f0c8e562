/* Some productions, laid out as in XML 1.0. */
[2]   Char       ::=  #x9 | #xA | #xD | [#x20-#xD7FF] | [#xE000-#xFFFD] | [#x10000-#x10FFFF] /* any Unicode character */
[3]   S          ::=  (#x20 | #x9 | #xD | #xA)+
[10]  AttValue   ::=  '"' ([^<&"] | Reference)* '"'
                      |  "'" ([^<&'] | Reference)* "'"
[13]  PubidChar  ::=  #x20 | #xD | #xA | [a-zA-Z0-9] | [-'()+,./:=?;!*#@$_%]
[14]  CharData   ::=  [^<&]* - ([^<&]* ']]>' [^<&]*)
[15]  Comment    ::=  '<!--' ((Char - '-') | ('-' (Char - '-')))* '-->'
[25]  Eq         ::=  S? '=' S?
[41]  Attribute  ::=  Name Eq AttValue    [VC: Attribute Value Type]
                                          [WFC: No < in Attribute Values]
[66]  CharRef    ::=  '&#' [0-9]+ ';'
                      | '&#x' [0-9a-fA-F]+ ';'    [WFC: Legal Character]
[67]  Reference  ::=  EntityRef | CharRef
[68]  EntityRef  ::=  '&' Name ';'
