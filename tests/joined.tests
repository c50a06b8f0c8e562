// Joins, starting with README.md's, through the calls that a user has.

import grammars { Document, Gap, Inexpressible, LabeledName, Link, Style, Unjoinable }

fn documents() -> List<Document> {
  http = grammars.parse("Host = uri-host [\":\" port]\nport = <port, see [URI]>", :abnf)
  uri = grammars.parse("reg-name ::= [a-z]+\nport ::= [0-9]*", :w3c)
  [Document { label: "http", grammar: http }, Document { label: "uri", grammar: uri }]
}

fn to_uri(from: Str, to: Str) -> Link {
  Link {
    from: LabeledName { label: "http", name: from },
    to: LabeledName { label: "uri", name: to },
  }
}

test "a join with a link can be listed and printed like any other grammar" {
  joined = grammars.join(documents(), [to_uri("port", "port")])
  expect joined.renamed
    == [grammars.Renaming { label: "uri", old_name: "port", new_name: "uri-port" }]
  expect joined.grammar.undefined_rules().flat_map(rule => rule.uses) == [
    grammars.Use {
      name: "uri-host",
      in_rule: "Host",
      position: grammars.Position { line: 1, column: 8 },
      label: "http",
    },
  ]

  expect grammars.print(joined.grammar, :w3c).text == """
    Host ::= uri-host (":" port)?
    port ::= uri-port
    reg-name ::= [a-z]+
    uri-port ::= [0-9]*

    """
}

test "a failed join says what's wrong" {
  _ = grammars.join(documents(), [to_uri("uri-host", "host")]) catch Unjoinable(error) {
    expect "{error}"
      == "these can't be joined: http's `uri-host` is linked to uri's `host`, which isn't defined"
    return
  }

  panic("the link was accepted")
}

test "a detected grammar compares names as the first of its styles does" {
  reading = grammars.detect("s = PORT")
  expect reading.styles == [grammars.Style.abnf, grammars.Style.wirth]
  joined = grammars.join([Document { label: "detected", grammar: reading.grammar }, documents()[1]])
  expect joined.grammar.undefined_rules().is_empty()
}

fn document(label: Str, style: Style, text: Str) -> Document {
  Document { label, grammar: grammars.parse(text, style) }
}

test "an exception can lead to a rule with parameters, except in Lark's style" {
  grammar = grammars.join([
    document("a", :w3c, "s ::= [a-c] - x"),
    document("b", :lark, "x: f\{\"a\"}\nf\{p}: p | \"c\""),
  ]).grammar

  expect grammars.lower(grammar).filter(production => production.name == "s")
    == [grammars.Production { name: "s", symbols: [:text("b")] }]
  expect grammars.print(grammar, :abnf).text.lines()[0] == `s = %s"b"`
  expect grammars.print(grammar, :lark) fails Inexpressible {
    gaps: [Gap { rule: "s", construct: :exception }],
  }
}

test "grammars that are equal may still join differently" {
  (abnf, wirth) = (document("a", :abnf, "s = n"), document("a", :wirth, "s = n"))
  other = document("b", :w3c, `N ::= "1"`)
  expect abnf.grammar == wirth.grammar
  expect grammars.join([abnf, other]).grammar.undefined_rules().is_empty()

  uses = grammars.join([wirth, other]).grammar.undefined_rules().flat_map(rule => rule.uses)
  expect uses.map(use => "{use.name} at {use.position} in {use.label else ""}") == ["n at 1:5 in a"]
}
