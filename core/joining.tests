import ./gaps { Gap, Inexpressible }
import ./lowering { as_rules, lower }
import ./oracle { Window, accepted }
import ./outline { outline_rules }
import ./parser { parse }
import ./printing { print }

fn document(label: Str, style: Style, text: Str) -> Document {
  Document { label, grammar: parse(text, style) }
}

// The strings of up to three of these characters that a rule accepts.
fn strings(joined: Joined, name: Str, alphabet: Str) -> Text {
  window = Window { alphabet: alphabet.char_list(), max_length: 3 }
  accepted(joined.grammar.rules, name, window).keys().sorted().join(" ")
}

fn rules(joined: Joined) -> Text { outline_rules(joined.grammar.rules) }

fn renamings(joined: Joined) -> List<Text> {
  joined.renamed.map(each => "{each.label} {each.old_name} {each.new_name}")
}

fn undefined(joined: Joined) -> List<Text> {
  joined.grammar.undefined_rules().map(rule => {
    places = rule.uses.map(use => "{use.label else "none"} {use.position} in {use.in_rule}")
    "{rule.name}: {places.join(", ")}"
  })
}

fn problems(documents: [Document], links: [Link] = []) -> List<Text> {
  _ = join(documents, links) catch Unjoinable(error) {
    return error.problems.map(problem => "{problem}")
  }

  []
}

test "there has to be a document, and each needs a label of its own" {
  expect join([]) fails NoDocuments {}

  // That's found before the clash.
  (a, b) = (document("a", :w3c, "n ::= '1'"), document("b", :w3c, "s ::= n"))
  expect join([a, b, a]) fails RepeatedLabel { label: "a" }
}

fn two_with_t() -> List<Document> {
  [document("a", :w3c, "s ::= t u\nt ::= \"1\""), document("b", :iso, "u = t, t ;\nt = \"2\" ;")]
}

test "a name means its own document's rule, and the later of two is renamed" {
  joined = join(two_with_t())
  expect strings(joined, "s", "12") == "122" and renamings(joined) == ["b t b-t"]
  expect rules(joined) == "s = (t u); t = '1'; u = (b-t b-t); b-t = '2'"

  reversed = join(two_with_t().reversed())
  expect strings(reversed, "s", "12") == "122" and renamings(reversed) == ["a t a-t"]
}

// Joins documents that each define just this name.
fn join_all_with(name: Str, labels: [Str]) -> Joined {
  join(labels.map(label => document(label, :w3c, "{name} ::= '1'")))
}

fn rule_names(joined: Joined) -> List<Text> { joined.grammar.rules.map(rule => rule.name) }

test "a renamed rule is named after its document, wherever that comes" {
  documents =
    [("a", 1), ("b", 2), ("c", 3)].map(((label, n)) => { document(label, :w3c, "t ::= \"{n}\"") })

  expect rules(join(documents)) == "t = '1'; b-t = '2'; c-t = '3'"
  expect rules(join(documents.reversed())) == "t = '3'; b-t = '2'; a-t = '1'"
}

fn second_port(label: Str) -> Text {
  joined = join([document("a", :w3c, `port ::= "1"`), document(label, :w3c, `port ::= "2" z`)])
  name = joined.grammar.rules[1].name
  expect joined.renamed == [Renaming { label, old_name: "port", new_name: name }]
  expect joined.grammar.uses.map(use => use.label else "none") == ["{label}"]
  name
}

test second_port {
  "RFC 3986 (URI)" => "RFC-3986-URI-port"
  "rfc_3986.txt"   => "rfc-3986-txt-port"
  "**"             => "port-2"
  ""               => "port-2"
  "--x - \n-y--"   => "x-y-port"
  "Größe ٣"        => "Gr-e-port"
  "文法"           => "port-2"
  "3986"           => "3986-port"
  "/09:@AZ[`az\{"  => "09-AZ-az-port"
}

test "only the spaces of the old name change" {
  algol = document("algol", :bnf, `<digit string> ::= "1"`)
  pascal = document("pascal", :iso, `digit string = "2" ;`)
  expect rule_names(join([algol, pascal])) == ["digit string", "pascal-digit-string"]
  expect rule_names(join_all_with("_é--x_", ["a", "b"])) == ["_é--x_", "b-_é--x_"]
}

test "a joined grammar's rule is named after its label in the later join" {
  ab = join([document("a", :w3c, `t ::= "1"`), document("b", :w3c, `u ::= "2"`)]).grammar
  joined = join([document("c", :w3c, `u ::= "3"`), Document { label: "ab", grammar: ab }])
  expect rule_names(joined) == ["u", "t", "ab-u"] and renamings(joined) == ["ab u ab-u"]
}

test "a use in a renamed rule has the rule's new name" {
  joined = join([document("a", :w3c, `t ::= "1"`), document("b", :w3c, `t ::= "2" z`)])
  expect undefined(joined) == ["z: b 1:11 in b-t"]
}

test "no document has a new name, as a rule or undefined, in any case or spacing" {
  joined = join([
    document("a", :bnf, "<a b> ::= 1"),
    document("b", :bnf, "<a b> ::= <b-a-b> <b-a-b-2>"),
    document("c", :abnf, "B-A-B-3 = b-a-b-4"),
    document("d", :bnf, "<a b> ::= <d - a-b>"),
  ])
  expect renamings(joined) == ["b a b b-a-b-5", "d a b d-a-b-2"]
}

test "nor does any have a name that's only numbered" {
  joined = join([
    document("a", :bnf, "<a b> ::= 1"),
    document("*", :bnf, "<a b> ::= <a-b-2>"),
    document("c", :abnf, "A-B-3 = a-b-4"),
    document("**", :bnf, "<a b> ::= <a - b-6>"),
  ])
  expect renamings(joined) == ["* a b a-b-5", "** a b a-b-7"]
}

test "a later document's rule keeps a name that a renamed rule would have had" {
  joined = join(two_with_t() + [document("c", :w3c, "b-t ::= '3'")])
  expect rules(joined) == "s = (t u); t = '1'; u = (b-t-2 b-t-2); b-t-2 = '2'; b-t = '3'"
}

test "two rules never get the same new name, in any case" {
  expect rule_names(join_all_with("t", ["a", "x y", "x_y", "X.Y"]))
    == ["t", "x-y-t", "x-y-t-2", "X-Y-t-3"]

  joined = join([
    document("a", :w3c, "y-t ::= '1' t ::= '2' T ::= '3'"),
    document("x", :w3c, "y-t ::= '4'"),
    document("x-y", :w3c, "t ::= '5' T ::= '6'"),
  ])
  expect renamings(joined) == ["x y-t x-y-t", "x-y t x-y-t-2", "x-y T x-y-T-3"]
}

test "a new name keeps within the limit" {
  letter = each("a", "é")
  cut = "b-{letter.repeat(234)}"
  expect rule_names(join_all_with(letter.repeat(254), ["a", "b", "b!"]))[1..]
    == ["b-{letter.repeat(254)}", "{cut}-2"]
  expect rule_names(join_all_with(letter.repeat(each(255, 256)), ["a", "b"]))[1] == "{cut}-2"
  expect rule_names(join_all_with(letter.repeat(256), ["a", "*"]))[1] == "{letter.repeat(236)}-2"
}

test "so does one from a long label" {
  long = "b".repeat(1000)
  expect rule_names(join_all_with("t", ["a", long, "{long}c", "c{"*".repeat(1000)}"]))
    == ["t", "{"b".repeat(236)}-2", "{"b".repeat(236)}-3", "c-t"]
}

test "a new name that starts with a digit is respelled in printing" {
  joined = join([document("a", :abnf, `t = "1"`), document("2", :abnf, "s = t\nt = \"2\"")])
  expect print(joined.grammar.rules, :abnf, 0).renamed == Map.of_pairs([("2-t", "rule-2-t")])

  style = each(Style.all)
  again = parse(print(joined.grammar.rules, style, 0).text, style)
  expect accepted(again.rules, "s", Window { alphabet: ['1', '2'], max_length: 3 }).keys() == ["2"]
}

fn two_with_n(style: Style, text: Str) -> List<Document> {
  [document("a", style, text), document("b", :w3c, `n ::= "1"`), document("c", :w3c, `N ::= "2"`)]
}

test "a name is compared as its user's style does, and may then clash" {
  expect strings(join(two_with_n(:w3c, "s ::= n")), "s", "12") == "1"

  use = Use {
    name: "n",
    in_rule: "s",
    position: grammar.Position { line: 1, column: 5 },
    label: "a",
  }

  both: List<LabeledName> = [
    LabeledName { label: "b", name: "n" },
    LabeledName { label: "c", name: "N" },
  ]
  clash = Problem { label: "a", name: "n", fault: :clash([use], both) }
  expect join(two_with_n(:abnf, "s = n")) fails Unjoinable { problems: [clash] }
}

test "ISO's names find rules with other spaces, but not the other way round" {
  joined = join([document("a", :iso, `s = b c; d e = "1";`), document("b", :w3c, "bc ::= de")])
  expect rules(joined) == "s = bc; d e = '1'; bc = de"
}

test "rules clash even if they're equal or in one document, and each clash is given" {
  expect problems([
    document("a", :abnf, "s = m n m"),
    document("b", :w3c, "m ::= '1' n ::= '1' N ::= '1'"),
    document("c", :w3c, "m ::= '1'"),
  ])
    == [
      "a's `m` at a 1:5, a 1:9 could be b's `m` or c's `m`",
      "a's `n` at a 1:7 could be b's `n` or b's `N`",
    ]
}

test "each use of an undefined name has its document's label, and keeps it in a later join" {
  (a, b) = (document("a", :abnf, "s = t z"), document("b", :python, "t ::= \"1\"\n  | z"))
  expect a.grammar.uses.all(use => use.label is none)

  ab = join([a, b])
  expect undefined(ab) == ["z: a 1:7 in s, b 2:5 in t"]

  abc = join([Document { label: "ab", grammar: ab.grammar }, document("c", :w3c, "v ::= z")])
  expect undefined(abc) == ["z: a 1:7 in s, b 2:5 in t, c 1:7 in v"]
}

test "undefined names are one only if they're spelled alike" {
  joined = join([document("a", :abnf, "s = z"), document("b", :abnf, "s = Z")])
  expect undefined(joined) == ["z: a 1:5 in s", "Z: b 1:5 in b-s"]
}

test "a joined grammar compares names exactly" {
  once = Document { label: "once", grammar: join([document("a", :abnf, "s = n")]).grammar }
  expect undefined(join([once, document("b", :abnf, `N = "1"`)])) == ["n: a 1:5 in s"]
}

fn two_with_digit(style: Style, text: Str) -> List<Document> {
  [document("a", :abnf, "p = DIGIT"), document("b", :abnf, "q = digit"), document("c", style, text)]
}

test "a core rule that several documents take is one rule" {
  joined = join(two_with_digit(:w3c, "r ::= DIGIT"))
  expect rules(joined) == "p = DIGIT; DIGIT = [48-57]; q = DIGIT; r = DIGIT"
  expect joined.renamed.is_empty() and strings(joined, each("p", "q", "r"), "09x") == "0 9"
}

test "it has the first document's spelling, but answers to the others' too" {
  joined = join(two_with_digit(:w3c, "r ::= DIGIT Digit").reversed())
  expect rules(joined) == "r = (digit Digit); q = digit; digit = [48-57]; p = digit"
}

test "a core rule that a document adds to or defines is its own" {
  joined = join(two_with_digit(:abnf, "r = DIGIT\nDIGIT =/ \"x\""))
  expect ["p", "q", "r"].map(name => strings(joined, name, "0x")) == ["0", "0", "0 x"]
  expect renamings(joined) == ["c DIGIT c-DIGIT"]

  later = join(two_with_digit(:abnf, "DIGIT = %x30-39").reversed()[..2])
  expect rules(later) == "DIGIT = [48-57]; q = digit; digit = [48-57]"
}

test "a shared core rule is renamed once, and is one side of a clash" {
  documents = [document("own", :w3c, "DIGIT ::= 'x'")] + two_with_digit(:w3c, "r ::= DIGIT")
  expect renamings(join(documents[..3])) == ["a DIGIT a-DIGIT"]
  expect problems(documents) == ["c's `DIGIT` at c 1:7 could be own's `DIGIT` or a's `DIGIT`"]
}

test "a shared core rule is named after the first document that takes it" {
  joined = join([
    document("a", :w3c, `DIGIT ::= "x"`),
    document("b", :abnf, "p = DIGIT"),
    document("c", :abnf, "q = DIGIT"),
  ])
  expect rules(joined) == "DIGIT = 'x'; p = b-DIGIT; b-DIGIT = [48-57]; q = b-DIGIT"
  expect renamings(joined) == ["b DIGIT b-DIGIT"]
}

test "a joined grammar defines its core rules itself" {
  once = Document { label: "once", grammar: join([document("a", :abnf, "p = DIGIT")]).grammar }
  expect renamings(join([once, document("b", :abnf, "q = DIGIT")])) == ["b DIGIT b-DIGIT"]
}

fn extensions() -> List<Document> {
  [
    document("base", :abnf, "cmd = \"1\" / ext\next = \"2\""),
    document("x", :abnf, `CMD =/ "3"`),
    document("y", :lark, `%extend cmd: "4"`),
  ]
}

test "additions go to the rule that their name means" {
  joined = join(extensions())
  expect rules(joined) == "cmd = ('1' | ext | '3' | '4'); ext = '2'"
  expect undefined(joined).is_empty() and joined.renamed.is_empty()
  expect lower(joined.grammar.rules, 0).count(production => production.name == "cmd") == 4
  expect strings(joined, "cmd", "12345") == "1 2 3 4"
}

test "additions from earlier documents also come after a rule's own alternatives" {
  joined = join([document("first", :abnf, "EXT =/ cmd\nCmd =/ \"5\"")] + extensions().reversed())
  expect rules(joined) == "cmd = ('1' | ext | '5' | '4' | '3'); ext = ('2' | cmd)"
  expect joined.grammar.uses[..2].map(use => "{use.name} in {use.in_rule}")
    == ["ext in ext", "cmd in ext"]
}

test "a rule that nobody defines is still only added to" {
  joined = join([extensions()[2], document("z", :abnf, `cmd =/ "5"`)])
  expect rules(joined) == "cmd += ('4' | '5')"
  expect undefined(joined) == ["cmd: y 1:9 in cmd, z 1:1 in cmd"]
  expect lower(joined.grammar.rules, 0) fails Inexpressible {
    gaps: [Gap { rule: "cmd", construct: :addition }],
  }
}

test "all who share a core rule see another document's addition to it" {
  joined = join(two_with_digit(:lark, `%extend digit: "x"`))
  expect strings(joined, each("p", "q"), "0x") == "0 x"
}

test "an addition can clash" {
  expect problems(two_with_n(:abnf, `n =/ "3"`)) == ["a's `n` at a 1:1 could be b's `n` or c's `N`"]
}

fn with_pair(style: Style, text: Str) -> List<Document> {
  [document("a", style, text), document("b", :lark, `pair{x}: x x`)]
}

test "a rule with parameters can be used and added to from another document" {
  plain = as_rules(lower(join(with_pair(:lark, `s: pair{"1"}`)).grammar.rules, 100))
  expect accepted(plain, "s", Window { alphabet: ['1'], max_length: 4 }).keys() == ["11"]
  expect strings(join(with_pair(:lark, `s: pair{"1"} %extend pair{x}: x`)), "s", "1") == "1 11"
}

fn misfits_of(style: Style, text: Str) -> Text { problems(with_pair(style, text)).join("; ") }

test misfits_of {
  :lark, "s: pair"                  => "a's `pair` at a 1:4 doesn't fit the parameters of b's `pair`"
  :lark, `s: pair{pair{s, s}}`      => "a's `pair` at a 1:9 doesn't fit the parameters of b's `pair`"
  :abnf, "s = Pair"                 => "a's `Pair` at a 1:5 doesn't fit the parameters of b's `pair`"
  :abnf, `pair =/ "1"`              => "a's `pair` at a 1:1 doesn't fit the parameters of b's `pair`"
  :lark, `%extend pair{y}: pair{y}` => "a's `pair` at a 1:9 doesn't fit the parameters of b's `pair`"
  // An undefined name may have any arguments.
  :lark, `s: other other{s}`        => ""
}

test "a rule that's only added to has the parameters of its first addition" {
  expect problems([
    document("a", :lark, `s: f{s} f`),
    document("b", :lark, `%extend f: "1"`),
    document("c", :lark, `%extend f{x}: x`),
  ])
    == [
      "a's `f` at a 1:4 doesn't fit the parameters of b's `f`",
      "c's `f` at c 1:9 doesn't fit the parameters of b's `f`",
    ]
}

test "a use from an earlier join is checked once its rule is found" {
  once = join([document("z", :w3c, "t ::= t"), document("a", :lark, `s: pair{s} pair`)]).grammar
  expect problems([Document { label: "once", grammar: once }, with_pair(:lark, "s: s")[1]])
    == ["once's `pair` at a 1:12 doesn't fit the parameters of b's `pair`"]
}

// Each is written as in `a.n b.m`.
fn links(written: [Str]) -> List<Link> {
  written.map(line => {
    [from, to] = line.split(' ').map(end => {
      (label, name) = end.cut('.')
      LabeledName { label, name: name else panic("no name") }
    }) else panic("a link has two ends")

    Link { from, to }
  })
}

fn http_and_uri() -> List<Document> {
  http = "Host = uri-host [\":\" port]\nuri-host = <host, see [URI]>\nport = <port, see [URI]>"
  [document("http", :abnf, http), document("uri", :abnf, "host = 1*ALPHA\nport = *DIGIT")]
}

test "a linked rule of prose accepts what its target does" {
  joined = join(http_and_uri(), links(["http.uri-host uri.host", "http.port uri.port"]))
  expect renamings(joined) == ["uri port uri-port"]
  expect outline_rules(joined.grammar.rules[1..3]) == "uri-host = host; port = uri-port"

  window = Window { alphabet: "ab:80".char_list(), max_length: 5 }
  hosts = accepted(joined.grammar.rules, "Host", window)
  expect ["a", "a:", "ab:80"].all(host => hosts.has(host)) and not hosts.has(":80")

  again = parse(print(joined.grammar.rules, :abnf, 0).text, :abnf)
  expect accepted(again.rules, "Host", window) == hosts
}

test "a linked rule prints with its target's new name" {
  http = "Host = name [\":\" port]\nname = 1*ALPHA\nport = <port, see [URI]>"
  documents = [document("http", :abnf, http), document("uri", :abnf, "port = *DIGIT")]
  joined = join(documents, links(["http.port uri.port"]))
  expect renamings(joined) == ["uri port uri-port"]

  printed = print(joined.grammar.rules, :abnf, 0)
  expect printed.text.lines().has("port = uri-port")
  expect printed.text.lines().has("uri-port = *DIGIT")
}

test "prose is never replaced without a link" {
  expect outline_rules(join(http_and_uri()).grammar.rules[1..3])
    == "uri-host = <host, see [URI]>; port = <port, see [URI]>"
}

test "a link settles a clash, for uses and for additions" {
  expect strings(join(two_with_n(:abnf, "s = n"), links(["a.n c.N"])), "s", "12") == "2"
  expect rules(join(two_with_n(:abnf, `n =/ "3"`), links(["a.n c.N"])))
    == "n = '1'; N = ('2' | '3')"
}

test "each end of a link is compared as its own document's style does" {
  documents: List<Document> = [document("a", :abnf, "s = n"), document("b", :iso, `m n = "1";`)]
  expect rules(join(documents, links(["a.N b.mn"]))) == "s = m n; m n = '1'"
  expect problems(documents, links(["a.n b.MN"]))
    == ["a's `n` is linked to b's `MN`, which isn't defined"]
}

test "a linked rule of prose is still a rule of its own" {
  documents = http_and_uri() + [document("c", :abnf, `uri-host =/ "1"`)]
  joined = join(documents, links(["http.uri-host uri.host"]))
  expect outline_rules(joined.grammar.rules).contains("uri-host = (host | '1'); ")
  expect problems(http_and_uri() + [document("c", :abnf, "s = port")], links([
    "http.port uri.port",
  ])) == ["c's `port` at c 1:5 could be http's `port` or uri's `port`"]
}

test "every link's problem is given" {
  expect join(two_with_t(), links(["a.t b.t", "a.u b.v"])) fails Unjoinable {
    problems: [
      Problem { label: "a", name: "t", fault: :not_linkable },
      Problem {
        label: "a",
        name: "u",
        fault: :missing_target(LabeledName { label: "b", name: "v" }),
      },
    ],
  }
}

fn link_problems(written: Str) -> Text {
  documents: List<Document> = [
    document("a", :abnf, "s = n BIT\np = <p>\nq = <q>\nq =/ s\nadded =/ <r>"),
    document("b", :abnf, "n = DIGIT u\np = <p>\nadded =/ p"),
    document("c", :lark, `f{x}: x n: "1"`),
  ]

  // Without its link, a's `n` is a clash.
  all = written.split(',').list() + if written.contains("a.n") { [] } else { ["a.n b.n"] }
  problems(documents, links(all)).join("; ")
}

const not_linkable = "has a link, but is neither an undefined name nor a rule of prose"
const circular = "has a link that leads back to it"

test link_problems {
  "a.n b.digit,a.added c.n" => ""
  "b.u a.p,a.p b.p,b.p c.n" => ""
  "a.q b.n"                 => "a's `q` {not_linkable}"
  "a.bit b.n"               => "a's `BIT` {not_linkable}"
  "a.unused b.n"            => "a's `unused` {not_linkable}"
  "c.x b.n"                 => "c's `x` {not_linkable}"
  "d.n b.n"                 => "d's `n` {not_linkable}"
  "a.n d.n"                 => "a's `n` is linked to d's `n`, which isn't defined"
  "a.n b.u,b.u c.n"         => "a's `n` is linked to b's `u`, which isn't defined"
  "a.n b.added"             => "a's `n` is linked to b's `added`, which isn't defined"
  "a.n b.ALPHA"             => "a's `n` is linked to b's `ALPHA`, which isn't defined"
  "a.n a.s"                 => "a's `n` is linked to a's `s`, in the same document"
  "a.p c.f"                 => "a's `p` is prose, and is linked to c's `f`, which has parameters"
  "a.n c.f"                 => "a's `n` at a 1:5 doesn't fit the parameters of c's `f`"
  "a.n c.f,a.N b.n"         => "a's `n` has more than one link"
  "a.n b.n,a.n b.n,a.n b.n" => "a's `n` has more than one link"
  "a.z b.n,a.Z b.n"         => "a's `z` {not_linkable}; a's `z` has more than one link"
  "a.n b.p,a.p b.P,b.p a.p" => "a's `p` {circular}; b's `p` {circular}"
}

test "a parameter is kept apart from a rule that's spelled like it" {
  a = document("a", :lark, `s: f{"1", "1"} y f{x, y}: x y z`)
  joined = join([a, document("b", :w3c, "x ::= '2' w ::= ''")], links(["a.y b.w", "a.z b.x"]))
  expect rules(joined) == "s = (f('1', '1') w); f(x_2, y) = ($x_2 $y x); x = '2'; w = ''"
  expect joined.renamed.is_empty() and strings(joined, "s", "12") == "112"
  expect parse(print(joined.grammar.rules, :lark, 0).text, :lark).rules == joined.grammar.rules
}
