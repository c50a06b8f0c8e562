// Runs grammars far larger than any published one through every call, and prints the times. A step
// that took quadratic time would not finish.

import grammars { Inexpressible, Style, TooLarge }

const size = 50_000

fn joined(separator: Str, piece: fn(Int) -> Text) -> Text {
  List.filled_by(size, piece).join(separator)
}

fn run(title: Str, text: Str, style: Style, undefined_count: Int) {
  start = Clock.monotonic()
  reading = grammars.detect(text)
  if not reading.styles.has(style) { panic("{title}: detected {reading.styles}") }
  if reading.grammar.undefined_rules().size != undefined_count { panic("{title}: undefined rules") }
  read_at = Clock.monotonic()

  productions = grammars.lower(reading.grammar, max_growth: 10_000_000)
  lowered_at = Clock.monotonic()

  for target in Style.all {
    printed = grammars.print(reading.grammar, target, max_growth: 10_000_000)
    again = grammars.parse(printed.text, target)
    if again.undefined_rules().size != undefined_count { panic("{title}: read back in {target}") }
  }

  Console.print("{title}: {text.size} bytes, {productions.size} productions")
  Console.print("  detect {read_at - start}, lower {lowered_at - read_at}")
  Console.print("  print and read back in every style {Clock.monotonic() - lowered_at}")
}

// Each of these rules stands for a million alternatives, so listing them all would not finish.
fn refuse(title: Str, body: Str, gap_count: Int) {
  grammar = grammars.parse(joined("\n", n => "r{n} ::= {body}"), :w3c)
  start = Clock.monotonic()
  for target in [Style.bnf, Style.ebnf, Style.iso] {
    _ = grammars.print(grammar, target) catch error {
      found = match error {
        Inexpressible { gaps } => gaps.size
        TooLarge(_) => 0
      }

      if found != gap_count { panic("{title}: {found} gaps in {target}") }
      continue
    }

    panic("{title}: printed in {target}")
  }

  Console.print("{title}: refused in three styles {Clock.monotonic() - start}")
}

// Each of these takes memory in proportion to the square of its size, unless the limit stops it.
fn stop(title: Str, text: Str, style: Style, target: Style) {
  start = Clock.monotonic()
  _ = grammars.print(grammars.parse(text, style), target) catch TooLarge(_) {
    Console.print("{title}: stopped {Clock.monotonic() - start}")
    return
  }

  panic("{title}: printed in {target}")
}

fn main() {
  scattered = joined("", n => "#x{(0x10000 + 2 * n).hex(5)}")
  uses = joined(" | ", _ => "b")
  stop("many uses of a large set", "a ::= ({uses}) - 'x' b ::= [{scattered}]", :w3c, :abnf)

  excluding = "a ::= ({uses}) - #x9 b ::= [{scattered}]"
  stop("many uses of a large set, less a tab", excluding, :w3c, :iso)

  deep = "{"[".repeat(197)}{joined(" ", n => "p{n}")}{"]".repeat(197)}"
  stop("many parameters, deep down", "f\{{joined(", ", n => "p{n}")}}: {deep}", :lark, :lark)

  calls = List.filled_by(1000, n => "f\{b{n}}").join(" ")
  counts = List.filled_by(200, n => "(x c{n})~{Int.max_value()}").join(" ")
  stop("many copies of many counts", "a: {calls}\nf\{x}: {counts}", :lark, :w3c)

  refuse("huge sets", "[#x10000-#xFFFFF]", 0)
  refuse("huge sets that end badly", "[#x10000-#x10FFFF]", size)
  refuse("gaps after huge sets", "[#x10000-#xFFFFF] #x9", size)

  run("many rules", joined("\n", n => "r{n} = 1*3r{n + 1} [\"x\" / %x30-33]"), :abnf, 1)
  run("many additions", "a = b\n" + joined("\n", n => "a =/ u{n}"), :abnf, size + 1)
  run("one long line", "a ::= " + joined(" ", n => "(u{n} | [a-c])*"), :w3c, size)
  run(
    "names that collide",
    "<a> ::= " + joined(
      " ",
      n => "<{Char.of(u32(0x4E00 + n % 1000)) else 'x'}{Char.of(u32(0x4E00 + n / 1000)) else 'x'}>",
    ),
    :bnf,
    size,
  )

  // Each helper's name is cut to the same stem, apart from its letters' cases.
  longest = List.filled_by(size / 5, n => {
    cases = n.to_radix(2, 16).replace("0", "a").replace("1", "A")
    "<{cases}{"a".repeat(235)}{n.zero_pad(5)}> ::= \{ \"{n}\" } \"x\"+"
  })

  run("the longest names", longest.join("\n"), :ebnf, 0)

  wide = joined(" ", n => "u{n}")
  run(
    "deep and wide",
    "a ::= {"(b | c ".repeat(199)}{wide}{")*".repeat(199)} [a-c]",
    :w3c,
    size + 2,
  )

  chain = joined("\n", n => "r{n} ::= r{n + 1} | [a-c]")
  run("a chain of sets", "top ::= r0 - 'b'\n{chain}\nr{size} ::= 'z'", :w3c, 0)

  run("many excluded characters", joined("\n", n => "r{n} ::= [#x0-#x22] - [#x0-#x1F]"), :w3c, 0)

  notes = joined("", _ => " /* note */ [VC: x]")
  run("a long head", "a ::= b\n[2] b{notes} ::= 'x'", :w3c, 0)
  run("deep comments", "{joined(" ", _ => `(* "*)"`)} {joined(" ", _ => "*)")} a = b .", :wirth, 1)

  templates = joined("\n", n => "f{n}\{x}: x | f{n + 1}\{x \"a\"}")
  run("a chain of parameters", "top: f0\{b}\n{templates}\nf{size}\{x}: x", :lark, 1)
}
