// Says which short strings a rule accepts, straight from the meaning of each kind of expression.
// It's the judge of lowering and printing, so it must call none of their code.

import ./expr { Expr }
import ./grammar { Rule }

pub type Strings = Set<Text>

// The strings that are looked at.
pub data Window {
  alphabet: List<Char>,
  max_length: Int,
  // Each of these stands for a letter of its own, which no alphabet has: ① for the first name
  // that's defined elsewhere, ② for the second, and ⓐ, ⓑ and so on for prose.
  undefined: List<Text> = [],
  prose: List<Text> = [],
}

// A rule, and the strings that each of its arguments matches.
type Instance = (Text, List<List<Text>>)

type Oracle { rules: List<Rule>, window: Window, known: Map<Instance, Strings> = Map() }

fn letter_for(text: Str, among: [Text], first_letter: Char) -> Strings {
  at = among.find_where(each => each == text) else panic("the window has no letter for `{text}`")
  just("{Char.of(u32(Int(first_letter) + at)) else panic("there are only a few letters")}")
}

fn Window.defined_elsewhere(self, name: Str) -> Strings { letter_for(name, @undefined, '①') }

pub fn accepted(rules: [Rule], name: Str, window: Window) -> Strings {
  solve(rules, :rule(name, []), window)
}

// Begins with every rule accepting nothing, and adds strings until no more follow.
fn solve(rules: [Rule], goal: Expr, window: Window) -> Strings {
  var oracle = Oracle { rules, window }
  loop {
    before = copy oracle.known
    found = oracle.strings(goal, Map())
    for instance in oracle.known.keys() {
      more = oracle.strings_of(instance)
      oracle.known.get_or_insert(instance, Set()).add_all(more)
    }

    if oracle.known == before { return found }
  }
}

fn Oracle.strings_of(edit self, instance: Instance) -> Strings {
  (name, arguments) = instance
  rule =
    copy @rules.first_where(each => each.name == name) else return @window.defined_elsewhere(name)
  var bindings = Map<Text, Strings>()
  for at, parameter in rule.parameters { bindings[parameter] = Set.of(arguments[at]) }
  own = @strings(rule.body, bindings)
  if rule.is_only_added_to { own.union(@window.defined_elsewhere(name)) } else { own }
}

fn just(text: Str) -> Strings {
  var strings = Set<Text>()
  strings.add(text)
  strings
}

fn Oracle.strings(edit self, item: Expr, bindings: Map<Text, Strings>) -> Strings {
  var all = Set<Text>()
  match item {
    :text(text) => all = @spell(text, (a, b) => a == b)
    :caseless(text) => all = @spell(text, (a, b) => a.lower_ascii() == b.lower_ascii())
    :chars(set) => for char in @window.alphabet {
      if set.ranges.any(range => range.first <= Int(char) <= range.last) { all.add("{char}") }
    }
    :prose(words) => all = letter_for(words, @window.prose, 'ⓐ')
    :parameter(name) => all = bindings.get(name) else panic("`{name}` isn't a parameter here")
    :rule(name, arguments) => {
      values = arguments.map(argument => @strings(argument, bindings).keys().sorted())
      all.add_all(@known.get_or_insert((name, values), Set()))
    }
    :sequence(items) => {
      all.add("")
      for each_item in items {
        next = @strings(each_item, bindings)
        all = @join(all, next)
      }
    }
    :choice(items) => for each_item in items { all.add_all(@strings(each_item, bindings)) }
    :repeat(inner, count) => {
      // More copies than there are letters in the window can only add empty ones.
      enough = @window.max_length + 1
      once = @strings(inner, bindings)
      var power = just("")
      for times in 0..=min(count.max else enough, enough) {
        if times >= min(count.min, enough) { all.add_all(power) }
        power = @join(power, once)
      }
    }
    // What's taken away has to be known in full first, so it can't lead back to this rule.
    :except(left, right) => all = @strings(left, bindings).difference(solve(@rules, right, @window))
  }

  all
}

fn Oracle.spell(self, text: Str, matches: fn(Char, Char) -> Bool) -> Strings {
  var all = just("")
  for char in text.chars {
    letters = @window.alphabet.filter(letter => matches(letter, char)).map(letter => "{letter}")
    all = @join(all, Set.of(letters))
  }

  all
}

fn Oracle.join(self, firsts: Strings, seconds: Strings) -> Strings {
  by_length = seconds.keys().map(second => (second.char_count(), second)).sorted()
  var all = Set<Text>()
  for first in firsts {
    room = @window.max_length - first.char_count()
    for (length, second) in by_length {
      if length > room { break }
      all.add(first + second)
    }
  }

  all
}
