// Turns a grammar into plain productions, as a parser generator would take them.

import ./char_set { CharSet }
import ./expr { Expr }
import ./grammar { Rule }
import ./rewriter { Rewriter }

pub type Symbol =
  | rule(Text)
  // Exactly this text, which isn't empty.
  | text(Text)
  // Any one character of the set.
  | chars(CharSet)
  // Something that the grammar only describes in words.
  | prose(Text)

// One alternative of a rule. With no symbols, it matches the empty text.
pub data Production { name: Text, symbols: List<Symbol> }

pub fn lower(rules: [Rule], max_growth: Size) -> List<Production> {
  // Productions have no way to say that a rule has more alternatives in some other document.
  claim if succeeds {
    every rule in rules { not rule.is_only_added_to }
  }

  var rewriter = Rewriter.new(rules, max_growth)
  rewriter.refuse_additions()
  rewriter.drop_zero_repeats()
  rewriter.remove_parameters()
  rewriter.remove_exceptions()
  rewriter.limit_counts(:absent)
  rewriter.remove_caseless()
  rewriter.remove_brackets()
  rewriter.finish().rules.flat_map(productions_of)
}

fn productions_of(rule: Rule) -> List<Production> {
  alternatives: List<Expr> = if rule.body is :choice(all) { all } else { [rule.body] }
  alternatives.map(alternative => Production { name: rule.name, symbols: symbols_of(alternative) })
}

fn symbols_of(item: Expr) -> List<Symbol> {
  match item {
    :sequence(items) => items.flat_map(symbols_of)
    :text("") => []
    :text(text) => [:text(text)]
    :chars(set) => [:chars(set)]
    :prose(words) => [:prose(words)]
    :rule(name, []) => [:rule(name)]
    else => panic("the rewriter has removed everything else")
  }
}
