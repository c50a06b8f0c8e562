// Prints a grammar in a style, and says what had to change for that.

import ./gaps { Gap }
import ./grammar { Rule }
import ./layout
import ./parser
import ./renaming
import ./rewriter { Counts, Rewriter }
import ./style { Style }

pub data Printed {
  text: Text,
  // What the style lacks, and was put in another way that accepts the same strings.
  rewritten: List<Gap>,
  // The new spelling of each name that the style doesn't allow, or would confuse with another.
  renamed: Map<Text, Text>,
}

pub fn print(rules: [Rule], style: Style, max_growth: Size) -> Printed {
  var rewriter = Rewriter.new(rules, max_growth)
  rewriter.drop_zero_repeats()
  if not style.has(:adds) and not style.has(:extend) { rewriter.refuse_additions() }
  if not style.has(:open_arguments) { rewriter.remove_parameters() }
  if not style.has(:minus) {
    rewriter.remove_exceptions()
  } else if not style.can_write_unquotable() {
    rewriter.remove_unquotable_exceptions()
  }

  rewriter.limit_counts(counts_of(style))
  rewriter.fit_terminals(style)
  if not style.has(:open_group) { rewriter.remove_brackets() }
  rewriter.limit_depth(parser.max_nesting - 2)
  fitted = rewriter.finish()

  originals = grammar.all_names(rules)
  var new_names = renaming.choose_names(fitted.rules, originals, style)
  lines = fitted.rules.map(rule => layout.write_rule(renaming.rename_rule(rule, new_names), style))
  new_names.retain((name, new_name) => name != new_name and originals.has(name))
  Printed { text: lines.join(""), rewritten: fitted.rewritten, renamed: new_names }
}

fn counts_of(style: Style) -> Counts {
  match style {
    :bnf | :wirth => :absent
    :ebnf | :w3c | :python => :one_or_more
    :iso => :exact
    :lark => :bounded
    :abnf => :any
  }
}
