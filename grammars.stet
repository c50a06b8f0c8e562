// Reads grammars in the rival Backus-Naur styles into one model.

pub module

import ./core/catalog
import ./core/char_set
import ./core/detection
import ./core/documents
import ./core/expr
import ./core/gaps
import ./core/grammar
import ./core/joining
import ./core/lexer
import ./core/lowering
import ./core/parser
import ./core/printing
import ./core/rewriter
import ./core/style

pub type Style = style.Style
pub type Grammar = grammar.Grammar
pub type Rule = grammar.Rule
pub type Use = grammar.Use
pub type UndefinedRule = grammar.UndefinedRule
pub type Position = grammar.Position
pub type Expr = expr.Expr
pub type Count = expr.Count
pub type Code = char_set.Code
pub type CharRange = char_set.CharRange
pub type CharSet = char_set.CharSet

pub type SyntaxError = lexer.SyntaxError
pub type NestedTooDeeply = parser.NestedTooDeeply

// Reads a grammar in the style that you name.
pub fn parse(text: Str, in_style: Style) -> Grammar fails SyntaxError | NestedTooDeeply {
  parser.parse(text, in_style)
}

pub type Reading = detection.Reading
pub type Ambiguous = detection.Ambiguous
pub type NoStyleFits = detection.NoStyleFits

// Reads a grammar in whichever style fits it. Several may fit, if they agree on what it means.
pub fn detect(text: Str) -> Reading fails Ambiguous | NoStyleFits | NestedTooDeeply {
  detection.detect(text)
}

pub type Document = documents.Document
pub type LabeledName = documents.LabeledName
pub type Link = documents.Link
pub type Joined = joining.Joined
pub type Renaming = catalog.Renaming
pub type NoDocuments = documents.NoDocuments
pub type RepeatedLabel = documents.RepeatedLabel
pub type Unjoinable = documents.Unjoinable
pub type Problem = documents.Problem
pub type Fault = documents.Fault

// Joins the grammars of several documents into one. A name means its own document's rule, or else
// the one rule of another document that it matches, unless a link says which.
pub fn join(sources: [Document], links: [Link] = []) -> Joined
    fails NoDocuments | RepeatedLabel | Unjoinable {
  joining.join(sources, links)
}

pub type Production = lowering.Production
pub type Symbol = lowering.Symbol
pub type Inexpressible = gaps.Inexpressible
pub type Gap = gaps.Gap
pub type Construct = gaps.Construct
pub type TooLarge = gaps.TooLarge

// Rewrites a grammar as plain productions. Each rule without parameters keeps its name, and accepts
// the same strings. `max_growth` limits how much may be added, roughly in symbols.
pub fn lower(source: Grammar, max_growth: Size = rewriter.default_max_growth) -> List<Production>
    fails Inexpressible | TooLarge {
  lowering.lower(source.rules, max_growth)
}

pub type Printed = printing.Printed

// Writes a grammar in a style, so that each rule accepts the same strings, or else fails with all
// that the style can't express. `max_growth` is as for `lower`.
pub fn print(
  source: Grammar,
  in_style: Style,
  max_growth: Size = rewriter.default_max_growth,
) -> Printed fails Inexpressible | TooLarge {
  printing.print(source.rules, in_style, max_growth)
}
