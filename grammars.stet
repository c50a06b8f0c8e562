// Reads grammars in the rival Backus-Naur styles into one model.

pub module

import ./core/char_set
import ./core/expr
import ./core/grammar

pub type Grammar = grammar.Grammar
pub type Rule = grammar.Rule
pub type Use = grammar.Use
pub type UndefinedRule = grammar.UndefinedRule
pub type Position = grammar.Position
pub type Expr = expr.Expr
pub type Count = expr.Count
pub type Code = char_set.Code
pub type CharRange = char_set.CharRange
pub type CharSet = char_set.CharSet
