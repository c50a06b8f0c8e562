// Reads grammars in the rival Backus-Naur styles into one model.

pub module

import ./core/char_set

pub type Code = char_set.Code
pub type CharRange = char_set.CharRange
pub type CharSet = char_set.CharSet
