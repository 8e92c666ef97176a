// A name table for macro and template expanders. Each name carries a set of scope marks, and
// resolves to the binding with the largest matching subset.

pub module

import ./src/change
import ./src/identifier
import ./src/marks

pub type Mark = marks.Mark
pub type MarkSet = marks.MarkSet
pub type MarkSource = marks.MarkSource
pub type Change = change.Change
pub type Identifier = identifier.Identifier
