// A name table for macro and template expanders. Each name carries a set of scope marks, and
// resolves to the binding with the largest matching subset.

pub module

must only panic explicitly
must terminate

import ./src/change
import ./src/identifier
import ./src/marks
import ./src/modules
import ./src/names
import ./src/syntax
import ./src/translation

pub type Namesake = modules.Namesake

pub type Mark = marks.Mark
pub type MarkSet = marks.MarkSet
pub type MarkSource = marks.MarkSource
pub type Change = change.Change
pub type Identifier = identifier.Identifier

pub type Syntax<Atom: Owned + Copy> = syntax.Syntax<Atom>
pub type Shape<Atom: Owned + Copy> = syntax.Shape<Atom>

pub type NameTable<Value: Owned + Copy> = names.NameTable<Value>
pub type Binding<Value: Owned + Copy> = names.Binding<Value>
pub type AlreadyBound = names.AlreadyBound
pub type NotBound = names.NotBound
pub type StillAliased = names.StillAliased
pub type StillNeeded = names.StillNeeded
pub type Ambiguous = names.Ambiguous
pub type Lookup<Value: Owned + Copy> = names.Lookup<Value>
pub type Unbound = names.Unbound
pub type NearMiss = names.NearMiss

pub type Module<Value: Owned + Copy> = modules.Module<Value>
pub type Export = modules.Export
pub type ExportedTwice = modules.ExportedTwice
pub type ForeignBinding = modules.ForeignBinding
pub type Choice = modules.Choice
pub type NotExported = modules.NotExported
pub type Translation = translation.Translation
pub type ForeignMark = translation.ForeignMark
