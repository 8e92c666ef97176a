// Modules, which are expanded once and imported anywhere.

part importing

import ./identifier { Identifier }
import ./loaded { LoadedModule }
import ./marks { Mark, MarkSet, MarkSource }
import ./names { AlreadyBound, Ambiguous, Batch, NameTable, NotBound, Sealed, Unbound }
import ./translation { ForeignMark, Translation }

pub data Export { public_name: Text, reference: Identifier }

// A copy of a source's marks and a table's bindings, which nothing can change.
pub type Module<Value: Owned + Copy> {
  pub readonly name: Text,
  marks: List<Mark>,

  // These two are sorted, so that nothing about an import depends on the order of binding.
  built_ins: List<Identifier>,
  bindings: List<(Identifier, Sealed<Value>)>,

  // Each export's winner, by its public name.
  winners: Map<Text, Identifier>,

  // The modules that loading it loads, with their own marks as it knows them: itself, and then
  // those that its table had loaded. It holds their bindings too, so no import follows a route.
  members: List<(Text, LoadedModule)>,
}

pub data ExportedTwice { public_name: Text }

ExportedTwice is Shown {
  fn text(self) -> Text { "{@public_name} is exported twice" }
}

// All of the binder's marks are from loaded modules, so it could capture their names.
pub data ForeignBinding { binder: Identifier }

ForeignBinding is Shown {
  fn text(self) -> Text { "{@binder} belongs to another module" }
}

pub fn Module.seal(
  name: Str,
  source: MarkSource,
  table: NameTable<Value>,
  exports: [Export],
) -> Module<Value> fails ExportedTwice | Unbound | Ambiguous | ForeignBinding {
  winners = winners_of(exports, table)
  loaded_marks = loaded.marks_of(table.loaded_modules)
  var built_ins = List<Identifier>(), bindings = List<(Identifier, Sealed<Value>)>()
  for (binder, sealed) in take table.sealed_bindings() {
    if binder.marks.is_empty() {
      built_ins.push(binder)
    } else if table.loaded_binders.has(binder)
        or binder.marks.list().any(mark => not loaded_marks.has(mark)) {
      bindings.push((binder, sealed))
    } else {
      fail ForeignBinding { binder }
    }
  }

  issued = source.issued_marks()
  own = issued.filter(mark => not loaded_marks.has(mark))
  itself = LoadedModule { own_marks: Translation.new(name, Map.of(own, mark => (mark, mark))) }
  var members: List<(Text, LoadedModule)> = [(name, itself)]
  for other_name, other in table.loaded_modules { members.push((other_name, other)) }
  Module { name, marks: issued, built_ins, bindings, winners, members }
}

// Returns the public names, in the order that they were given.
pub fn Module.public_names(self) -> List<Text> { @winners.keys() }

fn winners_of<Value: Owned + Copy>(
  exports: [Export],
  table: NameTable<Value>,
) -> Map<Text, Identifier> {
  var seen = Set<Text>()
  for item in exports {
    if not seen.add(item.public_name) { fail ExportedTwice { public_name: item.public_name } }
  }

  var winners = Map<Text, Identifier>()
  for item in exports {
    match table.lookup(item.reference) {
      :found(found) => winners[item.public_name] = found.binder
      :ambiguous(ambiguous) => fail ambiguous
      :unbound(unbound) => fail unbound
    }
  }

  winners
}
