// Modules, which are expanded once and imported anywhere.

part importing, loading, namesakes

import ./identifier { Identifier }
import ./import_record { ImportRecord }
import ./loaded { ImportStep, LoadedModule, Outline }
import ./marks { Mark, MarkSet, MarkSource }
import ./names { AlreadyBound, Ambiguous, Batch, NameTable, NotBound, Sealed, Unbound }
import ./translation { ForeignMark, Translation }

pub data Export { public_name: Text, reference: Identifier }

// A copy of a source's marks and a table's bindings, which nothing can change.
pub type Module<Value: Owned + Copy> {
  pub readonly name: Text,
  marks: List<Mark>,

  // These two are sorted, so that nothing about an import depends on the order of binding.
  built_ins: List<Identifier>,
  bindings: List<(Identifier, Sealed<Value>)>,

  // Each export's winner, by its public name.
  winners: Map<Text, Identifier>,

  // The modules that loading it loads, with their own marks as it knows them: itself, and then
  // those that its table had loaded. It holds their bindings too, so no import follows a route.
  members: List<(Text, LoadedModule)>,
}

pub data ExportedTwice { public_name: Text }

ExportedTwice is Shown {
  fn text(self) -> Text { "{@public_name} is exported twice" }
}

// All of the binder's marks are from loaded modules, so it could capture their names.
pub data ForeignBinding { binder: Identifier }

ForeignBinding is Shown {
  fn text(self) -> Text { "{@binder} belongs to another module" }
}

spec fn can_export<Value: Owned + Copy>(exports: [Export], table: NameTable<Value>) -> Bool {
  exports.all_distinct(item => item.public_name) and every item in exports {
    not table.is_unbound(item.reference) and not table.is_ambiguous(item.reference)
  }
}

spec fn is_foreign<Value: Owned + Copy>(binder: Identifier, table: NameTable<Value>) -> Bool {
  table.get(binder) is not none
    and table.import_record().needs.get(binder) != :loaded
    and not binder.marks.is_empty()
    and every mark: Mark {
      if binder.marks.has(mark) { table.import_record().has_made(mark) }
    }
}

pub fn Module.seal(
  name: Str,
  source: MarkSource,
  table: NameTable<Value>,
  exports: [Export],
) -> Module<Value> fails ExportedTwice | Unbound | Ambiguous | ForeignBinding {
  claim succeeds
    == (can_export(exports, table) and every binder: Identifier { not is_foreign(binder, table) })
  claim if succeeds {
    result.public_names() == exports.map(item => item.public_name)
  }

  claim if succeeds {
    every binder: Identifier {
      result.built_ins.has(binder) == (binder.marks.is_empty() and table.get(binder) is not none)
    }
  }

  winners = winners_of(exports, table)
  imports = table.import_record()
  loaded_marks = imports.marks()
  var built_ins = List<Identifier>(), bindings = List<(Identifier, Sealed<Value>)>()
  var made_here = List<(Identifier, Identifier?)>()
  all = table.sealed_bindings()
  spec listed = all
  for at, (binder, sealed) in take all {
    invariant every done in listed[..at] {
      if done.0.marks.is_empty() { built_ins.has(done.0) }
    }

    if not imports.is_loaded(binder) {
      if has_only(binder, loaded_marks) { fail ForeignBinding { binder } }
      made_here.push((binder, sealed.target()))
    }

    if binder.marks.is_empty() { built_ins.push(binder) } else { bindings.push((binder, sealed)) }
  }

  issued = source.issued_marks()
  outline = Outline {
    mark_count: issued.size,
    binders: made_here,
    exports: exports.map(item => (item.public_name, item.reference)),
  }

  own = issued.filter(mark => not loaded_marks.has(mark))
  translations = imports.modules.map((other, module) => (other, module.own_marks))
  itself = LoadedModule {
    outline: Frozen.of(outline),
    dependencies: Frozen.of(Map.of_pairs(translations)),
    history: Frozen.of(imports.history),
    own_marks: Translation.new(name, Map.of(own, mark => (mark, mark))),
  }

  var members: List<(Text, LoadedModule)> = [(name, itself)]
  for other, module in imports.modules { members.push((other, module)) }
  Module { name, marks: issued, built_ins, bindings, winners, members }
}

// Whether the binder has marks, and they're all among these.
fn has_only(binder: Identifier, among: Set<Mark>) -> Bool {
  claim result
    == (not binder.marks.is_empty() and every mark: Mark {
      if binder.marks.has(mark) { among.has(mark) }
    })

  not binder.marks.is_empty() and binder.marks.list().all(mark => among.has(mark))
}

// Returns the public names, in the order that they were given.
pub fn Module.public_names(self) -> List<Text> { @winners.keys() }

fn winners_of<Value: Owned + Copy>(
  exports: [Export],
  table: NameTable<Value>,
) -> Map<Text, Identifier> {
  claim succeeds == can_export(exports, table)
  claim if succeeds { result.keys() == exports.map(item => item.public_name) }

  var seen = Set<Text>()
  for item in exports {
    if not seen.add(item.public_name) { fail ExportedTwice { public_name: item.public_name } }
  }

  var winners = Map<Text, Identifier>()
  for item in exports {
    match table.lookup(item.reference) {
      :found(found) => winners[item.public_name] = found.binder
      :ambiguous(ambiguous) => fail ambiguous
      :unbound(unbound) => fail unbound
    }
  }

  winners
}
