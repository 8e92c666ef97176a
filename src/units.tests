// Builds modules and programs for the tests, in a few words each.

import ./helpers { id, set }
import ./identifier { Identifier }
import ./marks { MarkSource }
import ./modules { Choice, Export, Module }
import ./names { Binding, NameTable }
import ./syntax { Syntax }
import ./translation { Translation }

pub type Form = Syntax<Int>

pub fn number(value: Int) -> Form { Syntax.new(:atom(value)) }

// What's being expanded: a module before it's sealed, or a program.
pub data Unit { source: MarkSource, table: NameTable<Form>, conversions: Int = 0 }

// Its source has handed out this many marks.
pub fn Unit.new(mark_count: Int) -> Unit {
  var source = MarkSource.new()
  for _ in 0..mark_count { _ = source.fresh() }
  Unit { source, table: NameTable.new() }
}

pub fn Unit.bind(edit self, name: Str, numbers: [Int], value: Int = 0) {
  @table.bind(id(name, numbers), number(value))
}

pub fn Unit.rebind(edit self, name: Str, numbers: [Int], value: Int) {
  expect @table.rebind(id(name, numbers), number(value)) is not none
}

pub fn Unit.seal(self, name: Str, exports: [(Str, Identifier)]) -> Module<Form> {
  items = exports.map(((public_name, reference)) => Export { public_name, reference })
  Module.seal(name, @source, @table, items)
}

pub fn Unit.seal_fault(self, exports: [(Str, Identifier)]) -> Text {
  _ = @seal("lib", exports) catch fault { return "{fault}" }
  panic("it was sealed")
}

pub fn Unit.import_all(edit self, module: Module<Form>, under: [Int]) {
  module.import_all(edit @source, edit @table, set(under), (value, translation) => {
    converted(value, translation, edit @conversions)
  })
}

// Each choice is a public name, and the name to bind it under.
pub fn Unit.import_chosen(edit self, module: Module<Form>, under: [Int], chosen: [(Str, Str)]) {
  choices = chosen.map(((public_name, local_name)) => Choice { public_name, local_name })
  module.import_chosen(edit @source, edit @table, set(under), choices, (value, translation) => {
    converted(value, translation, edit @conversions)
  })
}

fn converted(value: Form, translation: Translation, edit count: Int) -> Form {
  count += 1
  translation.fragment(value)
}

pub fn Unit.import_all_fault(edit self, module: Module<Form>, under: [Int]) -> Text {
  import_fault(edit self, unit => unit.import_all(module, under))
}

pub fn Unit.import_chosen_fault(
  edit self,
  module: Module<Form>,
  under: [Int],
  chosen: [(Str, Str)],
) -> Text {
  import_fault(edit self, unit => unit.import_chosen(module, under, chosen))
}

// Returns a failed import's message, and checks that it left the table as it was.
fn import_fault<E: Shown>(edit unit: Unit, attempt: fn(edit Unit) fails E) -> Text {
  before = copy unit.table
  attempt(edit unit) catch fault {
    expect unit.table == before
    return "{fault}"
  }

  panic("it was imported")
}

pub fn Unit.mark_count(self) -> Int { @source.issued_marks().size }

pub fn Unit.binders(self) -> Text {
  @table.sealed_bindings().map(binding => "{binding.0}").join(" ")
}

pub fn Unit.expect_alias(self, binder: Identifier, original: Identifier, value: Int) {
  expect @table.resolve(binder) == Binding { binder, value: number(value), alias_of: original }
}
