// What an import binds, and how it fails.

import ./helpers { id, mark, set }
import ./samples { alias_relay, importer, lib, lib_unit, small_lib, template, user_of_base }
import ./syntax { Syntax }
import ./units { Form, Unit, number }

test "an import keeps a module's private names apart from the importer's" {
  var user = importer()
  user.import_all(lib(), [1])
  expect user.mark_count() == 5
  expect user.binders() == `if{} or{#1} or{#3} tmp{#1} tmp{#3}`
  expect user.table.get(id("if", [])) == number(101)

  found = try user.table.resolve(id("or", [1]))
  expect found.original() == id("or", [3])
  expect "{found.value}" == `(if{#3} tmp{#3, #5} 7)` and found.value == template(5, 3)
  expect user.table.resolve(id("tmp", [3, 5]))?.value == number(2)
  expect user.table.resolve(id("tmp", [1]))?.value == number(102)
  expect user.table.means_same(id("if", [3]), id("if", [1]))
}

test "a second import loads nothing" {
  var user = importer()
  user.import_all(lib(), [1])
  user.import_chosen(lib(), [2], [("or", "either")])
  expect user.table.size() == 6 and user.table.means_same(id("either", [2]), id("or", [1]))

  before = copy user.table
  user.import_all(lib(), [1])
  expect user.table == before
  expect user.mark_count() == 5 and user.conversions == 2
}

test "choosing nothing only loads the module" {
  var user = importer()
  user.import_chosen(lib(), [1], [])
  expect user.binders() == `if{} or{#3} tmp{#1} tmp{#3}`
}

test "two choices can share a name only if they have one original" {
  module =
    lib_unit().seal("lib", [("a", id("or", [1])), ("b", id("or", [1])), ("c", id("tmp", [1]))])
  var user = importer()
  expect user.import_chosen_fault(module, [1], [("a", "x"), ("c", "x")]) == `x{#1} is already bound`
  user.import_chosen(module, [1], [("a", "x"), ("b", "x"), ("a", "x")])
  expect user.table.size() == 5
}

test "the importer's built-in stands in as a target and as an export" {
  var unit = lib_unit(), user = Unit(1)
  unit.table.alias(id("when", [1]), id("if", []))
  module = unit.seal("lib", [("if", id("if", [1])), ("when", id("when", [1]))])
  user.bind("branch", [1])
  user.table.alias(id("if", []), id("branch", [1]))
  user.import_all(module, [1])
  user.import_all(module, [])
  for binder in [id("if", []), id("if", [1]), id("when", []), id("when", [1]), id("when", [2])] {
    expect user.table.original(binder) == id("branch", [1])
  }
}

test "an export that was imported under no marks is one of its module's built-ins" {
  var unit = Unit(1), program = Unit(1)
  unit.import_all(small_lib(), [])
  bare = unit.seal("bare", [("or", id("or", []))])
  expect program.import_all_fault(bare, [1]) == `or{} is not bound`

  program.bind("or", [], 9)
  program.import_all(bare, [1])
  program.expect_alias(id("or", [1]), id("or", []), 9)
  expect program.table.get(id("or", [3])) == number(7)
}

// It exports m, whose template names its private `helper`, and a `print` that it doesn't bind.
fn macros() -> Module<Form> {
  var unit = Unit(1)
  unit.bind("helper", [1], 7)
  parts = ["helper", "print"].map(name => Form.new(:identifier(id(name, [1]))))
  unit.table.bind(id("m", [1]), Syntax.new(:group(parts)))
  unit.seal("macros", [("m", id("m", [1]))])
}

test "a name that was unbound in its module finds the importer's built-in, and doesn't need it" {
  var program = Unit(1)
  program.bind("print", [], 1)
  program.import_all(macros(), [1])
  expect "{try program.table.get(id("m", [1]))}" == `(helper{#2} print{#2})`
  expect program.table.resolve(id("print", [2]))?.binder == id("print", [])
  expect program.table.remove(id("print", [])) == number(1)
}

test "a mark that the conversion leaves untranslated is taken for the importer's" {
  var program = Unit(1)
  program.bind("helper", [1], 2)
  macros().import_all(edit program.source, edit program.table, set([1]), (value, _) => value)
  expect "{try program.table.get(id("m", [1]))}" == `(helper{#1} print{#1})`
  expect program.table.resolve(id("helper", [1]))?.value == number(2)
}

test "modules that share a source double its marks at each import" {
  var source = MarkSource.new(), modules = List<Module<Int>>()
  for index in 0..4 {
    var table = NameTable<Int>.new()
    under = MarkSet.of([source.fresh()])
    if modules.last() is some(module) {
      module.import_all(edit source, edit table, under, (value, _) => value)
    }

    modules.push(Module.seal("m{index}", source, table, []))
  }

  expect source.fresh() == mark(16)
}

test "a failed import leaves nothing behind" {
  var user = importer(), stray = lib_unit()
  _ = stray.table.rebind(id("or", [1]), template(4, 1))
  match each(1..=3) {
    1 => expect user.import_chosen_fault(lib(), [1], [("or", "either"), ("or", "tmp")])
      == `tmp{#1} is already bound`
    2 => expect user.import_chosen_fault(lib(), [1], [("tmp", "tmp")]) == "lib does not export tmp"
    else => expect user.import_all_fault(stray.seal("lib", [("or", id("or", [1]))]), [1])
      == "#4 is not a mark of lib"
  }

  expect user.table.size() == 2
  user.import_all(lib(), [1])
  expect user.table.size() == 5
}

test "the importer needs each built-in, with no marks" {
  var user = Unit(1)
  user.bind("if", [1])
  expect user.import_all_fault(lib(), [1]) == `if{} is not bound`
}

test "a binder's foreign mark fails the import" {
  var user = importer(), unit = lib_unit()
  unit.bind("x", [1, 4])
  expect user.import_all_fault(unit.seal("lib", []), [1]) == "#4 is not a mark of lib"
}

test "a missing built-in is reported before a fault in loading, and that before an unknown export" {
  var unit = Unit(1), program = Unit(1)
  unit.bind("if", [])
  unit.bind("x", [1, 2])
  stray = unit.seal("stray", [])
  expect program.import_chosen_fault(stray, [1], [("wave", "wave")]) == `if{} is not bound`

  program.bind("if", [])
  expect program.import_chosen_fault(stray, [1], [("wave", "wave")]) == "#2 is not a mark of stray"
  expect program.table.size() == 1
}

test "loading doesn't replace a binding that was marked by another source" {
  var user = importer()
  user.bind("tmp", [3])
  expect user.import_all_fault(lib(), [1]) == `tmp{#3} is already bound`
}

test "of two loaded aliases that are already bound, the first is reported, and not its target" {
  var program = Unit(1)
  for held in [3, 2] { program.bind("y", [held]) }
  expect program.import_all_fault(alias_relay(), [1]) == `y{#2} is already bound`
}

test "the fault that's reported doesn't depend on the order of binding" {
  var trespasser = user_of_base(1)
  var needy = Unit(1)
  var binders = Unit(1)
  var values = Unit(1)
  var program = Unit(1)
  for at in each([1, 2, 3], [1, 3, 2], [2, 1, 3], [2, 3, 1], [3, 1, 2], [3, 2, 1]) {
    trespasser.bind("y{at}", [2])
    needy.bind("y{at}", [])
    binders.bind("y{at}", [10 - at])
    values.table.bind(id("y{at}", [1]), template(10 - at, 1))
  }

  expect trespasser.seal_fault([]) == `y1{#2} belongs to another module`
  expect program.import_all_fault(needy.seal("lib", []), [1]) == `y1{} is not bound`
  expect program.import_all_fault(binders.seal("lib", []), [1]) == "#9 is not a mark of lib"
  expect program.import_all_fault(values.seal("lib", []), [1]) == "#9 is not a mark of lib"
}

data Unconvertible {}

test "a conversion's own failure is passed on" {
  var user = importer()
  expect lib().import_all(edit user.source, edit user.table, set([1]), (value, _) => {
    if value == number(2) { fail Unconvertible {} }
    value
  }) fails Unconvertible {}

  expect user.table == importer().table
}

// A conversion may bind names or import modules itself, so it can fail in any way that an import
// can.
fn unconverted(way: Int) -> Form {
  match way {
    1 => fail Namesake { module_name: "other" }
    2 => fail NotBound { binder: id("x", []) }
    3 => fail ForeignMark { module_name: "other", mark: mark(9) }
    4 => fail NotExported { module_name: "other", public_name: "x" }
    5 => fail AlreadyBound { binder: id("x", []) }
    else => fail Unconvertible {}
  }
}

test "one handler on an import takes any failure of its conversion" {
  way = each(1..=6)
  var user = importer(), messages = List<Text>()
  _ = unconverted(way) catch fault { messages.push("{fault}") }
  lib().import_all(edit user.source, edit user.table, set([1]), (_, _) => {
    unconverted(way)
  }) catch fault {
    messages.push("{fault}")
  }

  lib().import_chosen(edit user.source, edit user.table, set([1]), [], (_, _) => {
    unconverted(way)
  }) catch fault {
    messages.push("{fault}")
  }

  expect messages == List.filled(3, messages[0]) and user.table == importer().table
}

fn Unit.use_with<E>(edit self, convert: fn(Form, Translation) -> Form fails E) {
  lib().import_all(edit @source, edit @table, set([1]), convert)
}

test "a caller can pass on a conversion whose type names none of an import's failures" {
  var user = importer()
  expect user.use_with((value, translation) => translation.fragment(value)) succeeds
}
