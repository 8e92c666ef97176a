// What can be removed from a table that has imported modules, and what they need.

import ./helpers { id, removal_fault }
import ./samples { importer, left, lib, lib_unit, small_lib, user_of_base }
import ./units { Unit, number }

test "an export's alias can be removed, and imported again without loading" {
  var user = Unit(1)
  module = small_lib()
  user.import_all(module, [1])
  expect user.table.remove(id("or", [1])) == number(7)
  :unbound(unbound) = user.table.lookup(id("or", [1])) else panic("its alias is gone")
  expect "{unbound}" == `or{#1} is unbound: or{#2} also needs {#2}`

  user.import_all(module, [1])
  expect user.mark_count() == 2 and user.conversions == 1
  expect user.table.original(id("or", [1])) == id("or", [2])

  _ = user.table.remove(id("or", [1]))
  user.bind("or", [1], 8)
  expect user.table.size() == 2
}

test "a module's private name can't be removed, or the importer's would capture it" {
  var user = importer()
  user.bind("tmp", [], 103)
  user.import_all(lib(), [1])
  if each(false, true) { _ = user.table.rebind(id("tmp", [3]), number(9)) }
  expect removal_fault(edit user.table, id("tmp", [3])) == `tmp{#3} is needed by an imported module`
  expect user.table.resolve(id("tmp", [3, 5]))?.binder == id("tmp", [3])
}

test "a loaded original's aliases are reported first, and it stays once they're gone" {
  var user = user_of_base(1)
  expect removal_fault(edit user.table, id("x", [2])) == `x{#2} still has the alias x{#1}`
  _ = user.table.remove(id("x", [1]))
  expect removal_fault(edit user.table, id("x", [2])) == `x{#2} is needed by an imported module`
}

test "an alias that's one of a module's own bindings stays too" {
  var program = Unit(1)
  program.import_all(left(), [1])
  expect removal_fault(edit program.table, id("x", [2])) == `x{#2} is needed by an imported module`
  expect program.table.remove(id("x", [1])) == number(0)
}

test "a built-in can be removed unless a loaded module has it" {
  var middle = importer(), user = Unit(1)
  middle.import_all(lib(), [1])
  user.bind("branch", [1])
  if each(false, true) {
    user.table.alias(id("if", []), id("branch", [1]))
  } else {
    user.bind("if", [])
  }

  user.bind("unless", [], 5)
  user.import_all(each(lib(), middle.seal("middle", [])), [1])
  expect removal_fault(edit user.table, id("if", [])) == `if{} is needed by an imported module`
  expect user.table.remove(id("unless", [])) == number(5)
}

test "a module needs every built-in that it was sealed with" {
  var unit = Unit(1), program = Unit(1)
  for name in ["cond", "if", "print"] { unit.bind(name, []) }
  unit.bind("or", [1])
  module = unit.seal("lib", [("or", id("or", [1]))])

  for name in ["cond", "if"] { program.bind(name, []) }
  expect program.import_all_fault(module, [1]) == `print{} is not bound`
  expect program.table.size() == 2

  program.bind("print", [])
  expect program.import_all(module, [1]) succeeds
  for name in ["print", "if", "cond"] {
    expect removal_fault(edit program.table, id(name, []))
      == "{name}\{} is needed by an imported module"
  }
}

test "a failed import needs nothing, and a removed built-in is no longer asked for" {
  var user = importer(), unit = lib_unit()
  expect user.import_chosen_fault(lib(), [1], [("tmp", "tmp")]) == "lib does not export tmp"
  expect user.table.remove(id("if", [])) == number(101)
  expect user.import_all_fault(lib(), [1]) == `if{} is not bound`

  _ = unit.table.remove(id("if", []))
  expect user.import_all(unit.seal("lib", []), [1]) succeeds
}
