// Sealing. The other topics are in importing.tests, routes.tests, namesakes.tests and needs.tests.

import ./helpers { id, removal_fault }
import ./samples { base, importer, left, lib_unit, right, small_lib, user_of_base }
import ./units { Unit, number }

test "a module lists its public names in the order given" {
  sealed =
    lib_unit().seal("lib", [("or", id("or", [1, 2])), ("z", id("if", [])), ("a", id("or", [1]))])
  expect sealed.name == "lib" and sealed.public_names() == ["or", "z", "a"]
  expect lib_unit().seal("", []).public_names().is_empty()
}

test "an export needs a winner" {
  var unit = lib_unit()
  expect unit.seal_fault([("tmp", id("tmp", [2]))]) == `tmp{#2} is unbound: tmp{#1} also needs {#1}`

  unit.bind("tmp", [2])
  expect unit.seal_fault([("tmp", id("tmp", [1, 2])), ("q", id("q", []))])
    == `tmp{#1, #2} is ambiguous: it could be tmp{#1} or tmp{#2}`
}

test "a public name can't be repeated" {
  second = each(id("tmp", [1]), id("or", [1]), id("q", []))
  expect lib_unit().seal_fault([("or", id("or", [1])), ("or", second)]) == "or is exported twice"
}

test "a module can't bind under loaded marks alone" {
  var a = user_of_base(1)
  match each(1..=3) {
    1 => a.bind("y", [2])
    2 => a.table.alias(id("y", [2]), id("x", [2]))
    else => a.import_chosen(base(), [2], [("x", "y")])
  }

  expect a.seal_fault([]) == `y{#2} belongs to another module`
}

test "a module can't replace a loaded binding or alias, even with its own value" {
  var a = user_of_base(1), program = Unit(1)
  program.import_all(left(), [1])
  _ = a.table.rebind(id("x", [2]), number(0))
  _ = program.table.rebind(id("x", [2]), number(0))
  expect a.seal_fault([]) == `x{#2} belongs to another module`
  expect program.seal_fault([]) == `x{#2} belongs to another module`
}

test "once a loaded binding is rebound, neither removing nor importing lets the table be sealed" {
  var program = Unit(1)
  program.import_all(small_lib(), [1])
  expect program.seal("program", []) succeeds

  program.rebind("or", [2], 7)
  _ = program.table.remove(id("or", [1]))
  expect removal_fault(edit program.table, id("or", [2]))
    == `or{#2} is needed by an imported module`
  expect program.import_all(small_lib(), [1]) succeeds
  expect program.seal_fault([]) == `or{#2} belongs to another module`
}

test "one own mark is enough, and two modules' marks aren't" {
  var a = user_of_base(1)
  a.bind("y", [1, 2])
  expect a.bind("x", [2]) fails AlreadyBound { .. }
  expect a.seal("a", []) succeeds

  a.import_all(right(), [1])
  a.bind("y", [2, 3])
  expect a.seal_fault([]) == `y{#2, #3} belongs to another module`
}

test "the marks that a failed import used up are the importer's own" {
  var unit = Unit(1)
  unit.bind("x", [1])
  expect unit.import_all_fault(base(), [1]) == `x{#1} is already bound`
  unit.bind("y", [2])
  expect unit.mark_count() == 2
  expect unit.seal("unit", []) succeeds
}

test "removing a binding that belongs to another module lets the table be sealed" {
  var a = user_of_base(1)
  a.bind("y", [2])
  expect a.seal_fault([]) == `y{#2} belongs to another module`
  _ = a.table.remove(id("y", [2]))
  expect a.seal("a", []) succeeds
}

test "later changes never reach a module" {
  var unit = lib_unit(), first = importer(), second = importer()
  module = unit.seal("lib", [("or", id("or", [1]))])
  _ = unit.source.fresh()
  _ = unit.table.rebind(id("tmp", [1]), number(8))
  unit.bind("late", [1])
  first.import_all(module, [1])
  _ = first.table.rebind(id("tmp", [3]), number(9))

  second.import_all(module, [1])
  expect second.mark_count() == 5 and second.table.size() == 5
  expect second.table.get(id("tmp", [3])) == number(2)
}

test "a removal changes what's sealed afterward, and not what was sealed before" {
  var unit = Unit(1), first = Unit(1), second = Unit(1)
  unit.bind("a", [1])
  unit.bind("b", [1])
  exports: List<(Str, Identifier)> = [("a", id("a", [1])), ("b", id("b", [1]))]
  module = unit.seal("m", exports)
  _ = unit.table.remove(id("b", [1]))
  expect unit.seal_fault(exports) == `b{#1} is unbound`

  first.import_all(module, [1])
  second.import_all(unit.seal("m", exports[..1]), [1])
  expect first.table.size() == 4 and second.table.size() == 2
}
