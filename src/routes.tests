// A binding that reaches a table by several routes has one original there.

import ./helpers { id, set }
import ./modules { Module }
import ./samples {
  alias_lib, alias_relay, base, importer, left, lib_unit, right, small_lib, user_of_alias_lib,
}
import ./units { Form, Unit, number }

test "a module that's reached by three routes is loaded once" {
  var program = Unit(1)
  for module in [left(), right(), base()] { program.import_all(module, [1]) }
  expect program.conversions == 1 and program.mark_count() == 5
  expect program.binders() == `x{#1} x{#2} x{#3} x{#5}`
  for held in [1, 2, 3, 5] {
    expect program.table.original(id("x", [held])) == id("x", [3])
  }
}

test "it's loaded once whichever route is first" {
  routes = [left(), right(), base()]
  var program = Unit(1)
  for at in each([0, 2, 1], [1, 0, 2], [1, 2, 0], [2, 0, 1], [2, 1, 0]) {
    program.import_all(routes[at], [1])
  }

  expect program.conversions == 1 and program.mark_count() == 5 and program.table.size() == 4
}

test "a module that's loaded through another has the values that it has there" {
  var unit = Unit(1), through = Unit(1), direct = Unit(1)
  small_lib().import_all(edit unit.source, edit unit.table, set([1]), (value, _) => {
    if value == number(7) { number(8) } else { value }
  })

  relay = unit.seal("relay", [("or", id("or", [1]))])
  for module in [relay, small_lib()] { through.import_all(module, [1]) }
  through.expect_alias(id("or", [1]), id("or", [3]), 8)

  for module in [small_lib(), relay] { direct.import_all(module, [1]) }
  direct.expect_alias(id("or", [1]), id("or", [2]), 7)
}

test "a loaded alias that's been rebound is the original by a route that's loaded afterward" {
  var program = user_of_alias_lib()
  program.rebind("y", [2], 8)
  program.import_chosen(alias_lib(), [1], [("y", "a")])
  program.import_chosen(alias_relay(), [1], [("y", "b")])
  for name in ["a", "b"] { program.expect_alias(id(name, [1]), id("y", [2]), 8) }
  program.expect_alias(id("y", [1]), id("x", [2]), 7)
}

test "an alias that was loaded before its target was rebound keeps its original" {
  var program = user_of_alias_lib()
  program.import_all(alias_relay(), [1])
  program.rebind("y", [2], 8)
  program.import_chosen(alias_lib(), [1], [("y", "a")])
  program.import_chosen(alias_relay(), [1], [("y", "b")])
  program.expect_alias(id("a", [1]), id("y", [2]), 8)
  program.expect_alias(id("b", [1]), id("x", [2]), 7)
}

test "an exported built-in has one original, even by a route where it was an alias" {
  var unit = lib_unit(), middle = Unit(1), program = importer()
  unit.table.alias(id("when", [1]), id("if", []))
  inner = unit.seal("lib", [("when", id(each("when", "if"), [1]))])

  middle.bind("branch", [1])
  middle.table.alias(id("if", []), id("branch", [1]))
  middle.import_all(inner, [1])
  middle.table.alias(id("whenever", [1]), id("when", [1]))
  outer = middle.seal("middle", [("when", id(each("when", "whenever"), [1]))])

  (first, second) = each((inner, outer), (outer, inner))
  program.import_all(first, [1])
  program.import_all(second, [1])
  expect program.table.original(id("when", [1])) == id("if", [])
}

// It has handed out #1, and bound if{}.
fn unit_with_if() -> Unit {
  var unit = Unit(1)
  unit.bind("if", [])
  unit
}

// It exports `when`, an alias of if{}.
fn when_lib() -> Module<Form> {
  var unit = unit_with_if()
  unit.table.alias(id("when", [1]), id("if", []))
  unit.seal("when_lib", [("when", id("when", [1]))])
}

// It passes on when_lib's `when`.
fn when_relay() -> Module<Form> {
  var unit = unit_with_if()
  unit.import_all(when_lib(), [1])
  unit.seal("when_relay", [("when", id("when", [1]))])
}

// Its if{} is an alias of cond{}, which is 1.
fn program_with_cond() -> Unit {
  var program = Unit(1)
  program.bind("cond", [], 1)
  program.table.alias(id("if", []), id("cond", []))
  program
}

test "an alias of a built-in has one original by two routes, though the built-in is rebound" {
  var program = program_with_cond()
  program.import_all(when_lib(), [1])
  program.rebind("if", [], 2)
  expect program.import_all(when_relay(), [1]) succeeds

  program.import_chosen(when_lib(), [1], [("when", "a")])
  program.import_chosen(when_relay(), [1], [("when", "b")])
  for name in ["a", "b"] { program.expect_alias(id(name, [1]), id("cond", []), 1) }
  expect program.table.means_same(id("a", [1]), id("b", [1]))
  expect program.table.get(id("if", [])) == number(2)
}

test "an alias of an imported alias takes the original that its target has when it's loaded" {
  var unit = unit_with_if(), late = program_with_cond(), early = program_with_cond()
  unit.import_all(when_relay(), [1])
  unit.table.alias(id("provided", [1]), id("when", [1]))
  top = unit.seal("top", [("provided", id("provided", [1]))])

  late.import_all(when_lib(), [1])
  late.rebind("if", [], 2)
  late.import_all(top, [1])
  late.expect_alias(id("provided", [1]), id("cond", []), 1)

  early.rebind("if", [], 2)
  for module in [when_lib(), top] { early.import_all(module, [1]) }
  for name in ["when", "provided"] { early.expect_alias(id(name, [1]), id("if", []), 2) }
}

// It exports its one built-in as `when`.
fn built_in_as_when(built_in: Str) -> Module<Form> {
  var unit = Unit(1)
  unit.bind(built_in, [])
  unit.seal("{built_in}_as_when", [("when", id(built_in, []))])
}

test "of two imports that give an identifier one original, the first decides what it means later" {
  (first, second, value) = each(("if", "cond", 2), ("cond", "if", 1))
  var middle = program_with_cond(), program = Unit(1)
  for built_in in [first, second] { middle.import_all(built_in_as_when(built_in), [1]) }

  program.bind("cond", [], 1)
  program.bind("if", [], 2)
  program.import_all(middle.seal("middle", [("when", id("when", [1]))]), [1])
  program.expect_alias(id("when", [1]), id(first, []), value)
}
