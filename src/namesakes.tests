// Which modules of one name are the same module.

import ./helpers { id }
import ./samples { alias_lib, alias_relay, importer, left, lib, lib_unit, user_of_base }
import ./units { Unit }

test "a module that differs from a loaded namesake is refused" {
  var user = importer(), other = lib_unit()
  var exports: List<(Str, Identifier)> = [("or", id("or", [1, 2]))]
  match each(1..=8) {
    1 => exports = []
    2 => exports = [("either", id("or", [1, 2]))]
    3 => exports = [("or", id("tmp", [1]))]
    4 => exports = [("or", id("or", [1]))]
    5 => _ = other.source.fresh()
    6 => other.bind("private", [1])
    7 => other.bind("built_in", [])
    else => other.table.alias(id("private", [1]), id("or", [1]))
  }

  user.import_all(lib(), [1])
  expect user.import_all_fault(other.seal("lib", exports), [1]) == "another module is named lib"
}

test "namesakes can differ in their values and their order of binding" {
  var user = importer(), twin = Unit(3)
  twin.bind("or", [1], 7)
  twin.bind("tmp", [1], 8)
  twin.bind("if", [], 9)
  user.import_all(lib(), [1])
  before = copy user.table
  user.import_all(twin.seal("lib", [("or", id("or", [1, 2]))]), [1])
  expect user.table == before and user.conversions == 2
}

test "namesakes have to agree on what an alias is of" {
  var user = importer(), first = lib_unit(), second = lib_unit()
  first.table.alias(id("y", [1]), id("or", [1]))
  if each(true, false) {
    second.table.alias(id("y", [1]), id("tmp", [1]))
  } else {
    second.bind("y", [1])
  }

  user.import_all(first.seal("lib", []), [1])
  expect user.import_all_fault(second.seal("lib", []), [1]) == "another module is named lib"
}

test "namesakes have to agree on which of their marks were loaded" {
  var early = Unit(0), late = Unit(1), program = Unit(0)
  empty = Unit(1).seal("empty", [])
  early.import_all(empty, [])
  _ = early.source.fresh()
  late.import_all(empty, [])
  program.import_all(early.seal("a", []), [])
  expect program.import_all_fault(each(late, Unit(2)).seal("a", []), [])
    == "another module is named a"
}

test "namesakes have to agree on which of another module's aliases they pass on" {
  var other = Unit(1), program = Unit(1)
  other.import_chosen(alias_lib(), [1], [])
  target = each("x", "y")
  other.table.alias(id("y", [1]), id(target, [2]))
  namesake = other.seal("alias_relay", [("y", id("y", [1]))])

  program.import_all(alias_relay(), [1])
  if target == "y" {
    expect program.import_all(namesake, [1]) succeeds
  } else {
    expect program.import_all_fault(namesake, [1]) == "another module is named alias_relay"
  }
}

test "a namesake is refused when either is reached through another module" {
  other_base = Unit(1).seal("base", [])
  (first, second) = each((other_base, left()), (left(), other_base))
  var program = Unit(1)
  program.import_all(first, [1])
  expect program.import_all_fault(second, [1]) == "another module is named base"
}

test "a module that has loaded its own namesake can't be imported" {
  var program = each(Unit(1), user_of_base(1))
  expect program.import_all_fault(user_of_base(1).seal("base", []), [1])
    == "another module is named base"
}
