// Modules and programs that the tests of several topics start from.

import ./helpers { id, mark }
import ./modules { Module }
import ./syntax { Syntax }
import ./units { Form, Unit }

// It's `(if tmp 7)`, with one mark on `tmp` and another on the whole group.
pub fn template(inner: Int, outer: Int) -> Form {
  parts: List<Form> = [
    Syntax.new(:identifier(id("if", [])), origin: 11),
    Syntax.new(:identifier(id("tmp", [inner])), origin: 12),
    Syntax.new(:atom(7), origin: 13),
  ]

  Syntax.new(:group(parts), origin: 10).add(mark(outer))
}

// What `lib` is sealed from. It has a built-in, a private `tmp`, and a macro whose template uses
// both.
pub fn lib_unit() -> Unit {
  var unit = Unit(3)
  unit.bind("if", [], 1)
  unit.bind("tmp", [1], 2)
  unit.table.bind(id("or", [1]), template(3, 1))
  unit
}

pub fn lib() -> Module<Form> { lib_unit().seal("lib", [("or", id("or", [1, 2]))]) }

// A program that can import `lib`, and has a `tmp` of its own under the same mark.
pub fn importer() -> Unit {
  var unit = Unit(2)
  unit.bind("if", [], 101)
  unit.bind("tmp", [1], 102)
  unit
}

// It has nothing but `or`, which is 7.
pub fn small_lib() -> Module<Form> {
  var unit = Unit(1)
  unit.bind("or", [1], 7)
  unit.seal("lib", [("or", id("or", [1]))])
}

// It exports x, and has no built-ins.
pub fn base() -> Module<Form> {
  var unit = Unit(1)
  unit.bind("x", [1])
  unit.seal("base", [("x", id("x", [1]))])
}

// It has imported base under the last of its own marks.
pub fn user_of_base(mark_count: Int) -> Unit {
  var unit = Unit(mark_count)
  unit.import_all(base(), [mark_count])
  unit
}

// These two both pass on base's x, so a program can reach base by three routes.
pub fn left() -> Module<Form> { user_of_base(1).seal("left", [("x", id("x", [1]))]) }
pub fn right() -> Module<Form> { user_of_base(2).seal("right", [("x", id("x", [2]))]) }

// It exports `y`, an alias of x, which is 7.
pub fn alias_lib() -> Module<Form> {
  var unit = Unit(1)
  unit.bind("x", [1], 7)
  unit.table.alias(id("y", [1]), id("x", [1]))
  unit.seal("alias_lib", [("y", id("y", [1]))])
}

pub fn user_of_alias_lib() -> Unit {
  var unit = Unit(1)
  unit.import_all(alias_lib(), [1])
  unit
}

// It passes on alias_lib's `y`.
pub fn alias_relay() -> Module<Form> {
  user_of_alias_lib().seal("alias_relay", [("y", id("y", [1]))])
}
