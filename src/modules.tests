import ./helpers { id, mark }
import ./syntax { Syntax }

type Form = Syntax<Int>

// What's being expanded: a module before it's sealed, or a program.
type Unit { source: MarkSource, table: NameTable<Form> }

// Its source has handed out this many marks.
fn Unit.new(mark_count: Int) -> Unit {
  var source = MarkSource.new()
  for _ in 0..mark_count { _ = source.fresh() }
  Unit { source, table: NameTable.new() }
}

fn number(value: Int) -> Form { Syntax.new(:atom(value)) }

fn Unit.bind(edit self, name: Str, numbers: [Int], value: Int = 0) {
  @table.bind(id(name, numbers), number(value))
}

fn Unit.seal(self, name: Str, exports: [(Str, Identifier)]) -> Module<Form> {
  items = exports.map(((public_name, reference)) => Export { public_name, reference })
  Module.seal(name, @source, @table, items)
}

fn Unit.seal_fault(self, exports: [(Str, Identifier)]) -> Text {
  _ = @seal("lib", exports) catch fault { return "{fault}" }
  panic("it was sealed")
}

// It's `(if tmp 7)`, with one mark on `tmp` and another on the whole group.
fn template(inner: Int, outer: Int) -> Form {
  parts: List<Form> = [
    Syntax.new(:identifier(id("if", [])), origin: 11),
    Syntax.new(:identifier(id("tmp", [inner])), origin: 12),
    Syntax.new(:atom(7), origin: 13),
  ]

  Syntax.new(:group(parts), origin: 10).add(mark(outer))
}

fn lib_unit() -> Unit {
  var unit = Unit(3)
  unit.bind("if", [], 1)
  unit.bind("tmp", [1], 2)
  unit.table.bind(id("or", [1]), template(3, 1))
  unit
}

test "a module lists its public names in the order given" {
  sealed =
    lib_unit().seal("lib", [("or", id("or", [1, 2])), ("z", id("if", [])), ("a", id("or", [1]))])
  expect sealed.name == "lib" and sealed.public_names() == ["or", "z", "a"]
  expect lib_unit().seal("", []).public_names().is_empty()
}

test "an export needs a winner" {
  var unit = lib_unit()
  expect unit.seal_fault([("tmp", id("tmp", [2]))]) == `tmp{#2} is unbound: tmp{#1} also needs {#1}`

  unit.bind("tmp", [2])
  expect unit.seal_fault([("tmp", id("tmp", [1, 2])), ("q", id("q", []))])
    == `tmp{#1, #2} is ambiguous: it could be tmp{#1} or tmp{#2}`
}

test "a public name can't be repeated" {
  second = each(id("tmp", [1]), id("or", [1]), id("q", []))
  expect lib_unit().seal_fault([("or", id("or", [1])), ("or", second)]) == "or is exported twice"
}
