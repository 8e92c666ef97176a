import ./helpers { id, mark, removal_fault, set }
import ./names { Binding }
import ./syntax { Syntax }

type Form = Syntax<Int>

// What's being expanded: a module before it's sealed, or a program.
type Unit { source: MarkSource, table: NameTable<Form>, conversions: Int = 0 }

// Its source has handed out this many marks.
fn Unit.new(mark_count: Int) -> Unit {
  var source = MarkSource.new()
  for _ in 0..mark_count { _ = source.fresh() }
  Unit { source, table: NameTable.new() }
}

fn number(value: Int) -> Form { Syntax.new(:atom(value)) }

fn Unit.bind(edit self, name: Str, numbers: [Int], value: Int = 0) {
  @table.bind(id(name, numbers), number(value))
}

fn Unit.seal(self, name: Str, exports: [(Str, Identifier)]) -> Module<Form> {
  items = exports.map(((public_name, reference)) => Export { public_name, reference })
  Module.seal(name, @source, @table, items)
}

fn Unit.seal_fault(self, exports: [(Str, Identifier)]) -> Text {
  _ = @seal("lib", exports) catch fault { return "{fault}" }
  panic("it was sealed")
}

// It's `(if tmp 7)`, with one mark on `tmp` and another on the whole group.
fn template(inner: Int, outer: Int) -> Form {
  parts: List<Form> = [
    Syntax.new(:identifier(id("if", [])), origin: 11),
    Syntax.new(:identifier(id("tmp", [inner])), origin: 12),
    Syntax.new(:atom(7), origin: 13),
  ]

  Syntax.new(:group(parts), origin: 10).add(mark(outer))
}

fn lib_unit() -> Unit {
  var unit = Unit(3)
  unit.bind("if", [], 1)
  unit.bind("tmp", [1], 2)
  unit.table.bind(id("or", [1]), template(3, 1))
  unit
}

test "a module lists its public names in the order given" {
  sealed =
    lib_unit().seal("lib", [("or", id("or", [1, 2])), ("z", id("if", [])), ("a", id("or", [1]))])
  expect sealed.name == "lib" and sealed.public_names() == ["or", "z", "a"]
  expect lib_unit().seal("", []).public_names().is_empty()
}

test "an export needs a winner" {
  var unit = lib_unit()
  expect unit.seal_fault([("tmp", id("tmp", [2]))]) == `tmp{#2} is unbound: tmp{#1} also needs {#1}`

  unit.bind("tmp", [2])
  expect unit.seal_fault([("tmp", id("tmp", [1, 2])), ("q", id("q", []))])
    == `tmp{#1, #2} is ambiguous: it could be tmp{#1} or tmp{#2}`
}

test "a public name can't be repeated" {
  second = each(id("tmp", [1]), id("or", [1]), id("q", []))
  expect lib_unit().seal_fault([("or", id("or", [1])), ("or", second)]) == "or is exported twice"
}

fn Unit.import_all(edit self, module: Module<Form>, under: [Int]) {
  module.import_all(edit @source, edit @table, set(under), (value, translation) => {
    converted(value, translation, edit @conversions)
  })
}

// Each choice is a public name, and the name to bind it under.
fn Unit.import_chosen(edit self, module: Module<Form>, under: [Int], chosen: [(Str, Str)]) {
  choices = chosen.map(((public_name, local_name)) => Choice { public_name, local_name })
  module.import_chosen(edit @source, edit @table, set(under), choices, (value, translation) => {
    converted(value, translation, edit @conversions)
  })
}

fn converted(value: Form, translation: Translation, edit count: Int) -> Form {
  count += 1
  translation.fragment(value)
}

fn Unit.import_all_fault(edit self, module: Module<Form>, under: [Int]) -> Text {
  import_fault(edit self, unit => unit.import_all(module, under))
}

fn Unit.import_chosen_fault(
  edit self,
  module: Module<Form>,
  under: [Int],
  chosen: [(Str, Str)],
) -> Text {
  import_fault(edit self, unit => unit.import_chosen(module, under, chosen))
}

// Returns a failed import's message, and checks that it left the table as it was.
fn import_fault<E: Shown>(edit unit: Unit, attempt: fn(edit Unit) fails E) -> Text {
  before = copy unit.table
  attempt(edit unit) catch fault {
    expect unit.table == before
    return "{fault}"
  }

  panic("it was imported")
}

fn Unit.mark_count(self) -> Int { @source.issued_marks().size }

fn Unit.binders(self) -> Text {
  @table.sealed_bindings().map(binding => "{binding.0}").join(" ")
}

fn lib() -> Module<Form> { lib_unit().seal("lib", [("or", id("or", [1, 2]))]) }

fn importer() -> Unit {
  var unit = Unit(2)
  unit.bind("if", [], 101)
  unit.bind("tmp", [1], 102)
  unit
}

test "an import keeps a module's private names apart from the importer's" {
  var user = importer()
  user.import_all(lib(), [1])
  expect user.mark_count() == 5
  expect user.binders() == `if{} or{#1} or{#3} tmp{#1} tmp{#3}`
  expect user.table.get(id("if", [])) == number(101)

  found = try user.table.resolve(id("or", [1]))
  expect found.original() == id("or", [3])
  expect "{found.value}" == `(if{#3} tmp{#3, #5} 7)` and found.value == template(5, 3)
  expect user.table.resolve(id("tmp", [3, 5]))?.value == number(2)
  expect user.table.resolve(id("tmp", [1]))?.value == number(102)
  expect user.table.means_same(id("if", [3]), id("if", [1]))
}

test "a second import loads nothing" {
  var user = importer()
  user.import_all(lib(), [1])
  user.import_chosen(lib(), [2], [("or", "either")])
  expect user.table.size() == 6 and user.table.means_same(id("either", [2]), id("or", [1]))

  before = copy user.table
  user.import_all(lib(), [1])
  expect user.table == before
  expect user.mark_count() == 5 and user.conversions == 2
}

test "a failed import leaves nothing behind" {
  var user = importer(), stray = lib_unit()
  _ = stray.table.rebind(id("or", [1]), template(4, 1))
  match each(1..=3) {
    1 => expect user.import_chosen_fault(lib(), [1], [("or", "either"), ("or", "tmp")])
      == `tmp{#1} is already bound`
    2 => expect user.import_chosen_fault(lib(), [1], [("tmp", "tmp")]) == "lib does not export tmp"
    else => expect user.import_all_fault(stray.seal("lib", [("or", id("or", [1]))]), [1])
      == "#4 is not a mark of lib"
  }

  expect user.table.size() == 2
  user.import_all(lib(), [1])
  expect user.table.size() == 5
}

test "the importer needs each built-in, with no marks" {
  var user = Unit(1)
  user.bind("if", [1])
  expect user.import_all_fault(lib(), [1]) == `if{} is not bound`
}

test "a binder's foreign mark fails the import" {
  var user = importer(), unit = lib_unit()
  unit.bind("x", [1, 4])
  expect user.import_all_fault(unit.seal("lib", []), [1]) == "#4 is not a mark of lib"
}

test "loading doesn't replace a binding that was marked by another source" {
  var user = importer()
  user.bind("tmp", [3])
  expect user.import_all_fault(lib(), [1]) == `tmp{#3} is already bound`
}

data Unconvertible {}

test "a conversion's own failure is passed on" {
  var user = importer()
  expect lib().import_all(edit user.source, edit user.table, set([1]), (value, _) => {
    if value == number(2) { fail Unconvertible {} }
    value
  }) fails Unconvertible {}

  expect user.table == importer().table
}

// A conversion may bind names or import modules itself, so it can fail in any way that an import
// can.
fn unconverted(way: Int) -> Form {
  match way {
    1 => fail Namesake { module_name: "other" }
    2 => fail NotBound { binder: id("x", []) }
    3 => fail ForeignMark { module_name: "other", mark: mark(9) }
    4 => fail NotExported { module_name: "other", public_name: "x" }
    5 => fail AlreadyBound { binder: id("x", []) }
    else => fail Unconvertible {}
  }
}

test "one handler on an import takes any failure of its conversion" {
  way = each(1..=6)
  var user = importer(), messages = List<Text>()
  _ = unconverted(way) catch fault { messages.push("{fault}") }
  lib().import_all(edit user.source, edit user.table, set([1]), (_, _) => {
    unconverted(way)
  }) catch fault {
    messages.push("{fault}")
  }

  lib().import_chosen(edit user.source, edit user.table, set([1]), [], (_, _) => {
    unconverted(way)
  }) catch fault {
    messages.push("{fault}")
  }

  expect messages == List.filled(3, messages[0]) and user.table == importer().table
}

fn Unit.use_with<E>(edit self, convert: fn(Form, Translation) -> Form fails E) {
  lib().import_all(edit @source, edit @table, set([1]), convert)
}

test "a caller can pass on a conversion whose type names none of an import's failures" {
  var user = importer()
  expect user.use_with((value, translation) => translation.fragment(value)) succeeds
}

test "two choices can share a name only if they have one original" {
  module =
    lib_unit().seal("lib", [("a", id("or", [1])), ("b", id("or", [1])), ("c", id("tmp", [1]))])
  var user = importer()
  expect user.import_chosen_fault(module, [1], [("a", "x"), ("c", "x")]) == `x{#1} is already bound`
  user.import_chosen(module, [1], [("a", "x"), ("b", "x"), ("a", "x")])
  expect user.table.size() == 5
}

test "choosing nothing only loads the module" {
  var user = importer()
  user.import_chosen(lib(), [1], [])
  expect user.binders() == `if{} or{#3} tmp{#1} tmp{#3}`
}

test "the importer's built-in stands in as a target and as an export" {
  var unit = lib_unit(), user = Unit(1)
  unit.table.alias(id("when", [1]), id("if", []))
  module = unit.seal("lib", [("if", id("if", [1])), ("when", id("when", [1]))])
  user.bind("branch", [1])
  user.table.alias(id("if", []), id("branch", [1]))
  user.import_all(module, [1])
  user.import_all(module, [])
  for binder in [id("if", []), id("if", [1]), id("when", []), id("when", [1]), id("when", [2])] {
    expect user.table.original(binder) == id("branch", [1])
  }
}

test "later changes never reach a module" {
  var unit = lib_unit(), first = importer(), second = importer()
  module = unit.seal("lib", [("or", id("or", [1]))])
  _ = unit.source.fresh()
  _ = unit.table.rebind(id("tmp", [1]), number(8))
  unit.bind("late", [1])
  first.import_all(module, [1])
  _ = first.table.rebind(id("tmp", [3]), number(9))

  second.import_all(module, [1])
  expect second.mark_count() == 5 and second.table.size() == 5
  expect second.table.get(id("tmp", [3])) == number(2)
}

fn base() -> Module<Form> {
  var unit = Unit(1)
  unit.bind("x", [1])
  unit.seal("base", [("x", id("x", [1]))])
}

// It has imported base under the last of its own marks.
fn user_of_base(mark_count: Int) -> Unit {
  var unit = Unit(mark_count)
  unit.import_all(base(), [mark_count])
  unit
}

fn module_a() -> Module<Form> { user_of_base(1).seal("a", [("x", id("x", [1]))]) }
fn module_b() -> Module<Form> { user_of_base(2).seal("b", [("x", id("x", [2]))]) }

test "a module that's reached by three routes is loaded once" {
  var program = Unit(1)
  for module in [module_a(), module_b(), base()] { program.import_all(module, [1]) }
  expect program.conversions == 1 and program.mark_count() == 5
  expect program.binders() == `x{#1} x{#2} x{#3} x{#5}`
  for held in [1, 2, 3, 5] {
    expect program.table.original(id("x", [held])) == id("x", [3])
  }
}

test "it's loaded once whichever route is first" {
  routes = [module_a(), module_b(), base()]
  var program = Unit(1)
  for at in each([0, 2, 1], [1, 0, 2], [1, 2, 0], [2, 0, 1], [2, 1, 0]) {
    program.import_all(routes[at], [1])
  }

  expect program.conversions == 1 and program.mark_count() == 5 and program.table.size() == 4
}

test "a module can't bind under loaded marks alone" {
  var a = user_of_base(1)
  match each(1..=3) {
    1 => a.bind("y", [2])
    2 => a.table.alias(id("y", [2]), id("x", [2]))
    else => a.import_chosen(base(), [2], [("x", "y")])
  }

  expect a.seal_fault([]) == `y{#2} belongs to another module`
}

test "a module can't replace a loaded binding or alias, even with its own value" {
  var a = user_of_base(1), program = Unit(1)
  program.import_all(module_a(), [1])
  _ = a.table.rebind(id("x", [2]), number(0))
  _ = program.table.rebind(id("x", [2]), number(0))
  expect a.seal_fault([]) == `x{#2} belongs to another module`
  expect program.seal_fault([]) == `x{#2} belongs to another module`
}

test "one own mark is enough, and two modules' marks aren't" {
  var a = user_of_base(1)
  a.bind("y", [1, 2])
  expect a.bind("x", [2]) fails AlreadyBound { .. }
  expect a.seal("a", []) succeeds

  a.import_all(module_b(), [1])
  a.bind("y", [2, 3])
  expect a.seal_fault([]) == `y{#2, #3} belongs to another module`
}

test "the marks that a failed import used up are the importer's own" {
  var unit = Unit(1)
  unit.bind("x", [1])
  expect unit.import_all_fault(base(), [1]) == `x{#1} is already bound`
  unit.bind("y", [2])
  expect unit.mark_count() == 2
  expect unit.seal("unit", []) succeeds
}

test "a module that differs from a loaded namesake is refused" {
  var user = importer(), other = lib_unit()
  var exports: List<(Str, Identifier)> = [("or", id("or", [1, 2]))]
  match each(1..=8) {
    1 => exports = []
    2 => exports = [("either", id("or", [1, 2]))]
    3 => exports = [("or", id("tmp", [1]))]
    4 => exports = [("or", id("or", [1]))]
    5 => _ = other.source.fresh()
    6 => other.bind("private", [1])
    7 => other.bind("built_in", [])
    else => other.table.alias(id("private", [1]), id("or", [1]))
  }

  user.import_all(lib(), [1])
  expect user.import_all_fault(other.seal("lib", exports), [1]) == "another module is named lib"
}

test "namesakes have to agree on what an alias is of" {
  var user = importer(), first = lib_unit(), second = lib_unit()
  first.table.alias(id("y", [1]), id("or", [1]))
  if each(true, false) {
    second.table.alias(id("y", [1]), id("tmp", [1]))
  } else {
    second.bind("y", [1])
  }

  user.import_all(first.seal("lib", []), [1])
  expect user.import_all_fault(second.seal("lib", []), [1]) == "another module is named lib"
}

test "namesakes can differ in their values and their order of binding" {
  var user = importer(), twin = Unit(3)
  twin.bind("or", [1], 7)
  twin.bind("tmp", [1], 8)
  twin.bind("if", [], 9)
  user.import_all(lib(), [1])
  before = copy user.table
  user.import_all(twin.seal("lib", [("or", id("or", [1, 2]))]), [1])
  expect user.table == before and user.conversions == 2
}

test "a namesake is refused when either is reached through another module" {
  other_base = Unit(1).seal("base", [])
  (first, second) = each((other_base, module_a()), (module_a(), other_base))
  var program = Unit(1)
  program.import_all(first, [1])
  expect program.import_all_fault(second, [1]) == "another module is named base"
}

test "namesakes have to agree on which of their marks were loaded" {
  var early = Unit(0), late = Unit(1), program = Unit(0)
  empty = Unit(1).seal("empty", [])
  early.import_all(empty, [])
  _ = early.source.fresh()
  late.import_all(empty, [])
  program.import_all(early.seal("a", []), [])
  expect program.import_all_fault(each(late, Unit(2)).seal("a", []), [])
    == "another module is named a"
}

test "a module that has loaded its own namesake can't be imported" {
  var program = each(Unit(1), user_of_base(1))
  expect program.import_all_fault(user_of_base(1).seal("base", []), [1])
    == "another module is named base"
}

test "the fault that's reported doesn't depend on the order of binding" {
  var trespasser = user_of_base(1)
  var needy = Unit(1)
  var binders = Unit(1)
  var values = Unit(1)
  var program = Unit(1)
  for at in each([1, 2, 3], [1, 3, 2], [2, 1, 3], [2, 3, 1], [3, 1, 2], [3, 2, 1]) {
    trespasser.bind("y{at}", [2])
    needy.bind("y{at}", [])
    binders.bind("y{at}", [10 - at])
    values.table.bind(id("y{at}", [1]), template(10 - at, 1))
  }

  expect trespasser.seal_fault([]) == `y1{#2} belongs to another module`
  expect program.import_all_fault(needy.seal("lib", []), [1]) == `y1{} is not bound`
  expect program.import_all_fault(binders.seal("lib", []), [1]) == "#9 is not a mark of lib"
  expect program.import_all_fault(values.seal("lib", []), [1]) == "#9 is not a mark of lib"
}

test "an exported built-in has one original, even by a route where it was an alias" {
  var unit = lib_unit(), middle = Unit(1), program = importer()
  unit.table.alias(id("when", [1]), id("if", []))
  inner = unit.seal("lib", [("when", id(each("when", "if"), [1]))])

  middle.bind("branch", [1])
  middle.table.alias(id("if", []), id("branch", [1]))
  middle.import_all(inner, [1])
  middle.table.alias(id("whenever", [1]), id("when", [1]))
  outer = middle.seal("middle", [("when", id(each("when", "whenever"), [1]))])

  (first, second) = each((inner, outer), (outer, inner))
  program.import_all(first, [1])
  program.import_all(second, [1])
  expect program.table.original(id("when", [1])) == id("if", [])
}

fn Unit.rebind(edit self, name: Str, numbers: [Int], value: Int) {
  expect @table.rebind(id(name, numbers), number(value)) is not none
}

fn Unit.expect_alias(self, binder: Identifier, original: Identifier, value: Int) {
  expect @table.resolve(binder) == Binding { binder, value: number(value), alias_of: original }
}

// It has handed out #1, and bound if{}.
fn unit_with_if() -> Unit {
  var unit = Unit(1)
  unit.bind("if", [])
  unit
}

// It exports `when`, an alias of if{}.
fn module_p() -> Module<Form> {
  var unit = unit_with_if()
  unit.table.alias(id("when", [1]), id("if", []))
  unit.seal("p", [("when", id("when", [1]))])
}

// It passes on p's `when`.
fn module_mid() -> Module<Form> {
  var unit = unit_with_if()
  unit.import_all(module_p(), [1])
  unit.seal("mid", [("when", id("when", [1]))])
}

// Its if{} is an alias of cond{}, which is 1.
fn program_with_cond() -> Unit {
  var program = Unit(1)
  program.bind("cond", [], 1)
  program.table.alias(id("if", []), id("cond", []))
  program
}

test "an alias of a built-in has one original by two routes, though the built-in is rebound" {
  var program = program_with_cond()
  program.import_all(module_p(), [1])
  program.rebind("if", [], 2)
  expect program.import_all(module_mid(), [1]) succeeds

  program.import_chosen(module_p(), [1], [("when", "a")])
  program.import_chosen(module_mid(), [1], [("when", "b")])
  for name in ["a", "b"] { program.expect_alias(id(name, [1]), id("cond", []), 1) }
  expect program.table.means_same(id("a", [1]), id("b", [1]))
  expect program.table.get(id("if", [])) == number(2)
}

test "an alias of an imported alias takes the original that its target has when it's loaded" {
  var unit = unit_with_if(), late = program_with_cond(), early = program_with_cond()
  unit.import_all(module_mid(), [1])
  unit.table.alias(id("provided", [1]), id("when", [1]))
  top = unit.seal("top", [("provided", id("provided", [1]))])

  late.import_all(module_p(), [1])
  late.rebind("if", [], 2)
  late.import_all(top, [1])
  late.expect_alias(id("provided", [1]), id("cond", []), 1)

  early.rebind("if", [], 2)
  for module in [module_p(), top] { early.import_all(module, [1]) }
  for name in ["when", "provided"] { early.expect_alias(id(name, [1]), id("if", []), 2) }
}

// It exports `y`, an alias of x, which is 7.
fn lib_of_y() -> Module<Form> {
  var unit = Unit(1)
  unit.bind("x", [1], 7)
  unit.table.alias(id("y", [1]), id("x", [1]))
  unit.seal("lib", [("y", id("y", [1]))])
}

fn user_of_y() -> Unit {
  var unit = Unit(1)
  unit.import_all(lib_of_y(), [1])
  unit
}

// It passes on lib's `y`.
fn module_re() -> Module<Form> { user_of_y().seal("re", [("y", id("y", [1]))]) }

test "a loaded alias that's been rebound is the original by a route that's loaded afterward" {
  var program = user_of_y()
  program.rebind("y", [2], 8)
  program.import_chosen(lib_of_y(), [1], [("y", "a")])
  program.import_chosen(module_re(), [1], [("y", "b")])
  for name in ["a", "b"] { program.expect_alias(id(name, [1]), id("y", [2]), 8) }
  program.expect_alias(id("y", [1]), id("x", [2]), 7)
}

test "an alias that was loaded before its target was rebound keeps its original" {
  var program = user_of_y()
  program.import_all(module_re(), [1])
  program.rebind("y", [2], 8)
  program.import_chosen(lib_of_y(), [1], [("y", "a")])
  program.import_chosen(module_re(), [1], [("y", "b")])
  program.expect_alias(id("a", [1]), id("y", [2]), 8)
  program.expect_alias(id("b", [1]), id("x", [2]), 7)
}

test "namesakes have to agree on which of another module's aliases they pass on" {
  var other = Unit(1), program = Unit(1)
  other.import_chosen(lib_of_y(), [1], [])
  target = each("x", "y")
  other.table.alias(id("y", [1]), id(target, [2]))
  namesake = other.seal("re", [("y", id("y", [1]))])

  program.import_all(module_re(), [1])
  if target == "y" {
    expect program.import_all(namesake, [1]) succeeds
  } else {
    expect program.import_all_fault(namesake, [1]) == "another module is named re"
  }
}

test "of two loaded aliases that are already bound, the first is reported, and not its target" {
  var program = Unit(1)
  for held in [3, 2] { program.bind("y", [held]) }
  expect program.import_all_fault(module_re(), [1]) == `y{#2} is already bound`
}

test "an export's alias can be removed, and imported again without loading" {
  var unit = Unit(1), user = Unit(1)
  unit.bind("or", [1], 7)
  module = unit.seal("lib", [("or", id("or", [1]))])
  user.import_all(module, [1])
  expect user.table.remove(id("or", [1])) == number(7)
  :unbound(unbound) = user.table.lookup(id("or", [1])) else panic("its alias is gone")
  expect "{unbound}" == `or{#1} is unbound: or{#2} also needs {#2}`

  user.import_all(module, [1])
  expect user.mark_count() == 2 and user.conversions == 1
  expect user.table.original(id("or", [1])) == id("or", [2])

  _ = user.table.remove(id("or", [1]))
  user.bind("or", [1], 8)
  expect user.table.size() == 2
}

test "a removal changes what's sealed afterward, and not what was sealed before" {
  var unit = Unit(1), first = Unit(1), second = Unit(1)
  unit.bind("a", [1])
  unit.bind("b", [1])
  exports: List<(Str, Identifier)> = [("a", id("a", [1])), ("b", id("b", [1]))]
  module = unit.seal("m", exports)
  _ = unit.table.remove(id("b", [1]))
  expect unit.seal_fault(exports) == `b{#1} is unbound`

  first.import_all(module, [1])
  second.import_all(unit.seal("m", exports[..1]), [1])
  expect first.table.size() == 4 and second.table.size() == 2
}

test "a module's private name can't be removed, or the importer's would capture it" {
  var user = importer()
  user.bind("tmp", [], 103)
  user.import_all(lib(), [1])
  if each(false, true) { _ = user.table.rebind(id("tmp", [3]), number(9)) }
  expect removal_fault(edit user.table, id("tmp", [3])) == `tmp{#3} is needed by an imported module`
  expect user.table.resolve(id("tmp", [3, 5]))?.binder == id("tmp", [3])
}

test "a loaded original's aliases are reported first, and it stays once they're gone" {
  var user = user_of_base(1)
  expect removal_fault(edit user.table, id("x", [2])) == `x{#2} still has the alias x{#1}`
  _ = user.table.remove(id("x", [1]))
  expect removal_fault(edit user.table, id("x", [2])) == `x{#2} is needed by an imported module`
}

test "an alias that's one of a module's own bindings stays too" {
  var program = Unit(1)
  program.import_all(module_a(), [1])
  expect removal_fault(edit program.table, id("x", [2])) == `x{#2} is needed by an imported module`
  expect program.table.remove(id("x", [1])) == number(0)
}

test "a built-in can be removed unless a loaded module has it" {
  var middle = importer(), user = Unit(1)
  middle.import_all(lib(), [1])
  user.bind("branch", [1])
  if each(false, true) {
    user.table.alias(id("if", []), id("branch", [1]))
  } else {
    user.bind("if", [])
  }

  user.bind("unless", [], 5)
  user.import_all(each(lib(), middle.seal("middle", [])), [1])
  expect removal_fault(edit user.table, id("if", [])) == `if{} is needed by an imported module`
  expect user.table.remove(id("unless", [])) == number(5)
}

test "a failed import needs nothing, and a removed built-in is no longer asked for" {
  var user = importer(), unit = lib_unit()
  expect user.import_chosen_fault(lib(), [1], [("tmp", "tmp")]) == "lib does not export tmp"
  expect user.table.remove(id("if", [])) == number(101)
  expect user.import_all_fault(lib(), [1]) == `if{} is not bound`

  _ = unit.table.remove(id("if", []))
  expect user.import_all(unit.seal("lib", []), [1]) succeeds
}

test "removing a binding that belongs to another module lets the table be sealed" {
  var a = user_of_base(1)
  a.bind("y", [2])
  expect a.seal_fault([]) == `y{#2} belongs to another module`
  _ = a.table.remove(id("y", [2]))
  expect a.seal("a", []) succeeds
}

test "a module needs every built-in that it was sealed with" {
  var unit = Unit(1), program = Unit(1)
  for name in ["cond", "if", "print"] { unit.bind(name, []) }
  unit.bind("or", [1])
  module = unit.seal("lib", [("or", id("or", [1]))])

  for name in ["cond", "if"] { program.bind(name, []) }
  expect program.import_all_fault(module, [1]) == `print{} is not bound`
  expect program.table.size() == 2

  program.bind("print", [])
  expect program.import_all(module, [1]) succeeds
  for name in ["print", "if", "cond"] {
    expect removal_fault(edit program.table, id(name, []))
      == "{name}\{} is needed by an imported module"
  }
}
