// Builds long chains of modules, and checks their answers and how their times grow. Times are only
// judged against one another, so a slow machine passes too.

import scopesets { Export, Identifier, MarkSet, MarkSource, Module, NameTable }
import ./shared/checks { check, time_of, timed }

// Each module hands out `mark_count` marks, imports the `reach` modules before it, and exports one
// name. `owner_of` says which module binds that name, to its own index.
fn chain(
  count: Size,
  mark_count: Size,
  reach: Size,
  owner_of: fn(Int) -> Int,
) -> List<Module<Int>> {
  var modules = List<Module<Int>>()
  for index in 0..count {
    var marks = MarkSource.new(), names = NameTable<Int>.new()
    owner = owner_of(index)
    reference = Identifier("x{owner}").add(marks.fresh())
    for _ in 1..mark_count { _ = marks.fresh() }
    if owner == index { names.bind(reference, index) }
    for module in modules.last_items(reach) {
      module.import_all(edit marks, edit names, reference.marks, (value, _) => value)
    }

    check(names.get(reference) == owner)
    exports = [Export { public_name: reference.name, reference }]
    modules.push(Module.seal("m{index}", marks, names, exports))
  }

  modules
}

// Each exports a name of its own. Even with a reach of two, the routes to the first grow as the
// Fibonacci numbers do.
fn ladder(count: Size, mark_count: Size, reach: Size) -> List<Module<Int>> {
  chain(count, mark_count, reach, index => index)
}

// Each passes on the first one's name, so the last holds a chain of aliases of aliases.
fn relay(count: Size) -> List<Module<Int>> {
  chain(count, mark_count: 1, reach: 1, owner_of: _ => 0)
}

fn a_ladder_of_modules(count: Size, mark_count: Size, reach: Size, binding_count: Size) {
  modules = ladder(count, mark_count, reach)
  var marks = MarkSource.new(), names = NameTable<Int>.new(), converted = List<Int>()
  top = MarkSet.of([marks.fresh()])
  modules[count - 1].import_all(edit marks, edit names, top, (value, _) => {
    converted.push(value)
    value
  })

  check(converted.sorted() == List.filled_by(count, index => index))
  check(names.size() == binding_count and "{marks.fresh()}" == "#{count * mark_count + 2}")
}

// Both ladders hold the same marks, so five imports each should take about five times as long.
fn five_imports_against_one() {
  one = time_of(() => a_ladder_of_modules(400, 100, 1, 800))
  five = time_of(() => a_ladder_of_modules(400, 100, 5, 2_386))
  Console.print(
    "400 modules of 100 marks, importing one or five each: {one.ms()} or {five.ms()} ms"
  )
  if five > one * 15 { panic("too slow") }
}

// How long it takes to load a module and then import it again, at the best of a few tries.
fn time_to_import_twice(module: Module<Int>) -> Duration {
  times = List.filled_by(5, _ => time_of(() => {
    var marks = MarkSource.new(), names = NameTable<Int>.new()
    top = MarkSet.of([marks.fresh()])
    for _ in 0..2 {
      module.import_all(edit marks, edit names, top, (value, _) => value)
    }
  }))

  times.min() else panic("it was tried")
}

// Each module holds all those before it. An import of one that holds 20 times as many should take
// about 20 times as long, and not 400.
fn imports_grow_with_their_module(modules: [Module<Int>]) {
  small = time_to_import_twice(modules[modules.size / 20 - 1])
  large = time_to_import_twice(modules[modules.size - 1])
  if large > small * 100 {
    Console.print("a module took {small} to import, and one 20 times as large took {large}")
    panic("too slow")
  }
}

fn main() {
  timed("40 modules that each import the last two", () => a_ladder_of_modules(40, 1, 2, 118))
  timed("400 such modules", () => a_ladder_of_modules(400, 1, 2, 1_198))
  timed("200 of 100 marks that each import five", () => a_ladder_of_modules(200, 100, 5, 1_186))
  five_imports_against_one()
  for (count, mark_count, reach) in [(1_600, 1, 2), (400, 20, 1), (400, 5, 10)] {
    timed(
      "{count} modules of {mark_count.with_noun("mark", "marks")} that each import {reach}",
      () => imports_grow_with_their_module(ladder(count, mark_count, reach)),
    )
  }

  timed("800 modules that pass on one name", () => imports_grow_with_their_module(relay(800)))
}
