// Runs the package on inputs far larger than the other tests' and checks its answers. The times are
// only printed.

import random
import scopesets {
  Choice, Export, Identifier, MarkSet, MarkSource, Module, NameTable, StillAliased, Syntax,
}
import ./shared/checks { check, timed }

// Each use has a mark of its own. The blocks around them all are marked afterward, so theirs are
// newer.
fn one_name_bound_by_many_macro_uses(count: Size, block_count: Size) {
  var marks = MarkSource.new(), names = NameTable<Int>.new()
  tmp = Identifier("tmp").add(marks.fresh())
  var binders = List.filled_by(count, _ => tmp.add(marks.fresh()))
  for _ in 0..block_count {
    block = marks.fresh()
    for edit binder in binders { binder = binder.add(block) }
  }

  for value, binder in binders { names.bind(binder, value) }
  for value, binder in binders {
    check(names.resolve(binder.add(marks.fresh()))?.value == value)
  }

  check(names.lookup(tmp) is :unbound(unbound) and unbound.near_misses.size == count)
}

// The same macro uses are copied into each of many blocks, so every mark is widely shared.
fn one_name_bound_under_each_pair(count: Size) {
  var marks = MarkSource.new(), names = NameTable<Int>.new()
  temporaries = List.filled_by(count, _ => Identifier("tmp").add(marks.fresh()))
  blocks = List.filled_by(count, _ => marks.fresh())
  binders = blocks.flat_map(block => temporaries.map(tmp => tmp.add(block)))
  for value, binder in binders { names.bind(binder, value) }
  for value, binder in binders { check(names.resolve(binder)?.value == value) }
}

// The block's eighth binding, which later ones are compared with, has the marks of all its uses.
fn one_name_bound_after_a_wide_binding(count: Size) {
  var marks = MarkSource.new(), names = NameTable<Int>.new()
  uses = List.filled_by(count, _ => marks.fresh())
  block = marks.fresh()
  tmp = Identifier("tmp").add(block)
  for value, use in uses {
    if value == 7 {
      names.bind(Identifier { ..tmp, marks: MarkSet.of(uses) }.add(block), -1)
    }

    names.bind(tmp.add(use), value)
  }

  for value, use in uses { check(names.resolve(tmp.add(use))?.value == value) }
}

// The reference is inside every block, and in none of their macro uses.
fn one_lookup_inside_crowded_blocks(depth: Size) {
  var marks = MarkSource.new(), names = NameTable<Int>.new(), reference = Identifier("tmp")
  names.bind(reference, -1)
  for level in 0..depth {
    temporaries = List.filled_by(9, _ => Identifier("tmp").add(marks.fresh()))
    block = marks.fresh()
    for tmp in temporaries { names.bind(tmp.add(block), level) }
    reference = reference.add(block)
  }

  check(names.resolve(reference)?.value == -1)
}

// Each level binds a name, refers to it, and marks the levels inside it.
fn nested_scopes(depth: Size, name_at: fn(Int) -> Text) {
  var body = Syntax<Int>.new(:atom(0))
  for level in reverse 0..depth {
    body = Syntax.new(:group([Syntax.new(:identifier(Identifier(name_at(level)))), body]))
  }

  var marks = MarkSource.new(), names = NameTable<Int>.new()
  for level in 0..depth {
    :group([name, inner]) = body.add(marks.fresh()).open() else panic("each level is a pair")
    binder = name.identifier() else panic("each level has a name")
    names.bind(binder, level)
    check(names.resolve(binder.add(marks.fresh()))?.value == level)
    body = inner
  }
}

fn many_flips_of_a_wide_fragment(count: Size) {
  var marks = MarkSource.new()
  x = Syntax<Int>.new(:identifier(Identifier("x")))
  original = Syntax<Int>.new(:group(List.filled(count, x))).add(marks.fresh())
  var fragment = original
  for _ in 0..count {
    mark = marks.fresh()
    fragment = fragment.flip(mark).flip(mark)
  }

  check(fragment == original)
}

fn a_deep_fragment(depth: Size) {
  var fragment = Syntax<Int>.new(:atom(0))
  for _ in 0..depth { fragment = Syntax.new(:group([fragment])) }
  check("{fragment}".size == 2 * depth + 1 and fragment != fragment.child(0))
}

fn many_rivals(count: Size) {
  var marks = MarkSource.new(), names = NameTable<Int>.new(), reference = Identifier("x")
  for value in 0..count {
    mark = marks.fresh()
    names.bind(Identifier("x").add(mark), value)
    reference = reference.add(mark)
  }

  check(names.lookup(reference) is :ambiguous(ambiguous) and ambiguous.rivals.size == count)
}

fn many_near_misses_bound_in_no_order(count: Size) {
  var marks = MarkSource.new(), names = NameTable<Int>.new(), rng = random.new(1)
  binders = List.filled_by(count, _ => Identifier("x").add(marks.fresh()))
  var shuffled = copy binders
  rng.shuffle(edit shuffled)
  for value, binder in shuffled { names.bind(binder, value) }

  :unbound(unbound) = names.lookup(Identifier("x")) else panic("x has no candidate")
  check(unbound.near_misses.map(miss => miss.binder) == binders)
}

// The name is inside `depth` groups, each with an origin of its own.
fn buried(name: Identifier, depth: Size) -> Syntax<Int> {
  var fragment = Syntax<Int>.new(:identifier(name))
  for level in 0..depth { fragment = Syntax.new(:group([fragment]), origin: level) }
  fragment
}

// Each binding has a mark and an export of its own, and the first holds a deep template.
fn wide_module(count: Size, depth: Size) -> Module<Syntax<Int>> {
  var marks = MarkSource.new(), names = NameTable<Syntax<Int>>.new(), exports = List<Export>()
  for index in 0..count {
    reference = Identifier("x").add(marks.fresh())
    names.bind(reference, buried(reference, if index == 0 { depth } else { 0 }))
    exports.push(Export { public_name: "x{index}", reference })
  }

  Module.seal("wide", marks, names, exports)
}

fn a_large_module(count: Size, depth: Size) {
  var marks = MarkSource.new(), names = NameTable<Syntax<Int>>.new()
  top = MarkSet.of([marks.fresh()])
  wide_module(count, depth).import_all(edit marks, edit names, top, (form, to) => to.fragment(form))
  check(names.size() == 2 * count)
  for index in 0..count {
    found = names.resolve(Identifier { name: "x{index}", marks: top }) else panic("it's exported")
    check("{found.original()}" == "x\{#{index + 2}}")
    check(found.value == buried(found.original(), if index == 0 { depth } else { 0 }))
  }
}

fn a_template_marked_at_every_level(depth: Size) {
  var marks = MarkSource.new(), names = NameTable<Syntax<Int>>.new()
  reference = Identifier("x").add(marks.fresh())
  var template = buried(reference, 0)
  for _ in 0..depth {
    template = Syntax<Int>.new(:group([template])).add(marks.fresh())
  }

  names.bind(reference, template)

  module = Module.seal("deep", marks, names, [Export { public_name: "y", reference }])
  module.import_all(edit marks, edit names, MarkSet.new(), (form, to) => to.fragment(form))

  // Opening every level would take far longer than the import, so this only checks the counts.
  check(names.size() == 3 and "{marks.fresh()}" == "#{2 * depth + 3}")
}

fn one_module_imported_in_many_scopes(count: Size, scope_count: Size) {
  var marks = MarkSource.new(), names = NameTable<Syntax<Int>>.new()
  module = wide_module(count, 0)
  choices = [Choice { public_name: "x0", local_name: "y" }]
  for _ in 0..scope_count {
    scope = MarkSet.of([marks.fresh()])
    module.import_chosen(edit marks, edit names, scope, choices, (form, to) => to.fragment(form))
  }

  check(names.size() == count + scope_count)
}

// Each binding has a mark of its own, and a newer one that they all share.
fn one_name_removed_from_a_block(count: Size) {
  var marks = MarkSource.new(), names = NameTable<Int>.new(), rng = random.new(1)
  temporaries = List.filled_by(count, _ => Identifier("tmp").add(marks.fresh()))
  block = marks.fresh()
  binders = temporaries.map(tmp => tmp.add(block))
  for value, binder in binders { names.bind(binder, value) }

  half = count / 2
  for value in 0..half { check(names.remove(binders[value]) == value) }
  for value, binder in binders {
    winner = names.resolve(binder)
    check(if value < half { winner is none } else { winner?.binder == binder })
  }

  var rest = List.filled_by(count - half, i => half + i)
  rng.shuffle(edit rest)
  for value in rest { check(names.remove(binders[value]) == value) }
  check(names.size() == 0)
}

// These sets are all made of the same few marks, so thousands of them share each bucket.
fn every_subset_removed(mark_count: Size) {
  var marks = MarkSource.new()
  var names = NameTable<Int>.new()
  var binders: List<Identifier> = [Identifier("x")]
  for _ in 0..mark_count {
    mark = marks.fresh()
    binders += binders.map(binder => binder.add(mark))
  }

  for value, binder in binders { names.bind(binder, value) }
  for value, binder in reverse binders { check(names.remove(binder) == value) }
  check(names.size() == 0)
}

// Returns the alias that keeps an original from being removed.
fn obstacle(edit names: NameTable<Int>, original: Identifier) -> Identifier {
  _ = names.remove(original) catch StillAliased(refusal) { return refusal.alias }
  panic("it was removed")
}

fn aliased_bindings_removed(count: Size) {
  var marks = MarkSource.new(), names = NameTable<Int>.new()
  pairs = List.filled_by(count, _ => {
    mark = marks.fresh()
    (Identifier("x").add(mark), Identifier("y").add(mark))
  })

  for value, (original, alias) in pairs {
    names.bind(original, value)
    names.alias(alias, original)
  }

  for value, (original, alias) in pairs {
    check(obstacle(edit names, original) == alias)
    check(names.remove(alias) == value and names.remove(original) == value)
  }

  check(names.size() == 0)
}

// The first few are found by asking, and each refusal reads all that are left.
fn many_aliases_of_one_removed(count: Size, asked_count: Size) {
  var marks = MarkSource.new(), names = NameTable<Int>.new()
  original = Identifier("x")
  aliases = List.filled_by(count, _ => Identifier("y").add(marks.fresh()))
  names.bind(original, 7)
  for alias in aliases { names.alias(alias, original) }
  for at, alias in aliases {
    if at < asked_count { check(obstacle(edit names, original) == alias) }
    check(names.remove(alias) == 7)
  }

  check(names.remove(original) == 7 and names.size() == 0)
}

fn main() {
  timed("1,000,000 bindings of one name", () => one_name_bound_by_many_macro_uses(1_000_000, 0))
  timed("the same, in one newer block", () => one_name_bound_by_many_macro_uses(1_000_000, 1))
  timed("the same, after a wide binding", () => one_name_bound_after_a_wide_binding(1_000_000))
  timed("1,000 macro uses in each of 1,000 blocks", () => one_name_bound_under_each_pair(1_000))
  timed("a lookup inside 10,000 crowded blocks", () => one_lookup_inside_crowded_blocks(10_000))
  timed("10,000 nested scopes", () => nested_scopes(10_000, level => "x{level}"))
  timed("1,000 nested scopes that bind one name", () => nested_scopes(1_000, _ => "x"))
  timed(
    "1,000,000 identifiers, flipped 2,000,000 times",
    () => many_flips_of_a_wide_fragment(1_000_000),
  )
  timed("a fragment 1,000,000 deep", () => a_deep_fragment(1_000_000))
  timed("10,000 rivals", () => many_rivals(10_000))
  timed("1,000,000 near misses, shuffled", () => many_near_misses_bound_in_no_order(1_000_000))
  timed("a module of 100,000 exports, one 100,000 deep", () => a_large_module(100_000, 100_000))
  timed(
    "100 imports from as large a module",
    () => one_module_imported_in_many_scopes(100_000, 100),
  )
  timed(
    "a template with a mark at each of 100,000 levels",
    () => a_template_marked_at_every_level(100_000),
  )
  timed("200,000 bindings in one block, removed", () => one_name_removed_from_a_block(200_000))
  timed("100,000 bindings with an alias each, removed", () => aliased_bindings_removed(100_000))
  timed("every subset of 18 marks, removed", () => every_subset_removed(18))
  timed(
    "1,000,000 aliases of one binding, removed",
    () => many_aliases_of_one_removed(1_000_000, 1),
  )
  timed(
    "10,000 such aliases, each named by a refusal",
    () => many_aliases_of_one_removed(10_000, 10_000),
  )
}
