import random
import ./helpers { Few, id, mark, set }

test "a binder isn't a candidate just because the reference has its newest mark" {
  var binders = Binders.new()
  binders.add(id("x", []))
  binders.add(id("x", [1, 3]))
  binders.add(id("x", [2, 3]))
  binders.add(id("y", [3]))
  expect binders.candidates(id("x", [2, 3])) == [set([]), set([2, 3])]
  expect binders.candidates(id("z", [2, 3])).is_empty() and binders.all_named("z").is_empty()
}

test "the buckets find what a scan does, once each" (bound: List<List<Few>>, held: List<Few>) {
  sets = Set.of(bound.map(numbers => set(numbers)))
  var binders = Binders.new()
  for marks in sets { binders.add(Identifier { name: "x", marks }) }

  found = binders.candidates(id("x", held))
  expect Set.of(found) == sets.filter(marks => set(held).includes(marks))
  expect Set.of(found).size == found.size
  expect Set.of(binders.all_named("x")) == sets and binders.all_named("x").size == sets.size
}

// The generated cases above seldom crowd a bucket, so this binds every set of seven marks.
test "crowded buckets find what a scan does, whatever the order of binding" {
  step = each(1, 37, 127)
  sets = List.filled_by(128, i => {
    set([1, 2, 3, 4, 5, 6, 7].filter(number => (((i * step) >> (number - 1)) & 1) == 1))
  })

  var binders = Binders.new()
  for marks in sets { binders.add(Identifier { name: "x", marks }) }
  for held in sets {
    found = binders.candidates(Identifier { name: "x", marks: held })
    expected = sets.filter(marks => held.includes(marks))
    expect Set.of(found) == Set.of(expected) and found.size == expected.size
  }
}

test "crowded buckets find what a scan does as sets come and go" (seed: u32) {
  // They share their newest mark, so most are filed under pairs.
  all = List.filled_by(32, i => set([1, 2, 3, 4, 5].filter(n => ((i >> (n - 1)) & 1) == 1) + [6]))
  var rng = random.new(seed), binders = Binders.new(), filed = Set<MarkSet>()
  for is_adding in [true, false, true, false] {
    for _ in 0..rng.below(60) {
      marks = all[rng.below(all.size)]
      if not is_adding {
        filed.swap_remove(marks)
        binders.remove(Identifier { name: "x", marks })
      } else if filed.add(marks) {
        binders.add(Identifier { name: "x", marks })
      }
    }

    expect Set.of(binders.all_named("x")) == filed and binders.all_named("x").size == filed.size
    for held in all {
      found = binders.candidates(Identifier { name: "x", marks: held })
      expected = filed.filter(marks => held.includes(marks))
      expect Set.of(found) == expected and found.size == expected.size
    }
  }

  for marks in filed { binders.remove(Identifier { name: "x", marks }) }
  expect binders.by_name.is_empty()
}

test "a block's later bindings are still found once its first few are removed" {
  var binders = Binders.new()
  binders.add(id("x", []))
  for use in 1..=20 { binders.add(id("x", [use, 21])) }
  for use in 1..=20 {
    expect binders.candidates(id("x", [use, 21])) == [set([]), set([use, 21])]
    binders.remove(id("x", [use, 21]))
    expect binders.candidates(id("x", [use, 21])) == [set([])]
  }

  expect binders.by_name["x"].keys() == [Label.unmarked]
}

// Binds x under each set, and returns how many sets a lookup of each has to read. Unlike a time,
// that's the same on every machine.
fn sets_read(bound: [List<Int>]) -> List<Int> {
  var binders = Binders.new()
  for numbers in bound { binders.add(id("x", numbers)) }
  buckets = binders.by_name["x"]
  bound.map(numbers => {
    labels_to_read(buckets, set(numbers)).sum(label => bucket(buckets, label).size())
  })
}

fn most_sets_read(bound: [List<Int>]) -> Int {
  sets_read(bound).max() else panic("something was bound")
}

test "a lookup doesn't read the bindings of other macro uses" {
  // Each use's own mark, from #101 up, is older or newer than the marks that they all share.
  older = List.filled_by(each(0, 1, 20), i => 1 + i)
  newer = List.filled_by(each(0, 1, 20), i => 301 + i)
  bound = List.filled_by(100, i => older + [101 + i] + newer)
  expected = if newer.is_empty() { 1 } else { 9 }  // The first eight in the block, and its own.
  expect most_sets_read(bound) == expected
  expect most_sets_read(bound.reversed()) == expected
}

test "lookups stay short when the same macro uses are copied into three blocks" {
  var bound = List<List<Int>>()
  for block in 101..=103 {
    for use in 1..=100 { bound.push([use, block]) }
  }

  expect most_sets_read(bound) == 9
}

test "lookups stay short when a block's macro uses are in several older scopes" {
  var bound = List<List<Int>>()
  for use in 0..100 { bound.push([1 + use / 25, 11 + use, 201]) }

  // One binding of each scope may be filed under that scope's mark.
  expect most_sets_read(bound) == 10
}

test "a lookup inside many crowded blocks doesn't list every pair of their marks" {
  // Each block has nine macro uses, whose marks come just before its own.
  blocks = List.filled_by(30, i => 10 * (i + 1))
  var binders = Binders.new()
  for block in blocks {
    for use in block - 9..block { binders.add(id("x", [use, block])) }
  }

  expect labels_to_read(binders.by_name["x"], set(blocks)).size == 30
}

// A block's eighth binding has the marks of all its macro uses, and each other binding has one.
fn sets_read_after_a_wide_binding(use_count: Size) -> Int? {
  block = use_count + 1
  var bound: List<List<Int>> = List.filled_by(use_count, i => [1 + i, block])
  bound.insert(7, List.filled_by(block, i => 1 + i))
  sets_read(bound).last()
}

test "one binding with every use's mark doesn't make the other lookups read them all" {
  expect sets_read_after_a_wide_binding(200) == sets_read_after_a_wide_binding(100)
}
