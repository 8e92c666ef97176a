import ./helpers { Few, id, set }

test "a binder isn't a candidate just because the reference has its newest mark" {
  var binders = Binders.new()
  binders.add(id("x", []))
  binders.add(id("x", [1, 3]))
  binders.add(id("x", [2, 3]))
  binders.add(id("y", [3]))
  expect binders.candidates(id("x", [2, 3])) == [set([]), set([2, 3])]
  expect binders.candidates(id("z", [2, 3])).is_empty() and binders.all_named("z").is_empty()
}

test "the buckets find what a scan does, once each" (bound: List<List<Few>>, held: List<Few>) {
  sets = Set.of(bound.map(numbers => set(numbers)))
  var binders = Binders.new()
  for marks in sets { binders.add(Identifier { name: "x", marks }) }

  found = binders.candidates(id("x", held))
  expect Set.of(found) == sets.filter(marks => set(held).includes(marks))
  expect Set.of(found).size == found.size
  expect Set.of(binders.all_named("x")) == sets and binders.all_named("x").size == sets.size
}
