import ./helpers { Few, Step, after_steps, id, mark }

expect "{Identifier.new("x")} {id("tmp", [3, 1])}" == `x{} tmp{#1, #3}`

test "a mark is added, removed or flipped, whether or not it's there" {
  x = id("x", [1])
  expect x.add(mark(1)) == x and x.add(mark(2)) == id("x", [1, 2])
  expect x.remove(mark(1)) == id("x", []) and x.remove(mark(2)) == x
  expect x.flip(mark(1)) == id("x", []) and x.flip(mark(2)) == id("x", [1, 2])
}

test "an identifier that's flipped twice is the same key" (start: List<Few>, number: Few) {
  x = id("x", start)
  expect Set.of([x]).has(x.flip(mark(number)).flip(mark(number)))
}

test "a combined change does what its steps do in turn" (start: List<Few>, steps: List<Step>) {
  var combined = Change.nothing()
  for step in steps { combined = combined.then(step.change()) }
  expect id("x", start).apply(combined) == id("x", after_steps(start, steps))
}

test "two flips leave nothing to carry around" {
  expect Change.flip(mark(1)).then(Change.flip(mark(1))) == Change.nothing()
}

test "changes with different effects aren't equal" {
  changes = [Change.nothing(), Change.add(mark(1)), Change.remove(mark(1)), Change.flip(mark(1))]
  (i, j) = (each(0..4), each(0..4))
  expect (changes[i] == changes[j]) == (i == j)
}
