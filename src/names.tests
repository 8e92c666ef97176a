import ./helpers { id }

// Binds x under each set of marks, to that set's position.
fn table_of(sets: [List<Int>]) -> NameTable<Int> {
  var names = NameTable<Int>.new()
  for position, numbers in sets { names.bind(id("x", numbers), position) }
  names
}

test "the innermost binding that the reference can see wins" {
  names = table_of([[1, 2], [], [1, 2, 3], [1]])
  expect names.resolve(id("x", [1, 2, 4])) == Binding { binder: id("x", [1, 2]), value: 0 }
  expect names.resolve(id("x", [2, 3]))?.value == 1
  expect names.resolve(id("x", [1, 2, 3]))?.value == 2
  expect names.resolve(id("x", [1, 3]))?.value == 3
  expect names.resolve(id("y", [1, 2, 3])) is none
}

test "a tie is ambiguous, and a shadowed candidate isn't a rival" {
  reference = id("x", [1, 2, 3])
  ambiguous = Ambiguous { reference, rivals: [id("x", [1, 2]), id("x", [1, 3])] }
  expect table_of([[1], [1, 2], [1, 3]]).resolve(reference) fails ambiguous
  expect "{ambiguous}" == `x{#1, #2, #3} is ambiguous: it could be x{#1, #2} or x{#1, #3}`
}

test "being the largest candidate isn't enough" {
  expect table_of([[1, 2, 3], [4]]).resolve(id("x", [1, 2, 3, 4])) fails Ambiguous { .. }
}

test "a binding that includes both rivals settles it" {
  expect table_of([[1], [2], [1, 2]]).resolve(id("x", [1, 2, 3]))?.value == 2
}

test "bind refuses a duplicate, and rebind replaces it" {
  var names = table_of([[1, 2]])
  binder = id("x", [2, 1])
  expect names.bind(binder, 7) fails AlreadyBound { binder }
  expect "{AlreadyBound { binder }}" == `x{#1, #2} is already bound`
  expect names.rebind(binder, 8) == 0
  expect names.get(binder) == 8 and names.size() == 1
  expect names.get(id("x", [1, 2, 3])) is none
}
