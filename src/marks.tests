import ./helpers { Few, mark, set }

test "a source counts from #1" {
  var source = MarkSource.new()
  marks = [source.fresh(), source.fresh(), source.fresh()]
  expect "{marks}" == "[#1, #2, #3]"
}

test "a set ignores order and repeats" {
  expect set([3, 1, 3]) == set([1, 3])
  expect "{set([3, 1, 3])} {MarkSet.new()}" == `{#1, #3} {}`
}

test "a set's newest mark is the one that was made last" {
  var source = MarkSource.new()
  (first, second, third) = (source.fresh(), source.fresh(), source.fresh())
  expect MarkSet.of([second, third, first]).newest() == third
  expect MarkSet.new().newest() is none
}

test "a MarkSet behaves like a Set" (left: List<Few>, right: List<Few>, probe: Few) {
  (a, b) = (set(left), set(right))
  (plain_a, plain_b) = (Set.of(left.map(n => mark(n))), Set.of(right.map(n => mark(n))))

  expect a.size() == plain_a.size and a.is_empty() == plain_a.is_empty()
  expect a.has(mark(probe)) == left.has(probe)
  expect a.includes(b) == plain_a.has_all(plain_b)
  expect a.exceeds(b) == (plain_a.has_all(plain_b) and plain_a != plain_b)
  expect a.newest() == plain_a.keys().max()
  expect a.union(b).list() == plain_a.union(plain_b).keys().sorted()
  expect a.difference(b).list() == plain_a.difference(plain_b).keys().sorted()

  in_just_one = plain_a.union(plain_b).difference(plain_a.intersection(plain_b))
  expect a.symmetric_difference(b).list() == in_just_one.keys().sorted()
}
