import ./helpers { id }

test "an original's first alias is by name and then by marks, and nothing is left once they go" {
  in_order = [
    id("y", []),
    id("y", [2]),
    id("y", [2, 10]),
    id("y", [9]),
    id("y", [10]),
    id("z", [1]),
  ]
  (x, other) = (id("x", [1]), id("x", [2]))
  var index = AliasIndex.new()
  for at in each([0, 1, 2, 3, 4, 5], [5, 4, 3, 2, 1, 0], [3, 5, 0, 4, 2, 1]) {
    index.add(x, in_order[at])
  }

  index.add(other, id("a", []))
  for alias in in_order {
    expect index.first(x) == alias
    index.remove(x, alias)
  }

  expect index.first(x) is none and index.first(other) == id("a", [])
  expect index.by_original.keys() == [other]
}
