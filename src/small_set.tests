import ./helpers { Few }

test "a small set agrees with a Set, and keeps nothing once it's emptied" (
  steps: List<(Bool, Few)>,
) {
  var small: SmallSet<Int> = :empty, plain = Set<Int>()
  for (is_adding, item) in steps {
    if is_adding {
      small.add(item)
      plain.add(item)
    } else {
      small.swap_remove(item)
      plain.swap_remove(item)
    }

    expect small.list() == plain.keys() and small.has(item) == is_adding
    for at in -1..=plain.size { expect small.item_at(at) == plain.keys().get(at) }
    expect small.list_where(held => held > 2) == plain.keys().filter(held => held > 2)
    expect small.min_with((a, b) => a < b) == plain.keys().min()
    expect (small is :empty) == plain.is_empty()
  }
}
