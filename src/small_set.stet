// A set that allocates nothing until it has a second item. A table holds one or two for each
// binding, and most never get a second, so hash sets would take much of its memory.

pub type SmallSet<T: Owned + Key + Copy> = empty | one(T) | many(Box<Set<T>>)

pub fn SmallSet.size(self) -> Size {
  match self {
    :empty => 0
    :one(_) => 1
    :many(items) => items.size
  }
}

pub fn SmallSet.is_empty(self) -> Bool { @size() == 0 }

pub fn SmallSet.has(self, item: T) -> Bool {
  match self {
    :empty => false
    :one(only) => only == item
    :many(items) => items.has(item)
  }
}

// As in a Set, items are in the order that they were added, until one is removed.
pub fn SmallSet.item_at(self, at: Int) -> T? {
  claim if result is some(item) { @has(item) }
  claim (result is not none) == (0 <= at < @size())

  match self {
    :one(only) if at == 0 => only
    :many(items) if 0 <= at < items.size => items.key_at(at)
    else => none
  }
}

pub fn SmallSet.list(self) -> List<T> {
  claim every item: T { result.has(item) == @has(item) }
  claim result.all_distinct(item => item)

  match self {
    :empty => []
    :one(only) => [only]
    :many(items) => items.keys()
  }
}

pub fn SmallSet.list_where(self, keep: pure fn(T) -> Bool) -> List<T> {
  claim every item: T { result.has(item) == (@has(item) and keep(item)) }
  claim result.all_distinct(item => item)

  match self {
    :one(only) if keep(only) => [only]
    :many(items) => items.filter_map(item => if keep(item) { item } else { none })
    else => []
  }
}

// Returns the item that no other comes before, without copying the rest.
pub fn SmallSet.min_with(self, before: pure fn(T, T) -> Bool) -> T? {
  claim if result is some(first) { @has(first) }
  claim every item: T {
    if @has(item) { result is some(first) and not before(item, first) }
  }

  if self is :one(only) { return only }
  :many(items) = self else return none
  var first: T? = none
  for item in items {
    invariant if first is some(least) { items.has(least) }
    invariant every done in items.value {
      _rest.has(done) or (first is some(least) and not before(done, least))
    }

    if first is some(earlier) and not before(item, earlier) { continue }
    first = item
  }

  first
}

pub fn SmallSet.add(edit self, item: T) {
  claim every other: T { @has(other) == (other == item or (old self).has(other)) }

  match edit self {
    :empty => self = :one(item)
    :one(only) => self = :many(Box.of(Set.of([only, item])))
    :many(items) => items.add(item)
  }
}

pub fn SmallSet.swap_remove(edit self, item: T) {
  claim every other: T { @has(other) == (other != item and (old self).has(other)) }

  if edit self is :many(items) and items.size > 1 {
    items.swap_remove(item)
  } else if @has(item) {
    self = :empty
  }
}
