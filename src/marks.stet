// Scope marks, and sets of them.

// Stands for one scope, such as the body of a `let` or one use of a macro. It prints as `#3`.
pub type Mark { number: Int }

Mark is Equal, Ordered

Mark is Shown {
  fn text(self) -> Text { "#{@number}" }
}

// Hands out marks. Every source counts from #1, so give each program and each module just one, of
// its own. It's unique because a copy would hand out the same marks again.
pub unique type MarkSource { issued: Int }
  // No method, even one that's added later, makes it forget a mark that it has handed out.
  claim every method {
    every mark: Mark {
      if (old self).has_issued(mark) { @has_issued(mark) }
    }
  }

pub fn MarkSource.new() -> MarkSource { MarkSource { issued: 0 } }

// Returns a mark that this source has never returned before. Newer marks are greater.
pub fn MarkSource.fresh(edit self) -> Mark {
  claim @has_issued(result) and not (old self).has_issued(result)
  claim every mark: Mark {
    if (old self).has_issued(mark) { mark < result }
  }

  @issued += 1
  Mark { number: @issued }
}

internal fn MarkSource.issued_count(self) -> Int { @issued }

// Returns the marks that it has handed out, oldest first.
internal fn MarkSource.issued_marks(self) -> List<Mark> {
  var issued = List<Mark>()
  for before in 0..@issued { issued.push(Mark { number: before + 1 }) }
  issued
}

pub spec fn MarkSource.has_issued(self, mark: Mark) -> Bool { mark.number <= @issued }

// An immutable set of marks, whose copies share their memory. It prints as `{#1, #3}`.
pub type MarkSet { numbers: Frozen<List<Int>> }
  claim is_rising(@numbers)

MarkSet is Equal

MarkSet is Shown {
  fn text(self) -> Text { "\{{@list().map(mark => "{mark}").join(", ")}}" }
}

spec fn is_rising(numbers: [Int]) -> Bool {
  every j in 0..numbers.size {
    every i in 0..j { numbers[i] < numbers[j] }
  }
}

pub fn MarkSet.new() -> MarkSet {
  claim every mark: Mark { not result.has(mark) }

  MarkSet { numbers: Frozen.of([]) }
}

// The marks can be in any order, and can repeat.
pub fn MarkSet.of(marks: [Mark]) -> MarkSet {
  claim every mark: Mark { result.has(mark) == marks.has(mark) }

  var numbers = marks.map(mark => mark.number)
  numbers.sort()
  numbers.dedup()
  MarkSet { numbers: Frozen.of(numbers) }
}

pub fn MarkSet.size(self) -> Size { @numbers.size }

pub fn MarkSet.is_empty(self) -> Bool {
  claim result == (@newest() is none)

  @numbers.is_empty()
}

pub fn MarkSet.has(self, mark: Mark) -> Bool {
  claim result == @numbers.has(mark.number)

  @numbers.get(@numbers.partition_point(number => number < mark.number)) == mark.number
}

// Returns the marks, oldest first.
pub fn MarkSet.list(self) -> List<Mark> {
  claim every mark: Mark { result.has(mark) == @has(mark) }
  claim every i in 1..result.size { result[i - 1] < result[i] }
  claim result.size == @size()

  @numbers.map(number => Mark { number })
}

// Returns the mark that was made last, or none if the set is empty.
pub fn MarkSet.newest(self) -> Mark? {
  claim if result is some(newest) { @has(newest) }
  claim every mark: Mark {
    if @has(mark) { result is some(newest) and mark <= newest }
  }

  Mark { number: try @numbers.last() }
}

// Whether this set has every mark of `other`.
pub fn MarkSet.includes(self, other: MarkSet) -> Bool {
  claim result == every mark: Mark {
    if other.has(mark) { @has(mark) }
  }

  var at = 0
  for number in other.numbers {
    while at < @numbers.size and @numbers[at] < number { at += 1 }
    if @numbers.get(at) != number {
      prove other.has(Mark { number }) and not @has(Mark { number })
      return false
    }
  }

  true
}

// Whether this set has every mark of `other`, and more.
pub fn MarkSet.exceeds(self, other: MarkSet) -> Bool {
  claim result == (@includes(other) and self != other)

  proof superset_is_larger(self, other)
  @size() > other.size() and @includes(other)
}

// Whether this set is listed before `other`. Their marks are read oldest first, and at the first
// difference, the set that has the older mark or has run out comes first. It isn't `<`, which
// callers could take for a test of inclusion.
internal fn MarkSet.precedes(self, other: MarkSet) -> Bool {
  claim result == any at in 0..other.size() {
    at <= @size()
      and @numbers[..at] == other.numbers[..at]
      and (at == @size() or @numbers[at] < other.numbers[at])
  }

  @numbers < other.numbers
}

pub fn MarkSet.union(self, other: MarkSet) -> MarkSet {
  claim every mark: Mark { result.has(mark) == (@has(mark) or other.has(mark)) }

  @merge(other, :union)
}

pub fn MarkSet.difference(self, other: MarkSet) -> MarkSet {
  claim every mark: Mark { result.has(mark) == (@has(mark) and not other.has(mark)) }

  @merge(other, :difference)
}

pub fn MarkSet.symmetric_difference(self, other: MarkSet) -> MarkSet {
  claim every mark: Mark { result.has(mark) == (@has(mark) != other.has(mark)) }

  @merge(other, :symmetric_difference)
}

// Returns the sets in the order that a lookup lists them.
internal fn in_order(take sets: List<MarkSet>) -> List<MarkSet> {
  proved require sets.all_distinct(set => set)
  claim every set: MarkSet { result.has(set) == (old sets).has(set) }
  claim result.strictly_sorted((a, b) => a.precedes(b))

  // Sorting needs `precedes` to be a strict total order.
  prove every a in sets {
    every b in sets {
      every c in sets {
        not (a.precedes(b) and b.precedes(a))
          and (a.precedes(b) or b.precedes(a) or a == b)
          and (not a.precedes(c) or a.precedes(b) or b.precedes(c))
      }
    }
  }

  sets.sort_with((a, b) => a.precedes(b))
  sets
}

// Two sets with the same marks are equal, however they were made.
pub proof fn same_marks_are_equal(a: MarkSet, b: MarkSet) {
  require every mark: Mark { a.has(mark) == b.has(mark) }
  claim a == b

  prove every number in a.numbers { a.has(Mark { number }) and b.numbers.has(number) }
  prove every number in b.numbers { b.has(Mark { number }) and a.numbers.has(number) }

  // There's only one way to list the same numbers in rising order.
  same_members_sorted(a.numbers.value, b.numbers.value, (x, y) => x < y)
}

// A set is larger than any other that it includes.
pub proof fn superset_is_larger(outer: MarkSet, inner: MarkSet) {
  claim if outer.includes(inner) { outer.size() > inner.size() or outer == inner }

  if outer.includes(inner) {
    prove every number in inner.numbers { inner.has(Mark { number }) and outer.numbers.has(number) }
    pigeonhole(inner.numbers.value, number => number, outer.numbers.value)
    if outer.size() == inner.size() { same_marks_are_equal(outer, inner) }
  }
}

// Every merge keeps what only its left side has, so they differ in these two columns.
table Merge            | keeps_shared: Bool | keeps_right_only: Bool {
  union                | true               | true
  difference           | false              | false
  symmetric_difference | false              | true
}

spec fn Merge.keeps(self, in_left: Bool, in_right: Bool) -> Bool {
  if in_left { not in_right or @keeps_shared } else { in_right and @keeps_right_only }
}

fn MarkSet.merge(self, other: MarkSet, how: Merge) -> MarkSet {
  claim every mark: Mark { result.has(mark) == how.keeps(@has(mark), other.has(mark)) }

  // These cases let the identifiers of a fragment share one set.
  if other.is_empty() { return self }
  if @is_empty() {
    return if how.keeps_right_only { other } else { self }
  }

  MarkSet { numbers: Frozen.of(merge_rising(@numbers, other.numbers, how)) }
}

fn merge_rising(left: [Int], right: [Int], how: Merge) -> List<Int> {
  proved require is_rising(left) and is_rising(right)
  claim is_rising(result)
  claim every n: Int { result.has(n) == how.keeps(left.has(n), right.has(n)) }

  var merged = List<Int>(), i = 0, j = 0
  merged.reserve(left.size + if how.keeps_right_only { right.size } else { 0 })
  while i < left.size or j < right.size {
    invariant every n: Int {
      merged.has(n)
        == (how.keeps(left.has(n), right.has(n))
          and is_before(n, left, i)
          and is_before(n, right, j))
    }

    invariant every k in 0..i { is_before(left[k], right, j) }
    invariant every k in 0..j { is_before(right[k], left, i) }
    decreases left.size - i + right.size - j

    if j == right.size or (i < left.size and left[i] < right[j]) {
      merged.push(left[i])
      i += 1
    } else if i == left.size or right[j] < left[i] {
      if how.keeps_right_only { merged.push(right[j]) }
      j += 1
    } else {
      if how.keeps_shared { merged.push(left[i]) }
      i += 1
      j += 1
    }
  }

  merged
}

// Whether a walk that has reached `at` in a rising list has left `n` behind.
spec fn is_before(n: Int, numbers: [Int], at: Int) -> Bool {
  if numbers.get(at) is some(next) { n < next } else { true }
}
