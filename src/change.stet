// Additions, removals and flips of marks, as values that can be combined and applied later.

import ./marks { Mark, MarkSet }

// Any sequence of additions, removals and flips comes down to clearing some marks and then flipping
// some. An addition does both. So a Change grows with the marks that it affects, and not with the
// steps that made it.
pub type Change { cleared: MarkSet, flipped: MarkSet }

Change is Equal

// Whether a set has `mark` after this change, given whether it had it before.
pub spec fn Change.leaves(self, mark: Mark, had: Bool) -> Bool {
  (had and not @cleared.has(mark)) != @flipped.has(mark)
}

pub fn Change.nothing() -> Change {
  claim every mark: Mark {
    every had: Bool { result.leaves(mark, had) == had }
  }

  Change { cleared: MarkSet.new(), flipped: MarkSet.new() }
}

pub fn Change.add_all(set: MarkSet) -> Change {
  claim every mark: Mark {
    every had: Bool { result.leaves(mark, had) == (had or set.has(mark)) }
  }

  Change { cleared: set, flipped: set }
}

pub fn Change.remove_all(set: MarkSet) -> Change {
  claim every mark: Mark {
    every had: Bool { result.leaves(mark, had) == (had and not set.has(mark)) }
  }

  Change { cleared: set, flipped: MarkSet.new() }
}

pub fn Change.flip_all(set: MarkSet) -> Change {
  claim every mark: Mark {
    every had: Bool { result.leaves(mark, had) == (had != set.has(mark)) }
  }

  Change { cleared: MarkSet.new(), flipped: set }
}

pub fn Change.add(mark: Mark) -> Change { Change.add_all(MarkSet.of([mark])) }
pub fn Change.remove(mark: Mark) -> Change { Change.remove_all(MarkSet.of([mark])) }
pub fn Change.flip(mark: Mark) -> Change { Change.flip_all(MarkSet.of([mark])) }

// Returns one change that does this one and then `next`.
pub fn Change.then(self, next: Change) -> Change {
  claim every mark: Mark {
    every had: Bool {
      result.leaves(mark, had) == next.leaves(mark, @leaves(mark, had))
    }
  }

  Change { cleared: @cleared.union(next.cleared), flipped: next.applied_to(@flipped) }
}

pub fn Change.applied_to(self, set: MarkSet) -> MarkSet {
  claim every mark: Mark { result.has(mark) == @leaves(mark, set.has(mark)) }

  set.difference(@cleared).symmetric_difference(@flipped)
}

// The changes that are waiting around one place in a fragment, combined from the inside out. A walk
// edits it in place, since `then` would copy all the outer marks at each level.
internal type NestedChanges { cleared: Set<Mark>, flipped: Set<Mark> }

internal fn NestedChanges.new() -> NestedChanges {
  NestedChanges { cleared: Set(), flipped: Set() }
}

// Adds a change that's made before the others, and returns the part of it that they don't clear.
// To leave it again, pass that part to `toggle`.
internal fn NestedChanges.enter(edit self, inner: Change) -> Change {
  part = Change { cleared: @uncleared(inner.cleared), flipped: @uncleared(inner.flipped) }
  @toggle(part)
  part
}

internal fn NestedChanges.toggle(edit self, part: Change) {
  toggle_all(edit @cleared, part.cleared)
  toggle_all(edit @flipped, part.flipped)
}

internal fn NestedChanges.applied_to(self, set: MarkSet) -> MarkSet {
  @uncleared(set).symmetric_difference(MarkSet.of(@flipped.keys()))
}

fn NestedChanges.uncleared(self, set: MarkSet) -> MarkSet {
  MarkSet.of(set.list().filter(mark => not @cleared.has(mark)))
}

fn toggle_all(edit held: Set<Mark>, set: MarkSet) {
  for mark in set.list() {
    if not held.swap_remove(mark) { held.add(mark) }
  }
}

// Applying a combined change is the same as applying its two halves in turn.
pub proof fn combined_is_in_turn(set: MarkSet, first: Change, next: Change) {
  claim first.then(next).applied_to(set) == next.applied_to(first.applied_to(set))

  marks.same_marks_are_equal(
    first.then(next).applied_to(set),
    next.applied_to(first.applied_to(set)),
  )
}

// Two changes that always have the same effect are equal.
pub proof fn same_effect_is_equal(a: Change, b: Change) {
  require every mark: Mark {
    a.leaves(mark, false) == b.leaves(mark, false) and a.leaves(mark, true) == b.leaves(mark, true)
  }

  claim a == b

  marks.same_marks_are_equal(a.flipped, b.flipped)
  marks.same_marks_are_equal(a.cleared, b.cleared)
}

// And only those are.
pub proof fn equal_is_same_effect(a: Change, b: Change, set: MarkSet) {
  claim if a == b { a.applied_to(set) == b.applied_to(set) }
}

pub proof fn then_is_associative(a: Change, b: Change, c: Change) {
  claim a.then(b.then(c)) == a.then(b).then(c)

  same_effect_is_equal(a.then(b.then(c)), a.then(b).then(c))
}
