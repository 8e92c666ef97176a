import ./change { Change }
import ./marks { Mark, MarkSet, same_marks_are_equal }

// A name and its marks. It prints as `tmp{#1, #3}`.
pub data Identifier { name: Text, marks: MarkSet }

Identifier is Shown {
  fn text(self) -> Text { "{@name}{@marks}" }
}

// Returns an identifier with no marks, as a parser would.
pub fn Identifier.new(name: Str) -> Identifier {
  claim result.name == name and result.marks.is_empty()

  Identifier { name, marks: MarkSet.new() }
}

pub fn Identifier.apply(self, change: Change) -> Identifier {
  claim result.name == @name
  claim every mark: Mark {
    result.marks.has(mark) == change.leaves(mark, @marks.has(mark))
  }

  Identifier { name: @name, marks: change.applied_to(@marks) }
}

pub fn Identifier.add(self, mark: Mark) -> Identifier {
  claim result.marks.has(mark) and result.differs_only_by(self, mark)

  @apply(Change.add(mark))
}

pub fn Identifier.remove(self, mark: Mark) -> Identifier {
  claim not result.marks.has(mark) and result.differs_only_by(self, mark)

  @apply(Change.remove(mark))
}

// Adds the mark if it's absent, and removes it if it's present.
pub fn Identifier.flip(self, mark: Mark) -> Identifier {
  claim result.marks.has(mark) != @marks.has(mark) and result.differs_only_by(self, mark)

  @apply(Change.flip(mark))
}

// Identifiers are put in order by their names, and then by their marks.
internal fn Identifier.precedes(self, other: Identifier) -> Bool {
  if @name == other.name { @marks.precedes(other.marks) } else { @name < other.name }
}

spec fn Identifier.differs_only_by(self, other: Identifier, mark: Mark) -> Bool {
  @name == other.name
    and every kept: Mark { kept == mark or @marks.has(kept) == other.marks.has(kept) }
}

// Flipping a mark twice restores the identifier.
pub proof fn flipping_twice_restores(identifier: Identifier, mark: Mark) {
  claim identifier.flip(mark).flip(mark) == identifier

  same_marks_are_equal(identifier.flip(mark).flip(mark).marks, identifier.marks)
}
