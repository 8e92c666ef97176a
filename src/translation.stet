// Turns a module's marks into its importer's.

import ./identifier { Identifier }
import ./marks { Mark, MarkSet }
import ./syntax { Syntax }

// Says which of the importer's marks each of a module's has become.
pub type Translation { module_name: Text, internal marks: Map<Mark, Mark> }

// The module's source hadn't handed out this mark when it was sealed.
pub data ForeignMark { module_name: Text, mark: Mark }

ForeignMark is Shown {
  fn text(self) -> Text { "{@mark} is not a mark of {@module_name}" }
}

internal fn Translation.new(module_name: Str, take marks: Map<Mark, Mark>) -> Translation {
  Translation { module_name, marks }
}

pub fn Translation.mark(self, mark: Mark) -> Mark fails ForeignMark {
  @marks.get(mark) else fail ForeignMark { module_name: @module_name, mark }
}

pub fn Translation.set(self, set: MarkSet) -> MarkSet fails ForeignMark {
  claim succeeds == every mark: Mark {
    if set.has(mark) { @marks.has(mark) }
  }

  claim if succeeds {
    every image: Mark {
      result.has(image) == any mark: Mark { set.has(mark) and @marks.get(mark) == image }
    }
  }

  MarkSet.of(set.list().map(mark => @mark(mark)))
}

pub fn Translation.identifier(self, identifier: Identifier) -> Identifier fails ForeignMark {
  Identifier { ..identifier, marks: @set(identifier.marks) }
}

// This reads the whole fragment, and goes by the marks that its identifiers show. A foreign mark
// that's only waiting, or has been removed, is no fault.
pub fn Translation.fragment<Atom: Owned + Copy>(self, fragment: Syntax<Atom>) -> Syntax<Atom>
    fails ForeignMark {
  // Most of a template's identifiers have the same marks, so they share one translated set.
  var sets = Map<MarkSet, MarkSet>()
  fragment.map_marks(set => sets.get_or_insert_by(set, () => @set(set)))
}

// Returns one translation that does this one and then `next`.
internal fn Translation.then(self, next: Translation) -> Translation {
  Translation.new(@module_name, Map.of_pairs(@marks.map((from, to) => (from, next.mark(to)))))
}
