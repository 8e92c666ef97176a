// Laws about several calls on a fragment. Together they say that marks applied lazily give the same
// answers as marks applied at once. They're proved for fragments whose atoms are Ints.

import ./src/change { Change }
import ./src/identifier { Identifier }
import ./src/marks { Mark }
import ./src/syntax { Shape, Syntax }

// A new fragment opens to just what it was made of.
pub proof fn opening_undoes_building(shape: Shape<Int>, origin: Int?) {
  claim identical(Syntax.new(shape, origin).open(), shape)
}

// Marking and then opening is the same as opening and then marking each part. That's how marking at
// once would be defined, and it holds whatever changes are already waiting.
pub proof fn marking_reaches_every_part(fragment: Syntax<Int>, edits: Change) {
  claim match (fragment.open(), fragment.apply(edits).open()) {
    (:identifier(plain), :identifier(marked)) => marked == plain.apply(edits)
    (:atom(plain), :atom(marked)) => marked == plain
    (:group(plain), :group(marked)) => marked.size == plain.size
      and every i, child in plain { identical(marked[i], child.apply(edits)) }
    else => false
  }

  syntax.changes_move_down(fragment, edits)
}

// So the law above also covers `add`, `remove` and `flip`.
pub proof fn single_marks_are_changes(fragment: Syntax<Int>, name: Identifier, mark: Mark) {
  claim identical(fragment.add(mark), fragment.apply(Change.add(mark)))
  claim identical(fragment.remove(mark), fragment.apply(Change.remove(mark)))
  claim identical(fragment.flip(mark), fragment.apply(Change.flip(mark)))

  claim name.add(mark) == name.apply(Change.add(mark))
  claim name.remove(mark) == name.apply(Change.remove(mark))
  claim name.flip(mark) == name.apply(Change.flip(mark))
}

// The two shortcuts give the answers that opening does.
pub proof fn shortcuts_agree_with_opening(fragment: Syntax<Int>, index: Int) {
  claim match fragment.open() {
    :identifier(found) => fragment.identifier() == found and fragment.child(index) is none
    :atom(_) => fragment.identifier() is none and fragment.child(index) is none
    :group(children) =>
      fragment.identifier() is none and identical(fragment.child(index), children.get(index))
  }
}

// `==` sees all that opening does, and nothing else, such as where a change is waiting.
pub proof fn equality_agrees_with_opening(left: Syntax<Int>, right: Syntax<Int>) {
  claim (left == right)
    == (left.origin == right.origin and match (left.open(), right.open()) {
      (:identifier(a), :identifier(b)) => a == b
      (:atom(a), :atom(b)) => a == b
      (:group(a), :group(b)) => a.size == b.size and every i in 0..a.size { a[i].reads_like(b[i]) }
      else => false
    })
}

// Flipping a mark twice restores a whole fragment.
pub proof fn flipping_twice_restores(fragment: Syntax<Int>, mark: Mark) {
  claim identical(fragment.flip(mark).flip(mark), fragment)

  syntax.flips_cancel(fragment, mark)
}
