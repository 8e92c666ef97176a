// Fragments of syntax, which are marked lazily.

import ./change {
  Change, NestedChanges, combined_is_in_turn, same_effect_is_equal, then_is_associative,
}
import ./identifier { Identifier }
import ./marks { Mark, MarkSet }

// The top layer of a fragment. An atom is anything of yours that takes no marks, such as a number,
// a run of a template's text, or a tag that says what kind of group it heads.
pub type Shape<Atom: Owned + Copy> = identifier(Identifier) | atom(Atom) | group(List<Syntax<Atom>>)

// An immutable tree, whose copies share their memory. A change to its marks waits at the top, and
// moves down a layer when that's opened, so marking a fragment doesn't visit what's in it.
pub type Syntax<Atom: Owned + Copy> {
  shape: Frozen<Shape<Atom>>,
  pending: Change,

  // Where it came from, for your error messages: an offset, a line or an index of your own.
  pub readonly origin: Int?,
}

// How many identifiers, atoms and groups it has. A part that's shared counts each time it appears.
spec fn Syntax.part_count(self) -> Int {
  claim result >= 1

  :group(children) = @shape else return 1
  1 + children.sum(child => child.part_count())
}

pub fn Syntax.new(take shape: Shape<Atom>, origin: Int? = none) -> Syntax<Atom> {
  claim result.origin == origin

  Syntax { shape: Frozen.of(shape), pending: Change.nothing(), origin }
}

// Returns the fragment with the change made to every identifier in it.
pub fn Syntax.apply(self, change: Change) -> Syntax<Atom> {
  claim result.origin == @origin

  Syntax { shape: @shape, pending: @pending.then(change), origin: @origin }
}

pub fn Syntax.add(self, mark: Mark) -> Syntax<Atom> { @apply(Change.add(mark)) }
pub fn Syntax.remove(self, mark: Mark) -> Syntax<Atom> { @apply(Change.remove(mark)) }
pub fn Syntax.flip(self, mark: Mark) -> Syntax<Atom> { @apply(Change.flip(mark)) }

// Returns the top layer, with its marks up to date.
pub fn Syntax.open(self) -> Shape<Atom> {
  claim if result is :group(children) {
    @part_count() == 1 + children.sum(child => child.part_count())
  }

  match @shape {
    :identifier(identifier) => :identifier(identifier.apply(@pending))
    :atom(atom) => :atom(atom)
    :group(children) => :group(children.map(child => child.apply(@pending)))
  }
}

// Returns the identifier that this fragment is, or none for an atom or a group.
pub fn Syntax.identifier(self) -> Identifier? {
  :identifier(identifier) = @shape else return none
  identifier.apply(@pending)
}

// Returns one child without visiting the rest, or none unless this is a group that has it.
pub fn Syntax.child(self, index: Int) -> Syntax<Atom>? {
  :group(children) = @shape else return none
  (try children.get(index)).apply(@pending)
}

// Whether two fragments show the same origins, structure, atoms, names and marks, however far
// they're opened.
pub spec fn Syntax.reads_like<Atom: Owned + Copy + Equal>(self, other: Syntax<Atom>) -> Bool {
  @origin == other.origin and shapes_match(@shape, @pending, other.shape, other.pending)
}

// Whether two shapes are the same once each has had its change made all the way down.
spec fn shapes_match<Atom: Owned + Copy + Equal>(
  left: Shape<Atom>,
  left_change: Change,
  right: Shape<Atom>,
  right_change: Change,
) -> Bool {
  match (left, right) {
    (:identifier(a), :identifier(b)) => a.apply(left_change) == b.apply(right_change)
    (:atom(a), :atom(b)) => a == b
    (:group(a), :group(b)) => a.size == b.size and every i in 0..a.size {
      a[i].origin == b[i].origin
        and shapes_match(
          a[i].shape,
          a[i].pending.then(left_change),
          b[i].shape,
          b[i].pending.then(right_change),
        )
    }
    else => false
  }
}

// Comparing the fields would tell apart fragments that differ only in where their changes wait.
// This and printing keep their own stacks, so that no fragment is too deep for them.
Syntax<Atom: Owned + Copy + Equal> is Equal {
  fn equals(self, other: Syntax<Atom>) -> Bool {
    claim result == @reads_like(other)
    claim terminates

    var pairs: List<(Syntax<Atom>, Syntax<Atom>)> = [(self, other)]
    while pairs.pop() is some((left, right)) {
      invariant @reads_like(other) == every pair in pairs { pair.0.reads_like(pair.1) }
      decreases pairs.sum(pair => pair.0.part_count())

      spec rest = pairs
      spec waiting = pairs.sum(pair => pair.0.part_count())
      if left.origin != right.origin { return false }
      match (left.open(), right.open()) {
        (:identifier(a), :identifier(b)) if a == b => {}
        (:atom(a), :atom(b)) if a == b => {}
        (:group(a), :group(b)) if a.size == b.size => for i, child in a {
          invariant (every pair in pairs { pair.0.reads_like(pair.1) })
            == ((every pair in rest { pair.0.reads_like(pair.1) })
              and every k in 0..i { a[k].reads_like(b[k]) })
          invariant pairs.sum(pair => pair.0.part_count())
            == waiting + a[..i].sum(pushed => pushed.part_count())

          pairs.push((child, b[i]))
        }
        else => return false
      }
    }

    true
  }
}

// A fragment prints as an S-expression, such as `(f{#1} 2)`.
Syntax<Atom: Owned + Copy + Shown> is Shown {
  fn text(self) -> Text {
    claim terminates

    var text = "", unprinted: List<Piece<Atom>> = [:fragment(self)]
    while unprinted.pop() is some(piece) {
      decreases unprinted.sum(next => next.max_steps())

      spec waiting = unprinted.sum(next => next.max_steps())
      match piece {
        :space => text.add(" ")
        :close => text.add(")")
        :fragment(fragment) => match fragment.open() {
          :identifier(identifier) => text.add("{identifier}")
          :atom(atom) => text.add("{atom}")
          :group(children) => {
            text.add("(")
            unprinted.push(:close)
            for index, child in reverse children {
              invariant unprinted.sum(next => next.max_steps())
                <= waiting + 1 + 3 * children[index..].sum(pushed => pushed.part_count())

              unprinted.push(:fragment(child))
              if index > 0 { unprinted.push(:space) }
            }
          }
        }
      }
    }

    text
  }
}

type Piece<Atom: Owned + Copy> = fragment(Syntax<Atom>) | space | close

// Each part of a fragment takes a step to print, and perhaps one to close. All but the outermost
// may take a third, for a space.
spec fn Piece.max_steps(self) -> Int {
  if self is :fragment(fragment) { 3 * fragment.part_count() - 1 } else { 1 }
}

// Returns the fragment with each identifier's marks replaced, from left to right. It keeps its own
// stack, so that no fragment is too deep for it.
internal fn Syntax.map_marks<Atom: Owned + Copy, E>(
  self,
  new_marks: fn(MarkSet) -> MarkSet fails E,
) -> Syntax<Atom> fails E {
  // `siblings` are the finished parts of the innermost open group. The last part to be finished is
  // the whole fragment.
  var tasks: List<Task<Atom>> = [:open(self)], siblings = List<Syntax<Atom>>(), finished = self
  var changes = NestedChanges.new()
  while tasks.pop() is some(task) {
    decreases tasks.sum(next => next.max_steps())

    spec waiting = tasks.sum(next => next.max_steps())
    match take task {
      :close(origin, entered, outer_siblings) => {
        finished = Syntax.new(:group(replace(edit siblings, outer_siblings)), origin)
        changes.toggle(entered)
      }
      :open(part) => {
        entered = changes.enter(part.pending)
        shape: Shape<Atom> = match part.shape {
          :identifier(found) =>
            :identifier(Identifier { ..found, marks: new_marks(changes.applied_to(found.marks)) })
          :atom(atom) => :atom(atom)
          :group(children) => {
            tasks.push(:close(part.origin, entered, replace(edit siblings, [])))
            for index, child in reverse children {
              invariant tasks.sum(next => next.max_steps())
                <= waiting + 1 + 2 * children[index..].sum(pushed => pushed.part_count())

              tasks.push(:open(child))
            }

            continue
          }
        }

        finished = Syntax.new(shape, part.origin)
        changes.toggle(entered)
      }
    }

    siblings.push(finished)
  }

  finished
}

// To close a group takes its origin, the change to leave, and the finished parts that come before
// it in its own parent.
type Task<Atom: Owned + Copy> = open(Syntax<Atom>) | close(Int?, Change, List<Syntax<Atom>>)

spec fn Task.max_steps(self) -> Int {
  if self is :open(part) { 2 * part.part_count() } else { 1 }
}

// These lemmas give proved.stet what it needs to know of the private fields.

pub proof fn changes_move_down(fragment: Syntax<Int>, next: Change) {
  claim if fragment.shape is :identifier(inner) {
    inner.apply(fragment.pending.then(next)) == inner.apply(fragment.pending).apply(next)
  }

  claim if fragment.shape is :group(children) {
    every child in children {
      child.pending.then(fragment.pending.then(next))
        == child.pending.then(fragment.pending).then(next)
    }
  }

  if fragment.shape is :identifier(inner) {
    combined_is_in_turn(inner.marks, fragment.pending, next)
  }

  if fragment.shape is :group(children) {
    prove every child in children {
      child.pending.then(fragment.pending.then(next))
        == child.pending.then(fragment.pending).then(next)
    } by {
      then_is_associative(child.pending, fragment.pending, next)
    }
  }
}

pub proof fn flips_cancel(fragment: Syntax<Int>, mark: Mark) {
  claim fragment.flip(mark).flip(mark).pending == fragment.pending

  same_effect_is_equal(fragment.flip(mark).flip(mark).pending, fragment.pending)
}
