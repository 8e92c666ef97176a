import ./helpers { Few, Step, after_steps, id, mark }

fn leaf(name: Str, numbers: [Int]) -> Syntax<Int> { Syntax.new(:identifier(id(name, numbers))) }

test "a mark reaches a nested identifier, and leaves the original fragment alone" {
  inner = Syntax<Int>.new(:group([leaf("x", [1])]))
  fragment = Syntax<Int>.new(:group([inner]))
  expect fragment.add(mark(1)).add(mark(2)).child(0)?.child(0)?.identifier() == id("x", [1, 2])
  expect fragment.remove(mark(1)).remove(mark(2)).child(0)?.child(0)?.identifier() == id("x", [])
  expect fragment.flip(mark(1)).flip(mark(2)).child(0)?.child(0)?.identifier() == id("x", [2])
  expect fragment.child(0)?.child(0)?.identifier() == id("x", [1])
}

test "flipping before and after a template marks only what it inserted" {
  argument = leaf("tmp", []).flip(mark(1))
  output = Syntax<Int>.new(:group([leaf("tmp", []), argument])).flip(mark(1))
  expect output.child(0)?.identifier() == id("tmp", [1])
  expect output.child(1)?.identifier() == id("tmp", [])
}

test "a part that isn't there is none" {
  group = Syntax<Int>.new(:group([leaf("x", [])]))
  expect group.child(-1) is none and group.child(1) is none and group.identifier() is none
  expect leaf("x", []).child(0) is none and group.origin is none
}

fn group_of(take children: List<Syntax<Int>>) -> Syntax<Int> { Syntax.new(:group(children)) }

test "fragments are equal wherever their changes wait" {
  expect group_of([leaf("x", [])]).add(mark(1)) == group_of([leaf("x", [1])])
  expect group_of([]).add(mark(1)) == group_of([])
}

test "fragments differ if any part does" {
  parts: List<Syntax<Int>> = [
    leaf("x", []),
    leaf("x", [1]),
    leaf("y", []),
    Syntax.new(:atom(1)),
    Syntax.new(:atom(2)),
    Syntax.new(:atom(2), origin: 9),
    Syntax.new(:atom(2), origin: 0),
    Syntax.new(:identifier(id("x", [])), origin: 9),
    Syntax.new(:identifier(id("x", [])), origin: 0),
    Syntax.new(:group([]), origin: 9),
    Syntax.new(:group([]), origin: 0),
    group_of([]),
    group_of([leaf("x", [])]),
    group_of([leaf("x", [])]).add(mark(1)),
    group_of([leaf("x", []), leaf("y", [])]),
    group_of([leaf("y", []), leaf("x", [])]),
  ]

  for i, a in parts {
    for j, b in parts {
      expect (a == b) == (i == j)
      expect (group_of([a, parts[0]]) == group_of([b, parts[0]])) == (i == j)
      expect (group_of([parts[0], a]) == group_of([parts[0], b])) == (i == j)
    }
  }
}

test "a fragment prints with its marks up to date" {
  fragment =
    group_of([leaf("f", [2]), group_of([]), group_of([Syntax.new(:atom(7)), leaf("x", [])])])
  expect "{fragment.add(mark(1))}" == `(f{#1, #2} () (7 x{#1}))`
  expect "{group_of(List.filled_by(7, i => Syntax.new(:atom(i))))}" == "(0 1 2 3 4 5 6)"
}

test "fragments that print alike can differ" {
  atom = Syntax<Text>.new(:atom(`x{}`))
  name = Syntax<Text>.new(:identifier(id("x", [])))
  expect "{atom}" == `x{}` and "{name}" == `x{}` and atom != name
}

test "a fragment that holds a NaN doesn't equal itself" {
  group = Syntax<F64>.new(:group([Syntax.new(:atom(0.0 / 0.0))]))
  expect group != group
}

// The plain model: a tree whose every identifier is changed at once.
data Tree { origin: Int, node: Node }
type Node = identifier(List<Int>) | atom(Int) | group(List<Tree>)

fn Tree.mark_at_once(edit self, step: Step) {
  match edit @node {
    :identifier(numbers) => numbers = after_steps(numbers, [step])
    :atom(_) => {}
    :group(children) => for edit child in children { child.mark_at_once(step) }
  }
}

fn Tree.printed(self) -> Text {
  match @node {
    :identifier(numbers) => "x\{{numbers.sorted().map(number => "#{number}").join(", ")}}"
    :atom(atom) => "{atom}"
    :group(children) => "({children.map(child => child.printed()).join(" ")})"
  }
}

fn agree(lazy: Syntax<Int>, tree: Tree) -> Bool {
  lazy.origin == tree.origin and match (lazy.open(), tree.node) {
    (:identifier(found), :identifier(numbers)) => found == id("x", numbers)
    (:atom(found), :atom(atom)) => found == atom
    (:group(found), :group(children)) => found.size == children.size
      and every i in 0..found.size { agree(found[i], children[i]) }
    else => false
  }
}

// What an expander might do to the top of a stack of fragments.
type Move = push_identifier(List<Few>) | push_atom(Int) | change(Step) | group(Few) | open

test "lazy marks agree with marks made at once" (moves: List<Move>) {
  var stack = List<(Syntax<Int>, Tree)>()
  for origin, move in moves {
    match move {
      :push_identifier(numbers) => {
        tree = Tree { origin, node: :identifier(after_steps(numbers, [])) }
        stack.push((Syntax.new(:identifier(id("x", numbers)), origin), tree))
      }
      :push_atom(atom) =>
        stack.push((Syntax.new(:atom(atom), origin), Tree { origin, node: :atom(atom) }))
      :change(step) => if edit stack.last() is some(top) {
        top.0 = top.0.apply(step.change())
        top.1.mark_at_once(step)
      }
      :group(count) => {
        parts = stack.split_off(max(stack.size - count, 0))
        tree = Tree { origin, node: :group(parts.map(part => part.1)) }
        stack.push((Syntax.new(:group(parts.map(part => part.0)), origin), tree))
      }
      :open => {
        (lazy, tree) = stack.pop() else continue
        :group(children) = tree.node else continue
        for index, child in children { stack.push((try lazy.child(index), child)) }
      }
    }

    expect stack.all(((lazy, tree)) => agree(lazy, tree))
    if stack.last() is some((lazy, tree)) { expect "{lazy}" == tree.printed() }
  }
}
