import ./helpers { Few, Step, id, mark }

// It doesn't keep the marks' order, as happens when some were loaded earlier.
fn sample() -> Translation {
  Translation.new("lib", Map.of([1, 2, 3, 4], number => (mark(number), mark(10 - number))))
}

fn foreign(number: Int) -> ForeignMark { ForeignMark { module_name: "lib", mark: mark(number) } }

fn leaf(numbers: [Int]) -> Syntax<Int> { Syntax.new(:identifier(id("x", numbers))) }

test "a mark or an identifier is translated, unless a mark is foreign" {
  expect sample().mark(mark(1)) == mark(9)
  expect sample().identifier(id("x", [1, 3])) == id("x", [7, 9])
  expect sample().identifier(id("x", [])) == id("x", [])
  expect sample().identifier(id("x", [1, 5, 6])) fails foreign(5)
  expect "{foreign(5)}" == "#5 is not a mark of lib"
}

test "only the marks that a fragment shows can be foreign" {
  group = Syntax<Int>.new(:group([leaf([1, 5])]))
  expect sample().fragment(group) fails foreign(5)
  expect "{sample().fragment(group.remove(mark(5)))}" == `(x{#9})`
  expect "{sample().fragment(group.flip(mark(5)))}" == `(x{#9})`

  nameless = Syntax<Int>.new(:group([Syntax.new(:atom(7)), Syntax.new(:group([]))]))
  expect sample().fragment(nameless.add(mark(5))) == nameless
  expect sample().fragment(Syntax<Int>.new(:group([leaf([6]), leaf([5])]))) fails foreign(6)
}

data Tree { origin: Int?, steps: List<Step>, node: Node }
type Node = identifier(List<Few>) | atom(Int) | group(List<Tree>)

fn Tree.build(self) -> Syntax<Int> {
  shape: syntax.Shape<Int> = match @node {
    :identifier(numbers) => :identifier(id("x", numbers))
    :atom(atom) => :atom(atom)
    :group(children) => :group(children.map(child => child.build()))
  }

  var fragment = Syntax.new(shape, @origin)
  for step in @steps { fragment = fragment.apply(step.change()) }
  fragment
}

// The plain model of what `sample` does.
fn translated_plainly(fragment: Syntax<Int>) -> Syntax<Int> {
  shape: syntax.Shape<Int> = match fragment.open() {
    :identifier(found) => {
      numbers = [1, 2, 3, 4].filter(number => found.marks.has(mark(number)))
      :identifier(id(found.name, numbers.map(number => 10 - number)))
    }
    :atom(atom) => :atom(atom)
    :group(children) => :group(children.map(translated_plainly))
  }

  Syntax.new(shape, fragment.origin)
}

test "translating a fragment changes its marks and nothing else" (tree: Tree) {
  fragment = tree.build().remove(mark(5))
  expect sample().fragment(fragment) == translated_plainly(fragment)
}
