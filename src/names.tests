import ./helpers { Few, id, removal_fault, set }

// Binds x under each set of marks, to that set's position.
fn table_of(sets: [List<Int>]) -> NameTable<Int> {
  var names = NameTable<Int>.new()
  for position, numbers in sets { names.bind(id("x", numbers), position) }
  names
}

test "the innermost binding that the reference can see wins" {
  names = table_of([[1, 2], [], [1, 2, 3], [1]])
  expect names.resolve(id("x", [1, 2, 4])) == Binding { binder: id("x", [1, 2]), value: 0 }
  expect names.resolve(id("x", [2, 3]))?.value == 1
  expect names.resolve(id("x", [1, 2, 3]))?.value == 2
  expect names.resolve(id("x", [1, 3]))?.value == 3
  expect names.resolve(id("y", [1, 2, 3])) is none
}

test "a tie is ambiguous, and a shadowed candidate isn't a rival" {
  reference = id("x", [1, 2, 3])
  ambiguous = Ambiguous { reference, rivals: [id("x", [1, 2]), id("x", [1, 3])] }
  expect table_of([[1], [1, 2], [1, 3]]).resolve(reference) fails ambiguous
  expect "{ambiguous}" == `x{#1, #2, #3} is ambiguous: it could be x{#1, #2} or x{#1, #3}`
}

test "being the largest candidate isn't enough" {
  expect table_of([[1, 2, 3], [4]]).resolve(id("x", [1, 2, 3, 4])) fails Ambiguous { .. }
}

test "a binding that includes both rivals settles it" {
  expect table_of([[1], [2], [1, 2]]).resolve(id("x", [1, 2, 3]))?.value == 2
}

test "bind refuses a duplicate, and rebind replaces it" {
  var names = table_of([[1, 2]])
  binder = id("x", [2, 1])
  expect names.bind(binder, 7) fails AlreadyBound { binder }
  expect "{AlreadyBound { binder }}" == `x{#1, #2} is already bound`
  expect names.rebind(binder, 8) == 0
  expect names.get(binder) == 8 and names.size() == 1
  expect names.get(id("x", [1, 2, 3])) is none
}

test "any text is a name, and names are compared byte for byte" {
  spellings = ["x", "X", " x", "x ", "", "x\0", `x{#1}`, "\u{e9}", "e\u{301}"]
  var names = NameTable<Text>.new()
  for name in spellings { names.bind(Identifier.new(name), name) }
  for name in spellings { expect names.resolve(id(name, [1]))?.value == name }
}

test "near misses say what's missing, nearest first" {
  names = table_of([[2, 3, 4], [1, 2]])
  :unbound(x) = names.lookup(id("x", [1, 4])) else panic("x has no candidate")
  expect "{x}"
    == `x{#1, #4} is unbound: x{#1, #2} also needs {#2}; x{#2, #3, #4} also needs {#2, #3}`

  :unbound(y) = names.lookup(id("y", [1])) else panic("y has no binding")
  expect "{y}" == `y{#1} is unbound`
}

test "a short message leaves out no rival and no near miss" {
  names = table_of([[1], [2], [3]])
  :ambiguous(ambiguous) = names.lookup(id("x", [1, 2, 3])) else panic("x has three rivals")
  expect "{ambiguous}" == `x{#1, #2, #3} is ambiguous: it could be x{#1} or x{#2} or x{#3}`

  :unbound(unbound) = names.lookup(id("x", [])) else panic("x has no candidate")
  expect "{unbound}"
    == `x{} is unbound: x{#1} also needs {#1}; x{#2} also needs {#2}; x{#3} also needs {#3}`
}

// What's printed for a reference to x that has no winner.
fn message(names: NameTable<Int>, numbers: [Int]) -> Text {
  match names.lookup(id("x", numbers)) {
    :found(_) => panic("x has no winner")
    :ambiguous(ambiguous) => "{ambiguous}"
    :unbound(unbound) => "{unbound}"
  }
}

test "rivals are in order of their marks, however they were bound" {
  order = each([1, 2, 3], [1, 3, 2], [2, 1, 3], [2, 3, 1], [3, 1, 2], [3, 2, 1])
  expect message(table_of(order.map(number => [number, 4])), [1, 2, 3, 4])
    == `x{#1, #2, #3, #4} is ambiguous: it could be x{#1, #4} or x{#2, #4} or x{#3, #4}`
}

const five_bindings: List<List<Int>> = [[10], [9], [2, 10], [1, 2], [1]]
const five_misses = `x{#2} is unbound: x{#1} also needs {#1}; x{#1, #2} also needs {#1}; x{#2, #10} also needs {#10}; x{#9} also needs {#9}; x{#10} also needs {#10}`

test "tied near misses are in order of all their marks, oldest first" {
  expect message(table_of(five_bindings), [2]) == five_misses
  expect message(table_of(five_bindings.reversed()), [2]) == five_misses
}

test "a sixth near miss is counted in the message, and still returned" {
  names = table_of(five_bindings + [[1, 3]])
  expect message(names, [2]) == "{five_misses}; and 1 more"

  :unbound(unbound) = names.lookup(id("x", [2])) else panic("x has no candidate")
  expect unbound.near_misses.size == 6
  expect "{unbound.near_misses[5]}" == `x{#1, #3} also needs {#1, #3}`
}

test "rivals after the fifth are counted in the message, and still returned" {
  numbers: List<Int> = [1, 2, 3, 4, 5, 6, 7]
  names = table_of(numbers.reversed().map(number => [number]))
  expect message(names, numbers)
    == `x{#1, #2, #3, #4, #5, #6, #7} is ambiguous: it could be x{#1} or x{#2} or x{#3} or x{#4} or x{#5} or 2 more`

  reference = id("x", numbers)
  ambiguous = Ambiguous { reference, rivals: numbers.map(number => id("x", [number])) }
  expect names.lookup(reference) == :ambiguous(ambiguous)
  expect names.resolve(reference) fails ambiguous
}

type Count = Int where 2 <= it <= 1_200

test "any message names the first five bindings at most, and counts the rest" (count: Count) {
  numbers = List.filled_by(count, i => 1 + i)
  names = table_of(numbers.map(number => [number]))

  var ambiguous = "{id("x", numbers)} is ambiguous: it could be x\{#1}"
  var unbound = `x{} is unbound: x{#1} also needs {#1}`
  for number in 2..=min(count, 5) {
    ambiguous.add(" or x\{#{number}}")
    unbound.add("; x\{#{number}} also needs \{#{number}}")
  }

  if count > 5 {
    ambiguous.add(" or {count - 5} more")
    unbound.add("; and {count - 5} more")
  }

  expect message(names, numbers) == ambiguous
  expect message(names, []) == unbound
}

type Name = x | y
type Action = bind | rebind | alias(Few) | remove(Few)

type Content = value(Int) | alias(Identifier)
data Entry { name: Name, marks: Set<Int>, content: Content }

fn Entry.binding(self, entries: [Entry]) -> Binding<Int> {
  match @content {
    :value(value) => Binding { binder: @binder(), value }
    :alias(original) => {
      entry = entries.first_where(other => other.binder() == original) else panic("it dangles")
      Binding { ..entry.binding(entries), binder: @binder(), alias_of: original }
    }
  }
}

// Checks a lookup against the spec's words, by searching a plain list.
fn expect_as_in_spec(names: NameTable<Int>, entries: [Entry], name: Name, held: Set<Int>) {
  reference = id(name.name, held.keys())
  named = entries.filter(entry => entry.name == name)
  candidates = named.filter(entry => held.has_all(entry.marks))
  winners = candidates.filter(entry => candidates.all(other => entry.marks.has_all(other.marks)))

  match names.lookup(reference) {
    :found(binding) => {
      expect winners.map(entry => entry.binding(entries)) == [binding]
      expect names.resolve(reference) == binding
    }
    :ambiguous(ambiguous) => {
      rivals =
        candidates.filter(entry => candidates.count(other => other.marks.has_all(entry.marks)) == 1)
      expect winners.is_empty() and rivals.size >= 2
      expect ambiguous.rivals
        == rivals.sorted_by(entry => entry.oldest_first()).map(entry => entry.binder())
      expect names.resolve(reference) fails ambiguous
    }
    :unbound(unbound) => {
      expect candidates.is_empty() and names.resolve(reference) is none
      nearest_first =
        named.sorted_by(entry => (entry.marks.difference(held).size, entry.oldest_first()))
      expect unbound.near_misses == nearest_first.map(entry => NearMiss {
        binder: entry.binder(),
        missing: set(entry.marks.difference(held).keys()),
      })
    }
  }
}

fn Entry.binder(self) -> Identifier { id(@name.name, @marks.keys()) }
fn Entry.oldest_first(self) -> List<Int> { @marks.keys().sorted() }

// Tries a removal on the table and on a plain list, and checks that they agree.
fn remove_from_both(edit names: NameTable<Int>, edit entries: List<Entry>, binder: Identifier) {
  before = copy names
  aliases = entries.filter(entry => entry.content == :alias(binder))
  first_alias = aliases.min_by(entry => (entry.name.name, entry.oldest_first()))
  match (entries.find_where(entry => entry.binder() == binder), first_alias?.binder()) {
    (none, _) => expect names.remove(binder) fails NotBound { binder }
    (some(_), some(alias)) => expect names.remove(binder) fails StillAliased { binder, alias }
    (some(at), none) => {
      expect names.remove(binder) == entries[at].binding(entries).value
      _ = entries.remove(at)
      return
    }
  }

  expect names == before
}

test "every reference gets the answer that the spec gives" (
  steps: List<(Action, Name, List<Few>)>,
) {
  var names = NameTable<Int>.new(), entries = List<Entry>()
  for value, (action, name, numbers) in steps {
    var entry = Entry {
      name,
      marks: Set.of(numbers.map(number => Int(number))),
      content: :value(value),
    }

    earlier = entries.find_where(other => other.name == name and other.marks == entry.marks)
    match (action, earlier) {
      (:bind, some(_)) => expect names.bind(entry.binder(), value) fails AlreadyBound { .. }
      (:bind, none) => names.bind(entry.binder(), value)
      (:rebind, some(at)) => {
        expect names.rebind(entry.binder(), value) == entries[at].binding(entries).value
        entries[at] = entry
      }
      (:rebind, none) => expect names.rebind(entry.binder(), value) is none
      (:alias(back), _) => {
        target = entries.get(entries.size - back) else continue
        entry.content = if target.content is :alias(_) {
          target.content
        } else {
          :alias(target.binder())
        }

        if earlier is none {
          names.alias(entry.binder(), target.binder())
        } else {
          expect names.alias(entry.binder(), target.binder()) fails AlreadyBound { .. }
        }
      }
      (:remove(back), _) => {
        // A drawn binder is seldom bound, so this tries a recent one too.
        remove_from_both(edit names, edit entries, entry.binder())
        if entries.get(entries.size - back)?.binder() is some(recent) {
          remove_from_both(edit names, edit entries, recent)
        }

        continue
      }
    }

    if earlier is none { entries.push(entry) }
  }

  expect names.size() == entries.size
  for subset in 0..32 {
    held = Set.of([1, 2, 3, 4, 5].filter(number => ((subset >> (number - 1)) & 1) == 1))
    for name in Name.all { expect_as_in_spec(names, entries, name, held) }
  }
}

// x{#1} is 10, y{#2} is an alias of it, and z{#3} is an alias of y{#2}.
fn three_names() -> NameTable<Int> {
  var names = NameTable<Int>.new()
  names.bind(id("x", [1]), 10)
  names.alias(id("y", [2]), id("x", [1]))
  names.alias(id("z", [3]), id("y", [2]))
  names
}

test "an alias gives its original, and that one's current value" {
  var names = three_names()
  (x, y, z) = (id("x", [1]), id("y", [2]), id("z", [3]))
  expect names.size() == 3
  expect names.resolve(id("z", [3, 4])) == Binding { binder: z, value: 10, alias_of: x }

  expect names.rebind(x, 11) == 10
  for name in [x, y, z] {
    expect names.resolve(name)?.original() == x and names.original(name) == x
    expect names.resolve(name)?.value == 11 and names.get(name) == 11
  }
}

test "rebinding an alias makes it ordinary, and changes no other binding" {
  var names = three_names()
  (x, y, z) = (id("x", [1]), id("y", [2]), id("z", [3]))
  _ = names.rebind(x, 11)
  expect names.rebind(y, 12) == 11
  expect names.size() == 3
  expect names.resolve(x) == Binding { binder: x, value: 11 }
  expect names.resolve(y) == Binding { binder: y, value: 12 }
  expect names.resolve(z) == Binding { binder: z, value: 11, alias_of: x }
}

test "an alias needs an exact target, and can't be a duplicate or have one" {
  var names = three_names()
  expect names.alias(id("w", [1]), id("x", [1, 2])) fails NotBound { binder: id("x", [1, 2]) }
  expect "{NotBound { binder: id("x", [1, 2]) }}" == `x{#1, #2} is not bound`
  expect names.alias(id("w", [1]), id("w", [1])) fails NotBound { binder: id("w", [1]) }
  expect names.alias(id("x", [1]), id("z", [3])) fails AlreadyBound { binder: id("x", [1]) }
  expect names.alias(id("y", [2]), id("x", [1])) fails AlreadyBound { binder: id("y", [2]) }
  expect names.bind(id("y", [2]), 0) fails AlreadyBound { binder: id("y", [2]) }
  expect names.size() == 3
}

fn two_aliases() -> NameTable<Int> {
  var names = table_of([[1]])
  for number in [2, 3] { names.alias(id("y", [number]), id("x", [1])) }
  names
}

test "aliases compete by their own marks, even if they have one original" {
  names = two_aliases()
  :ambiguous(ambiguous) = names.lookup(id("y", [2, 3])) else panic("y has two rivals")
  expect "{ambiguous}" == `y{#2, #3} is ambiguous: it could be y{#2} or y{#3}`

  :unbound(unbound) = names.lookup(id("y", [1])) else panic("y has no candidate")
  expect "{unbound}" == `y{#1} is unbound: y{#2} also needs {#2}; y{#3} also needs {#3}`
}

test "references mean the same while their winners have one original" {
  var names = three_names()
  (x, y, z) = (id("x", [1]), id("y", [2]), id("z", [3]))
  expect names.means_same(id("z", [3, 4]), y)

  // Equal values aren't enough.
  _ = names.rebind(x, 11)
  _ = names.rebind(y, each(11, 12))
  expect names.means_same(x, z)
  expect not names.means_same(y, x) and not names.means_same(y, z)
}

test "an unbound reference only means the same as an unbound one of its name" {
  names = two_aliases()
  expect names.means_same(id("y", [1]), id("y", [4]))
  expect not names.means_same(id("y", [1]), id("y", [2]))
  expect not names.means_same(id("y", [2]), id("y", [1]))
  expect not names.means_same(id("y", [1]), id("q", [1]))
}

test "comparing an ambiguous reference fails, the first one's first" {
  names = two_aliases()
  reference = id("y", [2, 3])
  ambiguous = Ambiguous { reference, rivals: [id("y", [2]), id("y", [3])] }
  expect names.means_same(reference, id("x", [1])) fails ambiguous
  expect names.means_same(id("q", []), reference) fails ambiguous
  expect names.means_same(reference, reference) fails ambiguous
  expect names.means_same(reference, id("y", [1, 2, 3])) fails ambiguous
}

test "removing a binding uncovers the outer one, and frees its identifier" {
  var names = NameTable<Int>.new()
  names.bind(id("x", []), 1)
  names.bind(id("x", [1]), 2)
  names.bind(id("x", [1, 2]), 3)
  reference = id("x", [1, 2, 3])
  expect removal_fault(edit names, reference) == `x{#1, #2, #3} is not bound`

  expect names.remove(id("x", [1, 2])) == 3
  expect names.resolve(reference)?.binder == id("x", [1])
  expect names.remove(id("x", [1])) == 2
  expect names.resolve(reference)?.binder == id("x", [])
  expect names.remove(id("x", [])) == 1
  expect names.size() == 0 and message(names, [1, 2, 3]) == `x{#1, #2, #3} is unbound`
  expect removal_fault(edit names, id("x", [])) == `x{} is not bound`

  names.bind(id("x", [1]), 4)
  expect names.lookup(reference) == :found(Binding { binder: id("x", [1]), value: 4 })
}

test "a removed binding is no rival and no near miss" {
  var names = table_of([[1], [2], [3]])
  _ = names.remove(id("x", [2]))
  expect message(names, [1, 2, 3]) == `x{#1, #2, #3} is ambiguous: it could be x{#1} or x{#3}`
  expect message(names, [2]) == `x{#2} is unbound: x{#1} also needs {#1}; x{#3} also needs {#3}`

  _ = names.remove(id("x", [1]))
  expect names.resolve(id("x", [1, 2, 3]))?.binder == id("x", [3])
}

test "an original can't be removed until its aliases are removed or rebound" {
  var names = NameTable<Int>.new()
  (x, z, y9, y10) = (id("x", [1]), id("z", [2]), id("y", [9]), id("y", [10]))
  names.bind(x, 10)
  names.alias(z, x)
  names.alias(y10, z)
  names.alias(y9, z)
  expect removal_fault(edit names, x) == `x{#1} still has the alias y{#9}`
  expect names.size() == 4

  expect names.remove(z) == 10
  expect names.resolve(y9) == Binding { binder: y9, value: 10, alias_of: x }
  _ = names.remove(y9)
  expect removal_fault(edit names, x) == `x{#1} still has the alias y{#10}`

  _ = names.rebind(y10, 11)
  expect names.remove(x) == 10
  expect names.size() == 1 and names.resolve(y10) == Binding { binder: y10, value: 11 }
}

test "a rebound original keeps its aliases, and a table that's emptied keeps nothing" {
  var names = three_names()
  _ = names.rebind(id("x", [1]), 11)
  expect removal_fault(edit names, id("x", [1])) == `x{#1} still has the alias y{#2}`
  for binder in [id("y", [2]), id("z", [3]), id("x", [1])] { expect names.remove(binder) == 11 }
  expect names == NameTable<Int>.new()
}

test "an original's first alias is by name and then by marks, and nothing is left once they go" {
  in_order = [
    id("y", []),
    id("y", [2]),
    id("y", [2, 10]),
    id("y", [9]),
    id("y", [10]),
    id("z", [1]),
  ]
  (x, other) = (id("x", [1]), id("x", [2]))
  var names = table_of([[1], [2]])
  for at in each([0, 1, 2, 3, 4, 5], [5, 4, 3, 2, 1, 0], [3, 5, 0, 4, 2, 1]) {
    names.alias(in_order[at], x)
  }

  names.alias(id("a", []), other)
  for alias in in_order {
    expect names.remove(x) fails StillAliased { binder: x, alias }
    _ = names.remove(alias)
  }

  expect names.values[x].aliases is :empty and names.remove(x) == 0
  expect names.remove(other) fails StillAliased { binder: other, alias: id("a", []) }
}

test "a value of none is still a value, through an alias too" {
  (x, y) = (id("x", []), id("y", []))
  var names = NameTable<Int?>.new()
  names.bind(x, none)
  names.alias(y, x)
  expect names.get(y) is some(none)
  expect names.rebind(each(x, y), 1) is some(none) and names.size() == 2
}
