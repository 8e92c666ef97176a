import ./change { Change }
import ./identifier { Identifier }
import ./marks { Mark, MarkSet, MarkSource }
import ./names { NameTable }

// Generated tests draw from a few marks, so that their sets often overlap.
pub type Few = Int where 1 <= it <= 5

// Returns the mark that prints with this number.
pub fn mark(number: Int) -> Mark {
  var source = MarkSource.new()
  for _ in 1..number { _ = source.fresh() }
  source.fresh()
}

pub fn set(numbers: [Int]) -> MarkSet { MarkSet.of(numbers.map(mark)) }

pub fn id(name: Str, numbers: [Int]) -> Identifier { Identifier { name, marks: set(numbers) } }

// Returns a refused removal's message, and checks that it left the table as it was.
pub fn removal_fault<Value: Owned + Copy + Equal>(
  edit table: NameTable<Value>,
  binder: Identifier,
) -> Text {
  before = copy table
  _ = table.remove(binder) catch fault {
    expect table == before
    return "{fault}"
  }

  panic("it was removed")
}

pub type Step = add(List<Few>) | remove(List<Few>) | flip(List<Few>)

pub fn Step.change(self) -> Change {
  match self {
    :add(numbers) => Change.add_all(set(numbers))
    :remove(numbers) => Change.remove_all(set(numbers))
    :flip(numbers) => Change.flip_all(set(numbers))
  }
}

// The plain model of what steps do to an identifier's marks.
pub fn after_steps(start: [Int], steps: [Step]) -> List<Int> {
  var held = Set.of(start)
  for step in steps {
    match step {
      :add(numbers) => held.extend(numbers)
      :remove(numbers) => for number in numbers { held.swap_remove(number) }
      :flip(numbers) => for number in Set.of(numbers) {
        if not held.swap_remove(number) { held.add(number) }
      }
    }
  }

  held.keys()
}
