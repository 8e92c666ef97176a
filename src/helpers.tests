import ./marks { Mark, MarkSet, MarkSource }

// Generated tests draw from a few marks, so that their sets often overlap.
pub type Few = Int where 1 <= it <= 5

// Returns the mark that prints with this number.
pub fn mark(number: Int) -> Mark {
  var source = MarkSource.new()
  for _ in 1..number { _ = source.fresh() }
  source.fresh()
}

pub fn set(numbers: [Int]) -> MarkSet { MarkSet.of(numbers.map(mark)) }
