// The identifiers that have been bound, arranged so that a reference's candidates are quick to
// find.

import ./identifier { Identifier }
import ./marks { Mark, MarkSet }

// A macro that's used 100,000 times binds its `tmp` 100,000 times, and a lookup mustn't read them
// all. So a name's sets are filed under their newest marks, and the empty set under none. A
// reference has every mark of its candidates, so it only needs the buckets of its own marks.
type Buckets = Map<Mark?, List<MarkSet>>

pub type Binders { by_name: Map<Text, Buckets> }
  claim every _, buckets in @by_name {
    every newest, sets in buckets {
      every set in sets { set.newest() == newest }
    }
  }

pub spec fn Binders.has(self, name: Text, set: MarkSet) -> Bool {
  @by_name.get(name) is some(buckets) and buckets.get(set.newest()) is some(sets) and sets.has(set)
}

pub fn Binders.new() -> Binders {
  claim every binder: Identifier { not result.has(binder.name, binder.marks) }

  Binders { by_name: Map() }
}

// Adds a binder that isn't here yet.
pub fn Binders.add(edit self, binder: Identifier) {
  proved require not @has(binder.name, binder.marks)
  claim every other: Identifier {
    @has(other.name, other.marks) == (other == binder or (old self).has(other.name, other.marks))
  }

  edit buckets = @by_name.get_or_insert(binder.name, Map())
  buckets.get_or_insert(binder.marks.newest(), []).push(binder.marks)
}

// Returns the sets that the reference's name is bound under, and whose marks it has.
pub fn Binders.candidates(self, reference: Identifier) -> List<MarkSet> {
  claim every set: MarkSet {
    result.has(set) == (@has(reference.name, set) and reference.marks.includes(set))
  }

  buckets = @by_name.get(reference.name) else return []
  var found = List<MarkSet>()
  if buckets.get(none) is some(unmarked) { found.extend(unmarked) }

  marks = reference.marks.list()
  for at, mark in marks {
    invariant every set: MarkSet {
      found.has(set)
        == (@has(reference.name, set)
          and reference.marks.includes(set)
          and if set.newest() is some(newest) { marks[..at].has(newest) })
    }

    sets = buckets.get(mark) else continue
    found.append(sets.filter(set => reference.marks.includes(set)))
  }

  found
}

// Returns all the sets that a name is bound under.
pub fn Binders.all_named(self, name: Text) -> List<MarkSet> {
  claim every set: MarkSet { result.has(set) == @has(name, set) }

  buckets = @by_name.get(name) else return []
  buckets.values().flat_map(sets => sets)
}
