// The identifiers that have been bound, arranged so that a reference's candidates are quick to
// find.

import ./identifier { Identifier }
import ./marks { Mark, MarkSet }

// A macro that's used 100,000 times binds its `tmp` 100,000 times, and a lookup mustn't read them
// all. So each of a name's sets is filed under one of its marks, and the empty set under none. A
// reference has every mark of its candidates, so it only needs the buckets of its own marks.
type Buckets = Map<Mark?, List<MarkSet>>

pub type Binders { by_name: Map<Text, Buckets> }
  claim every _, buckets in @by_name {
    every key, sets in buckets {
      every set in sets { can_be_filed(set, key) }
    }
  }

  // No set is filed twice, in one bucket or in two.
  claim every _, buckets in @by_name {
    every key, sets in buckets {
      sets.all_distinct(set => set) and every other_key, others in buckets {
        key == other_key or every set in sets { not others.has(set) }
      }
    }
  }

spec fn can_be_filed(set: MarkSet, key: Mark?) -> Bool {
  if key is some(mark) { set.has(mark) } else { set.is_empty() }
}

spec fn Binders.is_filed(self, name: Text, set: MarkSet, key: Mark?) -> Bool {
  @by_name.get(name) is some(buckets) and buckets.get(key) is some(sets) and sets.has(set)
}

pub spec fn Binders.has(self, name: Text, set: MarkSet) -> Bool {
  any key: Mark? { @is_filed(name, set, key) }
}

pub fn Binders.new() -> Binders {
  claim every binder: Identifier { not result.has(binder.name, binder.marks) }

  Binders { by_name: Map() }
}

// Adds a binder that isn't here yet.
pub fn Binders.add(edit self, binder: Identifier) {
  proved require not @has(binder.name, binder.marks)
  claim every other: Identifier {
    @has(other.name, other.marks) == (other == binder or (old self).has(other.name, other.marks))
  }

  key = @key_for(binder)
  edit buckets = @by_name.get_or_insert(binder.name, Map())
  buckets.get_or_insert(key, []).push(binder.marks)
}

// Chooses a new binder's bucket. Its newest mark is usually its own, but may be a block's that many
// binders share. Then it takes the least crowded mark that tells it from the last one filed there.
fn Binders.key_for(self, binder: Identifier) -> Mark? {
  claim can_be_filed(binder.marks, result)

  // A binder with a mark that's new to its name gets an empty bucket, however old that mark is.
  claim every own: Mark {
    if binder.marks.has(own) and @is_unused(binder.name, own) {
      @bucket(binder.name, result).is_empty()
    }
  }

  newest = try binder.marks.newest()
  neighbor = @bucket(binder.name, newest).last() else return newest
  prove @is_filed(binder.name, neighbor, newest)
  choices = [newest] + binder.marks.difference(neighbor).list().reversed()
  prove every own: Mark {
    if @is_unused(binder.name, own) { @bucket(binder.name, own).is_empty() }
  } by {
    if @bucket(binder.name, own).first() is some(set) { prove @is_filed(binder.name, set, own) }
  }

  prove every own: Mark {
    if binder.marks.has(own) and @is_unused(binder.name, own) { choices.has(own) }
  }

  choices.min_by(mark => @bucket(binder.name, mark).size)
}

spec fn Binders.is_unused(self, name: Text, mark: Mark) -> Bool {
  every set: MarkSet { not (@has(name, set) and set.has(mark)) }
}

fn Binders.bucket(self, name: Text, key: Mark?) -> [MarkSet] {
  from self

  buckets = @by_name.get(name) else return []
  buckets.get(key) else return []
}

// Returns the sets that the reference's name is bound under, and whose marks it has.
pub fn Binders.candidates(self, reference: Identifier) -> List<MarkSet> {
  claim every set: MarkSet {
    result.has(set) == (@has(reference.name, set) and reference.marks.includes(set))
  }

  claim result.all_distinct(set => set)

  buckets = @by_name.get(reference.name) else return []
  var found = List<MarkSet>()
  if buckets.get(none) is some(unmarked) { found.extend(unmarked) }

  marks = reference.marks.list()
  for at, mark in marks {
    invariant every set: MarkSet {
      found.has(set)
        == (reference.marks.includes(set)
          and (@is_filed(reference.name, set, none)
            or any done in marks[..at] { @is_filed(reference.name, set, done) }))
    }

    invariant found.all_distinct(set => set)

    sets = buckets.get(mark) else continue
    found.append(sets.filter(set => reference.marks.includes(set)))
  }

  found
}

// Returns all the sets that a name is bound under.
pub fn Binders.all_named(self, name: Text) -> List<MarkSet> {
  claim every set: MarkSet { result.has(set) == @has(name, set) }
  claim result.all_distinct(set => set)

  buckets = @by_name.get(name) else return []
  var found = List<MarkSet>()
  for _, sets in buckets {
    invariant every set: MarkSet {
      found.has(set) == any done: Mark? { not _rest.has(done) and @is_filed(name, set, done) }
    }

    invariant found.all_distinct(set => set)

    found.extend(sets)
  }

  found
}
