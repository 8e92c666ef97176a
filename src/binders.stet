// The identifiers that have been bound, arranged so that a reference's candidates are quick to
// find.

import ./identifier { Identifier }
import ./marks { Mark, MarkSet }
import ./small_set { SmallSet }

// A macro that's used 100,000 times binds its `tmp` 100,000 times, and a lookup mustn't read them
// all. So a name's sets are filed under their newest marks. Many may share that mark, as they do in
// a block, so all but the first few are filed under a pair of it and another. A reference has every
// mark of its candidates, so it only needs the buckets of its own marks.
type Label = unmarked | newest(Mark) | pair(Mark, Mark)
type Buckets = Map<Label, Bucket>

type Bucket {
  sets: SmallSet<MarkSet> = :empty,

  // For a newest mark, how many pairs have it first. While any do, its bucket has to stay, even if
  // removals have emptied it, since lookups only reach those pairs through it.
  pair_count: Int = 0,
}

fn Bucket.is_empty(self) -> Bool { @sets.is_empty() and @pair_count == 0 }

const no_sets: SmallSet<MarkSet> = :empty

// How many sets go under a newest mark alone. Reading so few is cheaper than looking for pairs.
const few = 8

// How many times fuller than its emptiest choice a set's bucket may be. It's large so that little
// goes under outer scopes' marks, whose buckets most references have to read.
const max_skew = 64

pub type Binders { by_name: Map<Text, Buckets> }
  claim every _, buckets in @by_name { can_find_all(buckets) }
  claim every _, buckets in @by_name { files_none_twice(buckets) }
  claim every _, buckets in @by_name { counts_pairs(buckets) }

spec fn holds(buckets: Buckets, label: Label, set: MarkSet) -> Bool {
  buckets.get(label) is some(filed) and filed.sets.has(set)
}

spec fn can_find_all(buckets: Buckets) -> Bool {
  every label: Label {
    every set: MarkSet {
      if holds(buckets, label, set) { may_file(set, label) }
    }
  }
}

spec fn files_none_twice(buckets: Buckets) -> Bool {
  every label: Label {
    every other: Label {
      every set: MarkSet {
        if holds(buckets, label, set) and holds(buckets, other, set) { label == other }
      }
    }
  }
}

spec fn may_file(set: MarkSet, label: Label) -> Bool {
  match label {
    :unmarked => set.newest() is none
    :newest(mark) => set.newest() == mark
    :pair(mark, other) => set.newest() == mark and set.has(other)
  }
}

spec fn counts_pairs(buckets: Buckets) -> Bool {
  every mark: Mark {
    (buckets.get(:newest(mark))?.pair_count else 0)
      == buckets.count((label, _) => label is :pair(first, _) and first == mark)
  }
}

// Whether a reference with these marks has to look under the label.
spec fn leads_to(set: MarkSet, label: Label) -> Bool {
  match label {
    :unmarked => true
    :newest(mark) => set.has(mark)
    :pair(mark, other) => set.has(mark) and set.has(other)
  }
}

fn bucket(buckets: Buckets, label: Label) -> read SmallSet<MarkSet> {
  from buckets

  (buckets.get(label) else return no_sets).sets
}

pub spec fn Binders.has(self, name: Text, set: MarkSet) -> Bool {
  @by_name.get(name) is some(buckets) and any label: Label { holds(buckets, label, set) }
}

pub fn Binders.new() -> Binders {
  claim every binder: Identifier { not result.has(binder.name, binder.marks) }

  Binders { by_name: Map() }
}

// Adds a binder that isn't here yet.
pub fn Binders.add(edit self, binder: Identifier) {
  proved require not @has(binder.name, binder.marks)
  claim every other: Identifier {
    @has(other.name, other.marks) == (other == binder or (old self).has(other.name, other.marks))
  }

  edit buckets = @by_name.get_or_insert(binder.name, Map())
  label = label_for(buckets, binder.marks)
  file(edit buckets, label, binder.marks)
}

// Removes a binder, if it's here. Whatever that empties is dropped, or a table that's in use for
// long would fill up with buckets, and `all_named` would read them all.
pub fn Binders.remove(edit self, binder: Identifier) {
  claim every other: Identifier {
    @has(other.name, other.marks) == (other != binder and (old self).has(other.name, other.marks))
  }

  edit buckets = @by_name.get(binder.name) else return
  label = label_of(buckets, binder.marks)
  unfile(edit buckets, label, binder.marks)
  if buckets.is_empty() { @by_name.swap_remove(binder.name) }
}

fn file(edit buckets: Buckets, label: Label, set: MarkSet) {
  proved require counts_pairs(buckets)
  claim counts_pairs(buckets)
  claim every at: Label {
    every other: MarkSet {
      holds(buckets, at, other) == ((at == label and other == set) or holds(old buckets, at, other))
    }
  }

  if label is :pair(newest, _) and not buckets.has(label) {
    buckets.get_or_insert(:newest(newest), Bucket {}).pair_count += 1
  }

  buckets.get_or_insert(label, Bucket {}).sets.add(set)
}

fn unfile(edit buckets: Buckets, label: Label, set: MarkSet) {
  proved require counts_pairs(buckets)
  claim counts_pairs(buckets)
  claim every at: Label {
    every other: MarkSet {
      holds(buckets, at, other) == ((at != label or other != set) and holds(old buckets, at, other))
    }
  }

  edit home = buckets.get(label) else return
  home.sets.swap_remove(set)
  if not home.is_empty() { return }

  buckets.swap_remove(label)
  if label is :pair(newest, _) and edit buckets.get(:newest(newest)) is some(head) {
    head.pair_count -= 1
    if head.is_empty() { buckets.swap_remove(:newest(newest)) }
  }
}

// Returns the label that a set is filed under, if it's filed at all.
fn label_of(buckets: Buckets, set: MarkSet) -> Label {
  proved require can_find_all(buckets)
  claim if any label: Label { holds(buckets, label, set) } { holds(buckets, result, set) }

  newest = set.newest() else return :unmarked
  if bucket(buckets, :newest(newest)).has(set) { return :newest(newest) }
  pairs_in_use(buckets, newest, set).first_where(label => bucket(buckets, label).has(set))
    else :newest(newest)
}

// Chooses the bucket for a new set.
fn label_for(buckets: Buckets, set: MarkSet) -> Label {
  proved require can_find_all(buckets)
  claim may_file(set, result)

  // A set with a mark of its own never joins a crowd, however old that mark is.
  claim every own: Mark {
    if set.has(own) and is_unused(buckets, own) { bucket(buckets, result).size() < few }
  }

  // And no set joins a bucket that's far fuller than another that it could go in.
  claim every mark: Mark {
    if set.has(mark) and set.newest() is some(last) {
      bucket(buckets, result).size() / max_skew <= bucket(buckets, :pair(last, mark)).size()
    }
  }

  newest = set.newest() else return :unmarked
  neighbor = bucket(buckets, :newest(newest)).item_at(few - 1) else return :newest(newest)

  prove every own: Mark {
    if bucket(buckets, :pair(newest, own)).item_at(0) is some(first) {
      holds(buckets, :pair(newest, own), first)
    }
  }

  // A mark that a neighbor has too is likely to be an outer scope's, which most references have.
  prove holds(buckets, :newest(newest), neighbor)
  unshared = set.list().filter(mark => not neighbor.has(mark))
  preferred = emptiest_pair(buckets, newest, unshared)
  crowding = bucket(buckets, preferred).size() / max_skew
  if crowding == 0 { return preferred }

  // That was only a guess, since the neighbor may have the marks of inner scopes too.
  emptiest = emptiest_pair(buckets, newest, set.list())
  if bucket(buckets, emptiest).size() < crowding { emptiest } else { preferred }
}

// With no others to choose from, the newest mark is paired with itself.
fn emptiest_pair(buckets: Buckets, newest: Mark, others: [Mark]) -> Label {
  claim result is :pair(first, second)
    and first == newest
    and (others.has(second) or (others.is_empty() and second == newest))
  claim every mark in others {
    bucket(buckets, result).size() <= bucket(buckets, :pair(newest, mark)).size()
  }

  :pair(newest, others.min_by(mark => bucket(buckets, :pair(newest, mark)).size()) else newest)
}

spec fn is_unused(buckets: Buckets, mark: Mark) -> Bool {
  every label: Label {
    every set: MarkSet {
      if holds(buckets, label, set) { not set.has(mark) }
    }
  }
}

// Returns the labels of the buckets that a reference with these marks has to read. It only lists
// those that exist, since a deep reference has far more pairs of marks than the table has buckets.
fn labels_to_read(buckets: Buckets, held: MarkSet) -> List<Label> {
  proved require counts_pairs(buckets)
  claim every label: Label {
    result.has(label) == (buckets.has(label) and leads_to(held, label))
  }

  claim result.all_distinct(label => label)

  marks = held.list()
  var labels = List<Label>()
  if buckets.has(:unmarked) { labels.push(:unmarked) }
  for at, mark in marks {
    invariant every label: Label {
      labels.has(label)
        == (buckets.has(label) and leads_to(held, label) and match label {
          :unmarked => true
          :newest(first) | :pair(first, _) => marks[..at].has(first)
        })
    }

    invariant labels.all_distinct(label => label)

    head = buckets.get(:newest(mark)) else continue
    labels.push(:newest(mark))
    if head.pair_count > 0 { labels.append(pairs_in_use(buckets, mark, held)) }
  }

  labels
}

fn pairs_in_use(buckets: Buckets, newest: Mark, held: MarkSet) -> List<Label> {
  claim every label: Label {
    result.has(label)
      == (buckets.has(label)
        and label is :pair(first, other)
        and first == newest
        and held.has(other))
  }

  claim result.all_distinct(label => label)

  held.list().map(other => Label.pair(newest, other)).filter(label => buckets.has(label))
}

// Returns the sets that the reference's name is bound under, and whose marks it has.
pub fn Binders.candidates(self, reference: Identifier) -> List<MarkSet> {
  claim every set: MarkSet {
    result.has(set) == (@has(reference.name, set) and reference.marks.includes(set))
  }

  claim result.all_distinct(set => set)

  buckets = @by_name.get(reference.name) else return []
  labels = labels_to_read(buckets, reference.marks)
  var found = List<MarkSet>()
  for at, label in labels {
    invariant every set: MarkSet {
      found.has(set)
        == (reference.marks.includes(set)
          and any done in labels[..at] { holds(buckets, done, set) })
    }

    invariant found.all_distinct(set => set)

    found.append(bucket(buckets, label).list_where(set => reference.marks.includes(set)))
  }

  found
}

// Returns all the sets that a name is bound under.
pub fn Binders.all_named(self, name: Text) -> List<MarkSet> {
  claim every set: MarkSet { result.has(set) == @has(name, set) }
  claim result.all_distinct(set => set)

  buckets = @by_name.get(name) else return []
  var found = List<MarkSet>()
  for _, filed in buckets {
    invariant every set: MarkSet {
      found.has(set) == any done: Label { not _rest.has(done) and holds(buckets, done, set) }
    }

    found.append(filed.sets.list())
  }

  found
}
