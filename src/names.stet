// The name table, and the rule that picks a reference's binding.

part batch

import ./binders { Binders }
import ./identifier { Identifier }
import ./loaded { Load, LoadedModule }
import ./marks { Mark, MarkSet }
import ./small_set { SmallSet }

// Holds a value for each *binder*, which is the name and the marks that it was bound under.
// An alias is a binder that has no value of its own, and gives that of its *original*.
pub type NameTable<Value: Owned + Copy> {
  values: Map<Identifier, Original<Value>>,
  aliases: Map<Identifier, Alias>,
  binders: Binders,

  // The modules that it has loaded, directly or through others, by name.
  internal loaded_modules: Map<Text, LoadedModule> = Map(),

  // The imports that loaded them, in order.
  internal loads: List<Load> = [],

  // The binders that loading made, and that haven't been rebound since.
  internal loaded_binders: Set<Identifier> = Set(),

  // What the loaded modules' names resolve to: their built-ins, and every binder that loading made,
  // even if it's been rebound since.
  needed_binders: Set<Identifier> = Set(),
}
  claim every binder: Identifier {
    (@values.has(binder) or @aliases.has(binder)) == @binders.has(binder.name, binder.marks)
  }

  // No alias dangles, and there are no chains or cycles to follow.
  claim every binder, alias in @aliases { @values.has(alias.original) and not @values.has(binder) }

  claim indexes_aliases(@values, @aliases)

  // Only an import changes what's needed.
  claim every method except [mark_needed] { identical(@needed_binders, old @needed_binders) }

spec fn indexes_aliases<Value: Owned + Copy>(
  values: Map<Identifier, Original<Value>>,
  aliases: Map<Identifier, Alias>,
) -> Bool {
  every original: Identifier {
    every binder: Identifier {
      (values.get(original) is some(held) and held.aliases.has(binder))
        == (aliases.get(binder)?.original == original)
    }
  }
}

type Original<Value: Owned + Copy> {
  value: Value,

  // These spare a removal from searching the table. They aren't kept in order, since that would
  // make each alias up to five times slower to make, and only a refusal needs the first.
  aliases: SmallSet<Identifier> = :empty,
}

// Returns the first of these, by name and then by marks.
fn first_of(aliases: SmallSet<Identifier>) -> Identifier? {
  claim if result is some(first) { aliases.has(first) }
  claim every alias: Identifier {
    if aliases.has(alias) { result is some(first) and not alias.precedes(first) }
  }

  if aliases is :one(only) { return only }
  :many(all) = aliases else return none
  var first: Identifier? = none
  for alias in all {
    invariant if first is some(least) { all.has(least) }
    invariant every done in all.value {
      _rest.has(done) or (first is some(least) and not done.precedes(least))
    }

    if first is some(earlier) and not alias.precedes(earlier) { continue }
    first = alias
  }

  first
}

type Alias {
  original: Identifier,

  // The other module's alias, or the built-in standing in for an imported module's, that it was
  // made of, directly or through this table's own aliases. Sealing keeps this in place of the
  // original, which may be another in the next importer's table. Few have one, so a Frozen keeps
  // the rest small.
  made_of: Frozen<Identifier>? = none,
}

// If the binder is an alias, `alias_of` is its original, and the value is that one's.
pub data Binding<Value: Owned + Copy> {
  binder: Identifier,
  value: Value,
  alias_of: Identifier? = none,
}

// A binding that isn't an alias is its own original.
pub fn Binding.original(self) -> Identifier { @alias_of else @binder }

pub data AlreadyBound { binder: Identifier }

AlreadyBound is Shown {
  fn text(self) -> Text { "{@binder} is already bound" }
}

pub data NotBound { binder: Identifier }

NotBound is Shown {
  fn text(self) -> Text { "{@binder} is not bound" }
}

// The binder can't be removed. `alias` is the first of its aliases, by name and then by marks.
pub data StillAliased { binder: Identifier, alias: Identifier }

StillAliased is Shown {
  fn text(self) -> Text { "{@binder} still has the alias {@alias}" }
}

// Without the binder, an imported module's names would lose their winner, or find another.
pub data StillNeeded { binder: Identifier }

StillNeeded is Shown {
  fn text(self) -> Text { "{@binder} is needed by an imported module" }
}

// How many bindings a message names. A macro that's used 10,000 times binds its `tmp` as often.
const max_named = 5

// Prints the first few items, and then `before_count` and how many are left out, if any are.
fn first_few<T: Shown>(items: [T], separator: Str, before_count: Str) -> Text {
  named = items.first_items(max_named).map(item => "{item}").join(separator)
  if items.size <= max_named { named } else { "{named}{before_count}{items.size - max_named} more" }
}

// The rivals are the candidates that no other candidate includes. The rest are merely shadowed.
// They're in order of their marks, which are compared oldest first.
pub data Ambiguous { reference: Identifier, rivals: List<Identifier> }

Ambiguous is Shown {
  fn text(self) -> Text {
    "{@reference} is ambiguous: it could be {first_few(@rivals, " or ", " or ")}"
  }
}

// A binding of the right name that isn't a candidate, since the reference lacks `missing`.
pub data NearMiss { binder: Identifier, missing: MarkSet }

NearMiss is Shown {
  fn text(self) -> Text { "{@binder} also needs {@missing}" }
}

// Every binding of the name is a near miss. Those with the fewest missing marks come first, and
// ties are in order of all their binders' marks, as rivals are.
pub data Unbound { reference: Identifier, near_misses: List<NearMiss> }

Unbound is Shown {
  fn text(self) -> Text {
    if @near_misses.is_empty() { return "{@reference} is unbound" }
    "{@reference} is unbound: {first_few(@near_misses, "; ", "; and ")}"
  }
}

pub type Lookup<Value: Owned + Copy> =
  | found(Binding<Value>)
  | ambiguous(Ambiguous)
  | unbound(Unbound)

// A candidate is a binding of the reference's name, all of whose marks the reference has too.
pub spec fn NameTable.is_candidate(self, binder: Identifier, reference: Identifier) -> Bool {
  @get(binder) is not none
    and binder.name == reference.name
    and reference.marks.includes(binder.marks)
}

// A candidate wins if its marks include those of every other.
pub spec fn NameTable.wins(self, binder: Identifier, reference: Identifier) -> Bool {
  @is_candidate(binder, reference) and every other: Identifier {
    if @is_candidate(other, reference) { binder.marks.includes(other.marks) }
  }
}

pub spec fn NameTable.names_original(self, found: Binding<Value>) -> Bool {
  @original(found.binder) == found.original() and found.alias_of != found.binder
}

pub spec fn NameTable.is_alias_of(self, binder: Identifier, original: Identifier) -> Bool {
  binder != original and @original(binder) == original
}

pub spec fn NameTable.has_aliases(self, original: Identifier) -> Bool {
  any binder: Identifier { @is_alias_of(binder, original) }
}

// Whether an imported module needs the binding.
pub spec fn NameTable.is_needed(self, binder: Identifier) -> Bool { @needed_binders.has(binder) }

pub spec fn NameTable.is_unbound(self, reference: Identifier) -> Bool {
  every binder: Identifier { not @is_candidate(binder, reference) }
}

pub spec fn NameTable.is_ambiguous(self, reference: Identifier) -> Bool {
  not @is_unbound(reference) and every binder: Identifier { not @wins(binder, reference) }
}

// A candidate is shadowed if another has all of its marks.
pub spec fn NameTable.is_shadowed(self, binder: Identifier, reference: Identifier) -> Bool {
  any other: Identifier {
    other != binder and @is_candidate(other, reference) and other.marks.includes(binder.marks)
  }
}

pub spec fn NameTable.lists_rivals(self, rivals: [Identifier], reference: Identifier) -> Bool {
  rivals.strictly_sorted((a, b) => a.marks.precedes(b.marks)) and every binder: Identifier {
    rivals.has(binder) == (@is_candidate(binder, reference) and not @is_shadowed(binder, reference))
  }
}

// There's one near miss for each binding of the name and for nothing else, with the marks that the
// reference lacks, and the nearest are first.
pub spec fn NameTable.explains(self, misses: [NearMiss], reference: Identifier) -> Bool {
  is_complete = every binder: Identifier {
    (any miss in misses { miss.binder == binder })
      == (@get(binder) is not none and binder.name == reference.name)
  }

  is_exact = every miss in misses {
    every mark: Mark {
      miss.missing.has(mark) == (miss.binder.marks.has(mark) and not reference.marks.has(mark))
    }
  }

  is_complete
    and is_exact
    and misses.all_distinct(miss => miss.binder.marks)
    and misses.strictly_sorted((a, b) => a.precedes(b))
}

spec fn NearMiss.precedes(self, other: NearMiss) -> Bool {
  if @missing.size() == other.missing.size() {
    @binder.marks.precedes(other.binder.marks)
  } else {
    @missing.size() < other.missing.size()
  }
}

pub fn NameTable.new() -> NameTable<Value> {
  claim every binder: Identifier { result.get(binder) is none and not result.is_needed(binder) }
  claim result.size() == 0

  NameTable { values: Map(), aliases: Map(), binders: Binders.new() }
}

// The number of bindings, including aliases.
pub fn NameTable.size(self) -> Size { @values.size + @aliases.size }

// Returns the value that's bound under exactly this name and these marks. For a reference, which
// may have more marks than its binder, use `resolve`.
pub fn NameTable.get(self, binder: Identifier) -> read Value? {
  from self

  if @values.get(binder) is some(held) { return held.value }
  (try @values.get((try @aliases.get(binder)).original)).value
}

// Returns the original of what's bound under exactly this name and these marks.
pub fn NameTable.original(self, binder: Identifier) -> Identifier? {
  claim (result is none) == (@get(binder) is none)
  claim if result is some(original) { identical(@get(binder), @get(original)) }

  if @values.has(binder) { binder } else { @aliases.get(binder)?.original }
}

// Returns what an alias of this target holds, or none if it isn't bound.
fn NameTable.alias_of(self, target: Identifier) -> Alias? {
  if @values.has(target) { return Alias { original: target } }
  alias = try @aliases.get(target)
  if @loaded_binders.has(target) { Alias { ..alias, made_of: Frozen.of(target) } } else { alias }
}

// Makes a binding, unless there's already one with the same name and marks.
pub fn NameTable.bind(edit self, binder: Identifier, take value: Value) fails AlreadyBound {
  claim fails == ((old self).get(binder) is not none)
  claim if fails AlreadyBound(refusal) { refusal.binder == binder }
  claim if succeeds { @size() == (old self).size() + 1 }
  claim if succeeds { identical(@get(binder), some(old value)) } else { identical(self, old self) }
  claim if succeeds { @original(binder) == binder }
  claim every other: Identifier {
    other == binder or identical(@get(other), (old self).get(other))
  }

  claim every other: Identifier {
    other == binder or @original(other) == (old self).original(other)
  }

  if @get(binder) is not none { fail AlreadyBound { binder } }
  _ = @rebind(binder, value)
}

// Gives another name to what's bound under exactly `target`. An alias of an alias takes that one's
// original.
pub fn NameTable.alias(edit self, binder: Identifier, target: Identifier)
    fails NotBound | AlreadyBound {
  claim succeeds == ((old self).get(target) is not none and (old self).get(binder) is none)
  claim if fails NotBound(refusal) { refusal.binder == target and @get(target) is none }
  claim if fails AlreadyBound(refusal) { refusal.binder == binder and @get(binder) is not none }
  claim if succeeds { @size() == (old self).size() + 1 }
  claim if succeeds {
    @original(binder) == (old self).original(target)
  } else {
    identical(self, old self)
  }

  claim every other: Identifier {
    other == binder or identical(@get(other), (old self).get(other))
  }

  claim every other: Identifier {
    other == binder or @original(other) == (old self).original(other)
  }

  alias = @alias_of(target) else fail NotBound { binder: target }
  if @get(binder) is not none { fail AlreadyBound { binder } }
  if edit @values.get(alias.original) is some(held) { held.aliases.add(binder) }
  @aliases[binder] = alias
  @binders.add(binder)
}

// Makes or replaces a binding, and returns the value that it replaced. Its aliases give the new
// value. If it was an alias itself, it becomes an ordinary binding.
pub fn NameTable.rebind(edit self, binder: Identifier, take value: Value) -> Value? {
  claim identical(@get(binder), some(old value)) and identical(result, (old self).get(binder))
  claim @size() == (old self).size() + if result is none { 1 } else { 0 }
  claim @original(binder) == binder
  claim every other: Identifier {
    other == binder or @original(other) == (old self).original(other)
  }

  claim every other: Identifier {
    @original(other) == binder or identical(@get(other), (old self).get(other))
  }

  // The tests for emptiness spare a table that has no modules or aliases the cost of a search.
  if not @loaded_binders.is_empty() { @loaded_binders.swap_remove(binder) }
  replaced = if edit @values.get(binder) is some(held) {
    some(replace(edit held.value, value))
  } else {
    @values[binder] = Original { value }
    none
  }

  if not @aliases.is_empty() and @aliases.swap_remove(binder) is some(alias) {
    if edit @values.get(alias.original) is some(held) { held.aliases.swap_remove(binder) }
    return @values.get(alias.original)?.value
  }

  if replaced is none { @binders.add(binder) }
  replaced
}

// Removes what's bound under exactly this name and these marks, and returns the value that it gave.
// An original has to outlast its aliases, and what an imported module needs has to stay.
pub fn NameTable.remove(edit self, binder: Identifier) -> Value
    fails NotBound | StillAliased | StillNeeded {
  claim succeeds
    == ((old self).get(binder) is not none
      and not (old self).has_aliases(binder)
      and not (old self).is_needed(binder))
  claim if fails { identical(self, old self) }
  claim if fails NotBound(refusal) { refusal.binder == binder and @get(binder) is none }
  claim if fails StillAliased(refusal) {
    refusal.binder == binder and @is_alias_of(refusal.alias, binder) and every other: Identifier {
      if @is_alias_of(other, binder) { not other.precedes(refusal.alias) }
    }
  }

  claim if fails StillNeeded(refusal) {
    refusal.binder == binder and @get(binder) is not none and not @has_aliases(binder)
  }

  claim if succeeds {
    identical(some(result), (old self).get(binder)) and @get(binder) is none
  }

  claim if succeeds { @size() == (old self).size() - 1 }
  claim every other: Identifier {
    other == binder or identical(@get(other), (old self).get(other))
  }

  claim every other: Identifier {
    other == binder or @original(other) == (old self).original(other)
  }

  value = copy (@get(binder) else fail NotBound { binder })
  if @values.get(binder) is some(held) and first_of(held.aliases) is some(alias) {
    fail StillAliased { binder, alias }
  }

  if @needed_binders.has(binder) { fail StillNeeded { binder } }

  @values.swap_remove(binder)
  if @aliases.swap_remove(binder) is some(alias) {
    if edit @values.get(alias.original) is some(held) { held.aliases.swap_remove(binder) }
  }

  @binders.remove(binder)
  value
}

// Returns the binding that wins, with a copy of its value, or none if there's no candidate.
pub fn NameTable.resolve(self, reference: Identifier) -> Binding<Value>? fails Ambiguous {
  claim if succeeds and result is some(found) {
    @wins(found.binder, reference) and identical(some(found.value), @get(found.binder))
  }

  claim if succeeds and result is some(found) { @names_original(found) }
  claim if succeeds and result is none { @is_unbound(reference) }
  claim if fails { @is_ambiguous(reference) }
  claim never panics
  claim if fails Ambiguous(ambiguous) {
    ambiguous.reference == reference and @lists_rivals(ambiguous.rivals, reference)
  }

  candidates = @binders.candidates(reference)

  // Only a largest candidate can include all the others.
  largest = try candidates.max_by(set => set.size())
  binder = Identifier { ..reference, marks: largest }
  prove @is_candidate(binder, reference)
  if not candidates.all(set => largest.includes(set)) {
    prove every set in candidates {
      if set.includes(largest) { set == largest }
    } by {
      marks.superset_is_larger(set, largest)
    }

    // Only the largest could have won.
    prove every other: Identifier {
      if @wins(other, reference) { other == binder }
    }

    prove every set in candidates {
      @is_candidate(Identifier { ..reference, marks: set }, reference)
    }

    fail Ambiguous { reference, rivals: @rivals(reference) }
  }

  // With a plain index here, an importer's release would reject the guard as unproved.
  value = @get(binder) else panic("every binder has a value")
  if @aliases.is_empty() { return Binding { binder, value } }
  Binding { alias_of: @aliases.get(binder)?.original, binder, value }
}

// Like `resolve`, but it explains a reference that has no candidate. That reads every binding of
// the name, so prefer `resolve` where an unbound name is no error.
pub fn NameTable.lookup(self, reference: Identifier) -> Lookup<Value> {
  claim match result {
    :found(found) => @wins(found.binder, reference)
      and identical(some(found.value), @get(found.binder))
      and @names_original(found)
    :ambiguous(ambiguous) => @is_ambiguous(reference)
      and ambiguous.reference == reference
      and @lists_rivals(ambiguous.rivals, reference)
    :unbound(unbound) => @is_unbound(reference)
      and unbound.reference == reference
      and @explains(unbound.near_misses, reference)
  }

  // No capture: a binding that has a macro's mark is never found by a name that lacks it.
  claim if result is :found(found) {
    every mark: Mark {
      reference.marks.has(mark) or not found.binder.marks.has(mark)
    }
  }

  winner = @resolve(reference) catch ambiguous { return :ambiguous(ambiguous) }
  if winner is some(binding) { return :found(binding) }
  :unbound(Unbound { reference, near_misses: @near_misses(reference) })
}

// Whether two references' winners have one original, or both are unbound and have one name.
pub fn NameTable.means_same(self, first: Identifier, second: Identifier) -> Bool fails Ambiguous {
  claim fails == (@is_ambiguous(first) or @is_ambiguous(second))
  claim if fails Ambiguous(ambiguous) {
    ambiguous.reference == if @is_ambiguous(first) { first } else { second }
  }

  claim if succeeds and (@is_unbound(first) or @is_unbound(second)) {
    result == (@is_unbound(first) and @is_unbound(second) and first.name == second.name)
  }

  claim if succeeds {
    every a: Identifier {
      every b: Identifier {
        if @wins(a, first) and @wins(b, second) { result == (@original(a) == @original(b)) }
      }
    }
  }

  // A reference has one winner at most.
  prove every a: Identifier {
    every b: Identifier {
      if (@wins(a, first) and @wins(b, first)) or (@wins(a, second) and @wins(b, second)) { a == b }
    }
  } by {
    marks.same_marks_are_equal(a.marks, b.marks)
  }

  match (@resolve(first), @resolve(second)) {
    (some(a), some(b)) => a.original() == b.original()
    (none, none) => first.name == second.name
    else => false
  }
}

// Keeps these binders from ever being removed.
internal fn NameTable.mark_needed(edit self, binders: [Identifier]) {
  claim every binder: Identifier {
    @is_needed(binder) == (binders.has(binder) or (old self).is_needed(binder))
  }

  @needed_binders.extend(binders)
}

// What a module keeps of a binding. An alias's target may be another module's alias.
internal type Sealed<Value: Owned + Copy> = value(Value) | alias(Identifier)

internal fn Sealed.target(self) -> Identifier? {
  if self is :alias(target) { target } else { none }
}

// Returns a copy of every binding, in order of their binders.
internal fn NameTable.sealed_bindings(self) -> List<(Identifier, Sealed<Value>)> {
  claim every binder: Identifier {
    (any binding in result { binding.0 == binder }) == (@get(binder) is not none)
  }

  var bindings = List<(Identifier, Sealed<Value>)>()
  for binder, held in @values {
    invariant every binding in bindings { @get(binding.0) is not none }
    invariant every other, _ in @values {
      _rest.has(other) or any binding in bindings { binding.0 == other }
    }

    bindings.push((binder, :value(held.value)))
  }

  for binder, alias in @aliases {
    invariant every binding in bindings { @get(binding.0) is not none }
    invariant every other, _ in @values {
      any binding in bindings { binding.0 == other }
    }

    invariant every other, _ in @aliases {
      _rest.has(other) or any binding in bindings { binding.0 == other }
    }

    bindings.push((binder, :alias(alias.made_of?.value else alias.original)))
  }

  bindings.sort_with((a, b) => a.0.precedes(b.0))
  bindings
}

fn NameTable.near_misses(self, reference: Identifier) -> List<NearMiss> {
  claim @explains(result, reference)

  var misses = marks.in_order(@binders.all_named(reference.name)).map(set => NearMiss {
    binder: Identifier { ..reference, marks: set },
    missing: set.difference(reference.marks),
  })

  // This sort is stable, so ties stay in order of their marks.
  misses.sort_by_int(miss => miss.missing.size())
  misses
}

fn NameTable.rivals(self, reference: Identifier) -> List<Identifier> {
  claim @lists_rivals(result, reference)

  candidates = @binders.candidates(reference)
  rivals = candidates.filter(set => not candidates.any(other => other.exceeds(set)))
  prove every set in candidates {
    candidates.any(other => other.exceeds(set))
      == @is_shadowed(Identifier { ..reference, marks: set }, reference)
  } by {
    prove every other in candidates {
      @is_candidate(Identifier { ..reference, marks: other }, reference)
    }
  }

  // They're only sorted here, so that finding a winner doesn't pay for it.
  marks.in_order(rivals).map(set => Identifier { ..reference, marks: set })
}

// Tables that hold the same bindings give the same whole answer, however they were filled.
pub proof fn order_of_binding_is_ignored(
  a: NameTable<Int>,
  b: NameTable<Int>,
  reference: Identifier,
) {
  require every binder: Identifier { a.get(binder) == b.get(binder) }
  require every binder: Identifier { a.original(binder) == b.original(binder) }
  claim a.lookup(reference) == b.lookup(reference)

  prove every binder: Identifier {
    a.is_candidate(binder, reference) == b.is_candidate(binder, reference)
  }

  prove every binder: Identifier { a.wins(binder, reference) == b.wins(binder, reference) }

  // There's only one way to list the same rivals or near misses in strict order.
  match (a.lookup(reference), b.lookup(reference)) {
    (:found(x), :found(y)) => marks.same_marks_are_equal(x.binder.marks, y.binder.marks)
    (:ambiguous(x), :ambiguous(y)) => {
      prove every binder: Identifier { x.rivals.has(binder) == y.rivals.has(binder) }
      same_members_sorted(x.rivals, y.rivals, (p, q) => p.marks.precedes(q.marks))
    }
    (:unbound(x), :unbound(y)) => {
      explanations_agree(b, reference, x.near_misses, y.near_misses)
      same_members_sorted(x.near_misses, y.near_misses, (p, q) => p.precedes(q))
    }
    else => {}
  }
}

// A removal leaves no trace. A lookup gives the same whole answer as it does in `rest`, which is
// any table that holds just the other bindings.
pub fn removal_leaves_no_trace(
  take table: NameTable<Int>,
  removed: Identifier,
  rest: NameTable<Int>,
  reference: Identifier,
) -> Bool {
  proved require rest.get(removed) is none
  proved require every other: Identifier {
    other == removed
      or (rest.get(other) == table.get(other) and rest.original(other) == table.original(other))
  }

  claim if succeeds { result }

  _ = table.remove(removed)
  proof order_of_binding_is_ignored(table, rest, reference)
  table.lookup(reference) == rest.lookup(reference)
}

// A near miss in one explanation of a reference is in any other.
proof fn explanations_agree(
  names: NameTable<Int>,
  reference: Identifier,
  x: [NearMiss],
  y: [NearMiss],
) {
  require names.explains(x, reference), names.explains(y, reference)
  claim every miss in x { y.has(miss) }

  prove every miss in x { y.has(miss) } by {
    if y.first_where(other => other.binder == miss.binder) is some(twin) {
      marks.same_marks_are_equal(miss.missing, twin.missing)
    }
  }
}
