// Aliases, and the links between them and their originals.

part of names

type Original<Value: Owned + Copy> {
  value: Value,

  // These spare a removal from searching the table. They aren't kept in order, since that would
  // make each alias up to five times slower to make, and only a refusal needs the first.
  aliases: SmallSet<Identifier> = :empty,
}

// An alias gives its original's value in this table. It also has a *target*, which is the binding
// that it's an alias of once the table is sealed. That's usually the original. But it can be a
// built-in or a loaded binding that's itself an alias here, and each of those may have another
// original in the next importer's table.
type Alias {
  original: Identifier,

  // The target, unless that's the original. Few aliases have one, so a Frozen keeps the rest small.
  other_target: Frozen<Identifier>?,
}

fn Alias.new(target: Identifier, take original: Identifier) -> Alias {
  other_target = if target == original { none } else { some(Frozen.of(target)) }
  Alias { original, other_target }
}

fn Alias.target(self) -> Identifier { @other_target?.value else @original }

// Gives another name to what's bound under exactly `target`. An alias of an alias takes that one's
// original.
pub fn NameTable.alias(edit self, binder: Identifier, target: Identifier)
    fails NotBound | AlreadyBound {
  claim succeeds == ((old self).get(target) is not none and (old self).get(binder) is none)
  claim if fails NotBound(refusal) { refusal.binder == target and @get(target) is none }
  claim if fails AlreadyBound(refusal) { refusal.binder == binder and @get(binder) is not none }
  claim if succeeds { @size() == (old self).size() + 1 }
  claim if succeeds {
    @original(binder) == (old self).original(target)
  } else {
    identical(self, old self)
  }

  claim every other: Identifier {
    other == binder or identical(@get(other), (old self).get(other))
  }

  claim every other: Identifier {
    other == binder or @original(other) == (old self).original(other)
  }

  alias = @new_alias(target) else fail NotBound { binder: target }
  if @get(binder) is not none { fail AlreadyBound { binder } }
  link_alias(edit @values, edit @aliases, binder, alias)
  @binders.add(binder)
}

// Returns the alias to make by hand, or none if the target isn't bound.
fn NameTable.new_alias(self, target: Identifier) -> Alias? {
  if @values.has(target) { return Alias(target, original: target) }
  existing = try @aliases.get(target)

  // A loaded alias is still there when the table is sealed, so it can be a target. One that this
  // table made may be removed or rebound by then, so the new alias takes over its target instead.
  if @imports.is_loaded(target) { Alias(target, existing.original) } else { existing }
}

// Only these two add or drop an alias, so that each original's list of them stays right. They take
// the table's fields, since its claims don't hold while a binding is half made.
fn link_alias<Value: Owned + Copy>(
  edit values: Map<Identifier, Original<Value>>,
  edit aliases: Map<Identifier, Alias>,
  binder: Identifier,
  take alias: Alias,
) {
  if edit values.get(alias.original) is some(held) { held.aliases.add(binder) }
  aliases[binder] = alias
}

// Returns the alias that was dropped, or none if the binder wasn't one.
fn unlink_alias<Value: Owned + Copy>(
  edit values: Map<Identifier, Original<Value>>,
  edit aliases: Map<Identifier, Alias>,
  binder: Identifier,
) -> Alias? {
  // A table that has no aliases is spared the cost of hashing the binder.
  if aliases.is_empty() { return none }
  alias = try aliases.swap_remove(binder)
  if edit values.get(alias.original) is some(held) { held.aliases.swap_remove(binder) }
  alias
}

// Returns the first of an original's aliases, by name and then by marks.
fn NameTable.first_alias(self, original: Identifier) -> Identifier? {
  (try @values.get(original)).aliases.min_with((a, b) => a.precedes(b))
}
