// The aliases of each original, so that a removal needn't search the table for them.

import ./identifier { Identifier }

// They aren't kept in order, since that would make each alias up to five times slower to make, and
// only a refusal needs the first.
pub type AliasIndex { by_original: Map<Identifier, Set<Identifier>> }

pub spec fn AliasIndex.has(self, original: Identifier, alias: Identifier) -> Bool {
  @by_original.get(original) is some(aliases) and aliases.has(alias)
}

pub fn AliasIndex.new() -> AliasIndex { AliasIndex { by_original: Map() } }

pub fn AliasIndex.add(edit self, original: Identifier, alias: Identifier) {
  @by_original.get_or_insert(original, Set()).add(alias)
}

pub fn AliasIndex.remove(edit self, original: Identifier, alias: Identifier) {
  edit aliases = @by_original.get(original) else return
  aliases.swap_remove(alias)
  if aliases.is_empty() { @by_original.swap_remove(original) }
}

// Returns the original's first alias, by name and then by marks.
pub fn AliasIndex.first(self, original: Identifier) -> Identifier? {
  claim if result is some(first) { @has(original, first) }
  claim every alias: Identifier {
    if @has(original, alias) { result is some(first) and not alias.precedes(first) }
  }

  var first: Identifier? = none
  aliases = try @by_original.get(original)
  for alias in aliases {
    invariant if first is some(least) { aliases.has(least) }
    invariant every done in aliases {
      _rest.has(done) or (first is some(least) and not done.precedes(least))
    }

    if first is some(earlier) and not alias.precedes(earlier) { continue }
    first = alias
  }

  first
}
