// The aliases of each original, so that a removal needn't search the table for them.

import ./identifier { Identifier }

// They aren't kept in order, since that would make each alias up to five times slower to make, and
// only a refusal needs the first.
pub type AliasIndex { by_original: Map<Identifier, Set<Identifier>> }

pub fn AliasIndex.new() -> AliasIndex { AliasIndex { by_original: Map() } }

pub fn AliasIndex.add(edit self, original: Identifier, alias: Identifier) {
  @by_original.get_or_insert(original, Set()).add(alias)
}

pub fn AliasIndex.remove(edit self, original: Identifier, alias: Identifier) {
  edit aliases = @by_original.get(original) else return
  aliases.swap_remove(alias)
  if aliases.is_empty() { @by_original.swap_remove(original) }
}

// Returns the original's first alias, by name and then by marks.
pub fn AliasIndex.first(self, original: Identifier) -> Identifier? {
  aliases = try @by_original.get(original)
  var first = 0
  for at in 1..aliases.size {
    if aliases.key_at(at).precedes(aliases.key_at(first)) { first = at }
  }

  if aliases.is_empty() { none } else { aliases.key_at(first) }
}
