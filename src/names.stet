// The name table, and the calls that make, replace and remove its bindings.

part aliases, answers, batch, lookup, names_laws, names_specs, sealed

import ./binders { Binders }
import ./identifier { Identifier }
import ./import_record { ImportRecord }
import ./loaded { ImportStep, LoadedModule }
import ./marks { Mark, MarkSet }
import ./small_set { SmallSet }

// Holds a value for each *binder*, which is the name and the marks that it was bound under.
// An alias is a binder that has no value of its own, and gives that of its *original*.
pub type NameTable<Value: Owned + Copy> {
  values: Map<Identifier, Original<Value>>,
  aliases: Map<Identifier, Alias>,
  binders: Binders,
  imports: ImportRecord,
}
  claim every binder: Identifier {
    (@values.has(binder) or @aliases.has(binder)) == @binders.has(binder.name, binder.marks)
  }

  // No alias dangles, and there are no chains or cycles to follow.
  claim every binder, alias in @aliases { @values.has(alias.original) and not @values.has(binder) }

  claim indexes_aliases(@values, @aliases)

  // Only an import changes what's needed.
  claim every method except [note_import] {
    every binder: Identifier { @is_needed(binder) == (old self).is_needed(binder) }
  }

pub fn NameTable.new() -> NameTable<Value> {
  claim every binder: Identifier { result.get(binder) is none and not result.is_needed(binder) }
  claim result.size() == 0

  NameTable { values: Map(), aliases: Map(), binders: Binders.new(), imports: ImportRecord.new() }
}

// The number of bindings, including aliases.
pub fn NameTable.size(self) -> Size { @values.size + @aliases.size }

// Returns the value that's bound under exactly this name and these marks. For a reference, which
// may have more marks than its binder, use `resolve`.
pub fn NameTable.get(self, binder: Identifier) -> read Value? {
  from self

  if @values.get(binder) is some(held) { return held.value }
  (try @values.get((try @aliases.get(binder)).original)).value
}

// Returns the original of what's bound under exactly this name and these marks.
pub fn NameTable.original(self, binder: Identifier) -> Identifier? {
  claim (result is none) == (@get(binder) is none)
  claim if result is some(original) { identical(@get(binder), @get(original)) }

  if @values.has(binder) { binder } else { @aliases.get(binder)?.original }
}

// Makes a binding, unless there's already one with the same name and marks.
pub fn NameTable.bind(edit self, binder: Identifier, take value: Value) fails AlreadyBound {
  claim fails == ((old self).get(binder) is not none)
  claim if fails AlreadyBound(refusal) { refusal.binder == binder }
  claim if succeeds { @size() == (old self).size() + 1 }
  claim if succeeds { identical(@get(binder), some(old value)) } else { identical(self, old self) }
  claim if succeeds { @original(binder) == binder }
  claim every other: Identifier {
    other == binder or identical(@get(other), (old self).get(other))
  }

  claim every other: Identifier {
    other == binder or @original(other) == (old self).original(other)
  }

  if @get(binder) is not none { fail AlreadyBound { binder } }
  _ = @rebind(binder, value)
}

// Makes or replaces a binding, and returns the value that it replaced. Its aliases give the new
// value. If it was an alias itself, it becomes an ordinary binding.
pub fn NameTable.rebind(edit self, binder: Identifier, take value: Value) -> Value? {
  claim identical(@get(binder), some(old value)) and identical(result, (old self).get(binder))
  claim @size() == (old self).size() + if result is none { 1 } else { 0 }
  claim @original(binder) == binder
  claim every other: Identifier {
    other == binder or @original(other) == (old self).original(other)
  }

  claim every other: Identifier {
    @original(other) == binder or identical(@get(other), (old self).get(other))
  }

  if edit @values.get(binder) is some(held) {
    @imports.note_rebinding(binder)
    return replace(edit held.value, value)
  }

  @values[binder] = Original { value }
  if unlink_alias(edit @values, edit @aliases, binder) is some(alias) {
    @imports.note_rebinding(binder)
    return @values.get(alias.original)?.value
  }

  @binders.add(binder)
  none
}

// Removes what's bound under exactly this name and these marks, and returns the value that it gave.
// An original has to outlast its aliases, and what an imported module needs has to stay.
pub fn NameTable.remove(edit self, binder: Identifier) -> Value
    fails NotBound | StillAliased | StillNeeded {
  claim succeeds
    == ((old self).get(binder) is not none
      and not (old self).has_aliases(binder)
      and not (old self).is_needed(binder))
  claim if fails { identical(self, old self) }
  claim if fails NotBound(refusal) { refusal.binder == binder and @get(binder) is none }
  claim if fails StillAliased(refusal) {
    refusal.binder == binder and @is_alias_of(refusal.alias, binder) and every other: Identifier {
      if @is_alias_of(other, binder) { not other.precedes(refusal.alias) }
    }
  }

  claim if fails StillNeeded(refusal) {
    refusal.binder == binder and @get(binder) is not none and not @has_aliases(binder)
  }

  claim if succeeds {
    identical(some(result), (old self).get(binder)) and @get(binder) is none
  }

  claim if succeeds { @size() == (old self).size() - 1 }
  claim every other: Identifier {
    other == binder or identical(@get(other), (old self).get(other))
  }

  claim every other: Identifier {
    other == binder or @original(other) == (old self).original(other)
  }

  value = copy (@get(binder) else fail NotBound { binder })
  if @first_alias(binder) is some(alias) { fail StillAliased { binder, alias } }
  if @imports.is_needed(binder) { fail StillNeeded { binder } }

  @values.swap_remove(binder)
  _ = unlink_alias(edit @values, edit @aliases, binder)
  @binders.remove(binder)
  value
}

internal fn NameTable.import_record(self) -> read ImportRecord { @imports }

// Records an import whose bindings have been added. Neither the binders that it loaded nor its
// module's built-ins can be removed afterward.
internal fn NameTable.note_import(
  edit self,
  take step: ImportStep,
  take modules: List<(Text, LoadedModule)>,
  binders: [Identifier],
  built_ins: [Identifier],
) {
  claim every binder: Identifier {
    @is_needed(binder)
      == (binders.has(binder) or built_ins.has(binder) or (old self).is_needed(binder))
  }

  @imports.note_import(step, modules, binders, built_ins)
}
