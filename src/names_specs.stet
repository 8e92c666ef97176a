// The terms that the table's claims are written in. None of this is built into a program.

part of names

// A candidate is a binding of the reference's name, all of whose marks the reference has too.
pub spec fn NameTable.is_candidate(self, binder: Identifier, reference: Identifier) -> Bool {
  @get(binder) is not none
    and binder.name == reference.name
    and reference.marks.includes(binder.marks)
}

// A candidate wins if its marks include those of every other.
pub spec fn NameTable.wins(self, binder: Identifier, reference: Identifier) -> Bool {
  @is_candidate(binder, reference) and every other: Identifier {
    if @is_candidate(other, reference) { binder.marks.includes(other.marks) }
  }
}

pub spec fn NameTable.names_original(self, found: Binding<Value>) -> Bool {
  @original(found.binder) == found.original() and found.alias_of != found.binder
}

pub spec fn NameTable.is_alias_of(self, binder: Identifier, original: Identifier) -> Bool {
  binder != original and @original(binder) == original
}

pub spec fn NameTable.has_aliases(self, original: Identifier) -> Bool {
  any binder: Identifier { @is_alias_of(binder, original) }
}

// Whether an imported module needs the binding.
pub spec fn NameTable.is_needed(self, binder: Identifier) -> Bool { @imports.needs.has(binder) }

pub spec fn NameTable.is_unbound(self, reference: Identifier) -> Bool {
  every binder: Identifier { not @is_candidate(binder, reference) }
}

pub spec fn NameTable.is_ambiguous(self, reference: Identifier) -> Bool {
  not @is_unbound(reference) and every binder: Identifier { not @wins(binder, reference) }
}

// A candidate is shadowed if another has all of its marks.
pub spec fn NameTable.is_shadowed(self, binder: Identifier, reference: Identifier) -> Bool {
  any other: Identifier {
    other != binder and @is_candidate(other, reference) and other.marks.includes(binder.marks)
  }
}

pub spec fn NameTable.lists_rivals(self, rivals: [Identifier], reference: Identifier) -> Bool {
  rivals.strictly_sorted((a, b) => a.marks.precedes(b.marks)) and every binder: Identifier {
    rivals.has(binder) == (@is_candidate(binder, reference) and not @is_shadowed(binder, reference))
  }
}

// There's one near miss for each binding of the name and for nothing else, with the marks that the
// reference lacks, and the nearest are first.
pub spec fn NameTable.explains(self, misses: [NearMiss], reference: Identifier) -> Bool {
  is_complete = every binder: Identifier {
    (any miss in misses { miss.binder == binder })
      == (@get(binder) is not none and binder.name == reference.name)
  }

  is_exact = every miss in misses {
    every mark: Mark {
      miss.missing.has(mark) == (miss.binder.marks.has(mark) and not reference.marks.has(mark))
    }
  }

  is_complete
    and is_exact
    and misses.all_distinct(miss => miss.binder.marks)
    and misses.strictly_sorted((a, b) => a.precedes(b))
}

spec fn NearMiss.precedes(self, other: NearMiss) -> Bool {
  if @missing.size() == other.missing.size() {
    @binder.marks.precedes(other.binder.marks)
  } else {
    @missing.size() < other.missing.size()
  }
}

// Whether each of the earlier table's bindings is here, with the same value and original.
pub spec fn NameTable.keeps(self, earlier: NameTable<Value>) -> Bool {
  every binder: Identifier {
    if earlier.get(binder) is not none {
      identical(@get(binder), earlier.get(binder)) and @original(binder) == earlier.original(binder)
    }
  }
}

spec fn indexes_aliases<Value: Owned + Copy>(
  values: Map<Identifier, Original<Value>>,
  aliases: Map<Identifier, Alias>,
) -> Bool {
  every original: Identifier {
    every binder: Identifier {
      (values.get(original) is some(held) and held.aliases.has(binder))
        == (aliases.get(binder)?.original == original)
    }
  }
}
