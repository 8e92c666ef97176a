// The rule that picks a reference's binding.

part of names

// Returns the binding that wins, with a copy of its value, or none if there's no candidate.
pub fn NameTable.resolve(self, reference: Identifier) -> Binding<Value>? fails Ambiguous {
  claim if succeeds and result is some(found) {
    @wins(found.binder, reference) and identical(some(found.value), @get(found.binder))
  }

  claim if succeeds and result is some(found) { @names_original(found) }
  claim if succeeds and result is none { @is_unbound(reference) }
  claim if fails { @is_ambiguous(reference) }
  claim never panics
  claim if fails Ambiguous(ambiguous) {
    ambiguous.reference == reference and @lists_rivals(ambiguous.rivals, reference)
  }

  candidates = @binders.candidates(reference)

  // Only a largest candidate can include all the others.
  largest = try candidates.max_by(set => set.size())
  binder = Identifier { ..reference, marks: largest }
  prove @is_candidate(binder, reference)
  if not candidates.all(set => largest.includes(set)) {
    prove every set in candidates {
      if set.includes(largest) { set == largest }
    } by {
      marks.superset_is_larger(set, largest)
    }

    // Only the largest could have won.
    prove every other: Identifier {
      if @wins(other, reference) { other == binder }
    }

    prove every set in candidates {
      @is_candidate(Identifier { ..reference, marks: set }, reference)
    }

    fail Ambiguous { reference, rivals: @rivals(reference) }
  }

  // With a plain index here, an importer's release would reject the guard as unproved.
  @binding(binder) else panic("every binder has a value")
}

// Returns what's bound under exactly this name and these marks, with a copy of its value.
fn NameTable.binding(self, take binder: Identifier) -> Binding<Value>? {
  if @values.get(binder) is some(held) { return Binding { binder, value: held.value } }
  original = (try @aliases.get(binder)).original
  Binding { binder, value: (try @values.get(original)).value, alias_of: original }
}

// Like `resolve`, but it explains a reference that has no candidate. That reads every binding of
// the name, so prefer `resolve` where an unbound name is no error.
pub fn NameTable.lookup(self, reference: Identifier) -> Lookup<Value> {
  claim match result {
    :found(found) => @wins(found.binder, reference)
      and identical(some(found.value), @get(found.binder))
      and @names_original(found)
    :ambiguous(ambiguous) => @is_ambiguous(reference)
      and ambiguous.reference == reference
      and @lists_rivals(ambiguous.rivals, reference)
    :unbound(unbound) => @is_unbound(reference)
      and unbound.reference == reference
      and @explains(unbound.near_misses, reference)
  }

  // No capture: a binding that has a macro's mark is never found by a name that lacks it.
  claim if result is :found(found) {
    every mark: Mark {
      reference.marks.has(mark) or not found.binder.marks.has(mark)
    }
  }

  winner = @resolve(reference) catch ambiguous { return :ambiguous(ambiguous) }
  if winner is some(binding) { return :found(binding) }
  :unbound(Unbound { reference, near_misses: @near_misses(reference) })
}

// Whether two references' winners have one original, or both are unbound and have one name.
pub fn NameTable.means_same(self, first: Identifier, second: Identifier) -> Bool fails Ambiguous {
  claim fails == (@is_ambiguous(first) or @is_ambiguous(second))
  claim if fails Ambiguous(ambiguous) {
    ambiguous.reference == if @is_ambiguous(first) { first } else { second }
  }

  claim if succeeds and (@is_unbound(first) or @is_unbound(second)) {
    result == (@is_unbound(first) and @is_unbound(second) and first.name == second.name)
  }

  claim if succeeds {
    every a: Identifier {
      every b: Identifier {
        if @wins(a, first) and @wins(b, second) { result == (@original(a) == @original(b)) }
      }
    }
  }

  // A reference has one winner at most.
  prove every a: Identifier {
    every b: Identifier {
      if (@wins(a, first) and @wins(b, first)) or (@wins(a, second) and @wins(b, second)) { a == b }
    }
  } by {
    marks.same_marks_are_equal(a.marks, b.marks)
  }

  match (@resolve(first), @resolve(second)) {
    (some(a), some(b)) => a.original() == b.original()
    (none, none) => first.name == second.name
    else => false
  }
}

fn NameTable.near_misses(self, reference: Identifier) -> List<NearMiss> {
  claim @explains(result, reference)

  var misses = marks.in_order(@binders.all_named(reference.name)).map(set => NearMiss {
    binder: Identifier { ..reference, marks: set },
    missing: set.difference(reference.marks),
  })

  // This sort is stable, so ties stay in order of their marks.
  misses.sort_by_int(miss => miss.missing.size())
  misses
}

fn NameTable.rivals(self, reference: Identifier) -> List<Identifier> {
  claim @lists_rivals(result, reference)

  candidates = @binders.candidates(reference)
  rivals = candidates.filter(set => not candidates.any(other => other.exceeds(set)))
  prove every set in candidates {
    candidates.any(other => other.exceeds(set))
      == @is_shadowed(Identifier { ..reference, marks: set }, reference)
  } by {
    prove every other in candidates {
      @is_candidate(Identifier { ..reference, marks: other }, reference)
    }
  }

  // They're only sorted here, so that finding a winner doesn't pay for it.
  marks.in_order(rivals).map(set => Identifier { ..reference, marks: set })
}
