// Laws that compare two tables. They're here to be proved, and no program calls them.

part of names

// Tables that hold the same bindings give the same whole answer, however they were filled.
pub proof fn order_of_binding_is_ignored(
  a: NameTable<Int>,
  b: NameTable<Int>,
  reference: Identifier,
) {
  require every binder: Identifier { a.get(binder) == b.get(binder) }
  require every binder: Identifier { a.original(binder) == b.original(binder) }
  claim a.lookup(reference) == b.lookup(reference)

  prove every binder: Identifier {
    a.is_candidate(binder, reference) == b.is_candidate(binder, reference)
  }

  prove every binder: Identifier { a.wins(binder, reference) == b.wins(binder, reference) }

  // There's only one way to list the same rivals or near misses in strict order.
  match (a.lookup(reference), b.lookup(reference)) {
    (:found(x), :found(y)) => marks.same_marks_are_equal(x.binder.marks, y.binder.marks)
    (:ambiguous(x), :ambiguous(y)) => {
      prove every binder: Identifier { x.rivals.has(binder) == y.rivals.has(binder) }
      same_members_sorted(x.rivals, y.rivals, (p, q) => p.marks.precedes(q.marks))
    }
    (:unbound(x), :unbound(y)) => {
      explanations_agree(b, reference, x.near_misses, y.near_misses)
      same_members_sorted(x.near_misses, y.near_misses, (p, q) => p.precedes(q))
    }
    else => {}
  }
}

// After a removal, a lookup gives the same whole answer as it does in `rest`, which is any table
// that holds just the other bindings. This can't be a `proof fn`, since it edits a table.
pub fn law_that_removal_leaves_no_trace(
  take table: NameTable<Int>,
  removed: Identifier,
  rest: NameTable<Int>,
  reference: Identifier,
) -> Bool {
  proved require rest.get(removed) is none
  proved require every other: Identifier {
    other == removed
      or (rest.get(other) == table.get(other) and rest.original(other) == table.original(other))
  }

  claim if succeeds { result }

  _ = table.remove(removed)
  proof order_of_binding_is_ignored(table, rest, reference)
  table.lookup(reference) == rest.lookup(reference)
}

// A near miss in one explanation of a reference is in any other.
proof fn explanations_agree(
  names: NameTable<Int>,
  reference: Identifier,
  x: [NearMiss],
  y: [NearMiss],
) {
  require names.explains(x, reference), names.explains(y, reference)
  claim every miss in x { y.has(miss) }

  prove every miss in x { y.has(miss) } by {
    if y.first_where(other => other.binder == miss.binder) is some(twin) {
      marks.same_marks_are_equal(miss.missing, twin.missing)
    }
  }
}
