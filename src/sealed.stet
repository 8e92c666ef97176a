// The copy of a table's bindings that a module keeps.

part of names

// What a module keeps of a binding. An alias's target may be another module's alias.
internal type Sealed<Value: Owned + Copy> = value(Value) | alias(Identifier)

internal fn Sealed.target(self) -> Identifier? {
  if self is :alias(target) { target } else { none }
}

// Returns a copy of every binding, in order of their binders.
internal fn NameTable.sealed_bindings(self) -> List<(Identifier, Sealed<Value>)> {
  claim every binder: Identifier {
    (any binding in result { binding.0 == binder }) == (@get(binder) is not none)
  }

  var bindings = List<(Identifier, Sealed<Value>)>()
  for binder, held in @values {
    invariant every binding in bindings { @get(binding.0) is not none }
    invariant every other, _ in @values {
      _rest.has(other) or any binding in bindings { binding.0 == other }
    }

    bindings.push((binder, :value(held.value)))
  }

  for binder, alias in @aliases {
    invariant every binding in bindings { @get(binding.0) is not none }
    invariant every other, _ in @values {
      any binding in bindings { binding.0 == other }
    }

    invariant every other, _ in @aliases {
      _rest.has(other) or any binding in bindings { binding.0 == other }
    }

    bindings.push((binder, :alias(alias.target())))
  }

  bindings.sort_with((a, b) => a.0.precedes(b.0))
  bindings
}
