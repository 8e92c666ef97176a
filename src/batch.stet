// Makes many bindings or none, without copying the table that they're for.

part of names

// Bindings that have been checked against a table, and are waiting to be added to it.
internal type Batch<Value: Owned + Copy> {
  values: Map<Identifier, Value>,
  aliases: Map<Identifier, Alias>,
}

internal fn Batch.new() -> Batch<Value> { Batch { values: Map(), aliases: Map() } }

internal fn Batch.binders(self) -> List<Identifier> {
  claim every binder: Identifier { result.has(binder) == @has(binder) }

  @values.keys() + @aliases.keys()
}

internal spec fn Batch.has(self, binder: Identifier) -> Bool {
  @values.has(binder) or @aliases.has(binder)
}

// Returns what the table's `original` will, once the batch is added.
internal fn Batch.original(self, table: NameTable<Value>, binder: Identifier) -> Identifier? {
  if @values.has(binder) { return binder }
  @aliases.get(binder)?.original else table.original(binder)
}

internal fn Batch.bind(edit self, table: NameTable<Value>, binder: Identifier, take value: Value) {
  if @original(table, binder) is not none { fail AlreadyBound { binder } }
  @values[binder] = value
}

// The target is one of a module's bindings or built-ins. Unlike `NameTable.alias`, this keeps the
// target even if it's a built-in that the table made as an alias, since the module meant that
// built-in, and each later importer has its own.
internal fn Batch.alias(
  edit self,
  table: NameTable<Value>,
  binder: Identifier,
  target: Identifier,
) {
  original = @original(table, target) else fail NotBound { binder: target }
  if @original(table, binder) is not none { fail AlreadyBound { binder } }
  @aliases[binder] = Alias(target, original)
}

// Whether its binders are all new to the table, and each of its aliases has an original.
internal spec fn Batch.fits(self, table: NameTable<Value>) -> Bool {
  (every binder, _ in @values { table.get(binder) is none and not @aliases.has(binder) })
    and every binder, alias in @aliases {
      table.get(binder) is none
        and (@values.has(alias.original) or table.values.has(alias.original))
    }
}

internal fn NameTable.add_all(edit self, batch: Batch<Value>) {
  proved require batch.fits(self)
  claim every binder: Identifier { @original(binder) == batch.original(old self, binder) }
  claim @keeps(old self)

  for binder, value in batch.values {
    invariant every other: Identifier {
      (@values.has(other) or @aliases.has(other)) == @binders.has(other.name, other.marks)
    }

    invariant every other: Identifier {
      is_done = batch.values.has(other) and not _rest.has(other)
      identical(
        @values.get(other)?.value,
        if is_done { batch.values.get(other) } else { (old @values).get(other)?.value },
      )
    }

    @values[binder] = Original { value }
    @binders.add(binder)
  }

  for binder, alias in batch.aliases {
    invariant every other: Identifier {
      (@values.has(other) or @aliases.has(other)) == @binders.has(other.name, other.marks)
    }

    invariant indexes_aliases(@values, @aliases)
    invariant every other: Identifier {
      is_done = batch.aliases.has(other) and not _rest.has(other)
      @aliases.get(other)
        == if is_done { batch.aliases.get(other) } else { (old @aliases).get(other) }
    }

    link_alias(edit @values, edit @aliases, binder, alias)
    @binders.add(binder)
  }
}
