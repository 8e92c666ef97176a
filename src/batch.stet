// Makes many bindings or none, without copying the table that they're for.

part of names

// Bindings that have been checked against a table, and are waiting to be added to it.
internal type Batch<Value: Owned + Copy> {
  values: Map<Identifier, Value>,
  aliases: Map<Identifier, Identifier>,
}

internal fn Batch.new() -> Batch<Value> { Batch { values: Map(), aliases: Map() } }

internal fn Batch.binders(self) -> List<Identifier> { @values.keys() + @aliases.keys() }

// Returns what the table's `original` will, once the batch is added.
internal fn Batch.original(self, table: NameTable<Value>, binder: Identifier) -> Identifier? {
  if @values.has(binder) { return binder }
  if @aliases.get(binder) is some(original) { original } else { table.original(binder) }
}

internal fn Batch.bind(edit self, table: NameTable<Value>, binder: Identifier, take value: Value) {
  if @original(table, binder) is not none { fail AlreadyBound { binder } }
  @values[binder] = value
}

internal fn Batch.alias(
  edit self,
  table: NameTable<Value>,
  binder: Identifier,
  target: Identifier,
) {
  original = @original(table, target) else fail NotBound { binder: target }
  if @original(table, binder) is not none { fail AlreadyBound { binder } }
  @aliases[binder] = original
}

// Whether its binders are all new to the table, and each of its aliases has an original.
internal spec fn Batch.fits(self, table: NameTable<Value>) -> Bool {
  (every binder, _ in @values { table.get(binder) is none and not @aliases.has(binder) })
    and every binder, original in @aliases {
      table.get(binder) is none and (@values.has(original) or table.values.has(original))
    }
}

internal fn NameTable.add_all(edit self, batch: Batch<Value>) {
  proved require batch.fits(self)

  for binder, value in batch.values {
    @values[binder] = value
    @binders.add(binder)
  }

  for binder, original in batch.aliases {
    @aliases[binder] = original
    @binders.add(binder)
  }
}
