// Imports a module into a table. All that can fail is done before the table is touched.

part of modules

// An export, and the name to bind it under.
pub data Choice { public_name: Text, local_name: Text }

pub data NotExported { module_name: Text, public_name: Text }

NotExported is Shown {
  fn text(self) -> Text { "{@module_name} does not export {@public_name}" }
}

// Whether an import that turned `before` into `after` kept the module's private names private. Each
// binding that it added is either an alias with the marks `under`, or has a mark that `source` had
// yet to hand out, and that none of the importer's names can have.
pub spec fn adds_only_exports<Value: Owned + Copy>(
  before: NameTable<Value>,
  after: NameTable<Value>,
  source: MarkSource,
  under: MarkSet,
) -> Bool {
  every binder: Identifier {
    if before.get(binder) is none and after.get(binder) is not none {
      has_fresh_mark(binder, source) or (binder.marks == under and after.original(binder) != binder)
    }
  }
}

spec fn has_fresh_mark(binder: Identifier, source: MarkSource) -> Bool {
  any mark: Mark { binder.marks.has(mark) and not source.has_issued(mark) }
}

// The importer had every one of the module's built-ins, and can no longer remove any.
spec fn Module.has_built_ins(self, before: NameTable<Value>, after: NameTable<Value>) -> Bool {
  every binder in @built_ins { before.get(binder) is not none and after.is_needed(binder) }
}

// Like `import_chosen`, for every export under its public name.
pub fn Module.import_all<Value: Owned + Copy, E>(
  self,
  edit source: MarkSource,
  edit table: NameTable<Value>,
  under: MarkSet,
  convert: fn(
    Value,
    Translation,
  ) -> Value fails Namesake | NotBound | ForeignMark | NotExported | AlreadyBound | E,
) fails Namesake | NotBound | ForeignMark | NotExported | AlreadyBound | E {
  claim if fails { identical(table, old table) }
  claim table.keeps(old table)
  claim adds_only_exports(old table, table, old source, under)
  claim if succeeds { @has_built_ins(old table, table) }

  choices = @public_names().map(name => Choice { public_name: name, local_name: name })
  @import_chosen(edit source, edit table, under, choices, convert)
}

// Loads the module, unless the table already has, and binds the chosen exports as aliases with the
// marks `under`. `convert` is called on each value that's loaded, and has to translate any marks
// in it. A failure leaves the table as it was, though it may use up marks.
//
// `convert` lists the import's own failures beside E, or no one `catch` could take a type of
// failure that might come from either.
pub fn Module.import_chosen<Value: Owned + Copy, E>(
  self,
  edit source: MarkSource,
  edit table: NameTable<Value>,
  under: MarkSet,
  choices: [Choice],
  convert: fn(
    Value,
    Translation,
  ) -> Value fails Namesake | NotBound | ForeignMark | NotExported | AlreadyBound | E,
) fails Namesake | NotBound | ForeignMark | NotExported | AlreadyBound | E {
  claim if fails { identical(table, old table) }
  claim table.keeps(old table)
  claim adds_only_exports(old table, table, old source, under)
  claim if succeeds { @has_built_ins(old table, table) }
  claim if succeeds {
    every choice in choices {
      @public_names().has(choice.public_name)
        and table.get(Identifier { name: choice.local_name, marks: under }) is not none
    }
  }

  // Nothing that it loaded can be removed afterward.
  claim if succeeds {
    every binder: Identifier {
      is_new = (old table).get(binder) is none and table.get(binder) is not none
      if is_new and binder.marks != under { table.is_needed(binder) }
    }
  }

  imports = table.import_record()
  if @first_namesake(imports) is some(module_name) { fail Namesake { module_name } }
  for at, binder in @built_ins {
    invariant every done in @built_ins[..at] { table.get(done) is not none }

    if table.get(binder) is none { fail NotBound { binder } }
  }

  step = ImportStep { module_name: @name, marks_before: source.issued_count() }
  shared = @shared_marks(imports)
  translation = @translation(shared, edit source)
  var batch = @new_bindings(table, shared, translation, convert)
  loaded_binders = batch.binders()
  @alias_exports(edit batch, table, translation, under, choices)
  arrivals = @new_members(imports, translation)

  table.add_all(batch)
  prove every binder: Identifier {
    if (old table).get(binder) is none and table.get(binder) is not none { batch.has(binder) }
  }

  table.note_import(step, arrivals, loaded_binders, @built_ins)
}

// Adds an alias for each choice, unless its identifier is already bound with the same original.
fn Module.alias_exports(
  self,
  edit batch: Batch<Value>,
  table: NameTable<Value>,
  translation: Translation,
  under: MarkSet,
  choices: [Choice],
) {
  proved require batch.fits(table)
  claim batch.fits(table)
  claim every binder: Identifier {
    if batch.has(binder) and not (old batch).has(binder) {
      binder.marks == under and batch.original(table, binder) != binder
    }
  }

  claim if succeeds {
    every choice in choices {
      @winners.has(choice.public_name)
        and batch.original(table, Identifier { name: choice.local_name, marks: under }) is not none
    }
  }

  for choice in choices {
    winner = @winners.get(choice.public_name)
      else fail NotExported { module_name: @name, public_name: choice.public_name }
    binder = Identifier { name: choice.local_name, marks: under }
    target = translation.identifier(winner)
    stays =
      batch.original(table, binder) is some(original) and batch.original(table, target) == original
    if not stays { batch.alias(table, binder, target) }
  }
}
