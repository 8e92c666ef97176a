// Imports a module into a table. All that can fail is done before the table is touched.

part of modules

// An export, and the name to bind it under.
pub data Choice { public_name: Text, local_name: Text }

pub data NotExported { module_name: Text, public_name: Text }

NotExported is Shown {
  fn text(self) -> Text { "{@module_name} does not export {@public_name}" }
}

// Nothing private leaks: all that's new to a name with only marks that the source had handed out is
// aliases, under the marks that the caller gave.
pub spec fn adds_only_exports<Value: Owned + Copy>(
  before: NameTable<Value>,
  after: NameTable<Value>,
  source: MarkSource,
  under: MarkSet,
) -> Bool {
  every binder: Identifier {
    if before.get(binder) is none and after.get(binder) is not none {
      has_fresh_mark(binder, source) or (binder.marks == under and after.original(binder) != binder)
    }
  }
}

spec fn has_fresh_mark(binder: Identifier, source: MarkSource) -> Bool {
  any mark: Mark { binder.marks.has(mark) and not source.has_issued(mark) }
}

// The importer had every one of the module's built-ins, and can no longer remove any.
spec fn Module.has_built_ins(self, before: NameTable<Value>, after: NameTable<Value>) -> Bool {
  every binder in @built_ins { before.get(binder) is not none and after.is_needed(binder) }
}

// Like `import_chosen`, for every export under its public name.
pub fn Module.import_all<Value: Owned + Copy, E>(
  self,
  edit source: MarkSource,
  edit table: NameTable<Value>,
  under: MarkSet,
  convert: fn(
    Value,
    Translation,
  ) -> Value fails Namesake | NotBound | ForeignMark | NotExported | AlreadyBound | E,
) fails Namesake | NotBound | ForeignMark | NotExported | AlreadyBound | E {
  claim if fails { identical(table, old table) }
  claim table.keeps(old table)
  claim adds_only_exports(old table, table, old source, under)
  claim if succeeds { @has_built_ins(old table, table) }

  choices = @public_names().map(name => Choice { public_name: name, local_name: name })
  @import_chosen(edit source, edit table, under, choices, convert)
}

// Loads the module, unless the table already has, and binds the chosen exports as aliases with the
// marks `under`. `convert` is called on each value that's loaded, and has to translate any marks
// in it. A failure leaves the table as it was, though it may use up marks.
//
// `convert` lists the import's own failures beside E, or no one `catch` could take a type of
// failure that might come from either.
pub fn Module.import_chosen<Value: Owned + Copy, E>(
  self,
  edit source: MarkSource,
  edit table: NameTable<Value>,
  under: MarkSet,
  choices: [Choice],
  convert: fn(
    Value,
    Translation,
  ) -> Value fails Namesake | NotBound | ForeignMark | NotExported | AlreadyBound | E,
) fails Namesake | NotBound | ForeignMark | NotExported | AlreadyBound | E {
  claim if fails { identical(table, old table) }
  claim table.keeps(old table)
  claim adds_only_exports(old table, table, old source, under)
  claim if succeeds { @has_built_ins(old table, table) }
  claim if succeeds {
    every choice in choices {
      @public_names().has(choice.public_name)
        and table.get(Identifier { name: choice.local_name, marks: under }) is not none
    }
  }

  // Nothing that it loaded can be removed afterward.
  claim if succeeds {
    every binder: Identifier {
      is_new = (old table).get(binder) is none and table.get(binder) is not none
      if is_new and binder.marks != under { table.is_needed(binder) }
    }
  }

  imports = table.import_record()
  if @first_namesake(imports) is some(module_name) { fail Namesake { module_name } }
  for at, binder in @built_ins {
    invariant every done in @built_ins[..at] { table.get(done) is not none }

    if table.get(binder) is none { fail NotBound { binder } }
  }

  step = ImportStep { module_name: @name, marks_before: source.issued_count() }
  shared = @shared_marks(imports)
  translation = @translation(shared, edit source)
  var batch = @new_bindings(table, shared, translation, convert)
  loaded_binders = batch.binders()
  @alias_exports(edit batch, table, translation, under, choices)
  arrivals = @new_members(imports, translation)

  table.add_all(batch)
  prove every binder: Identifier {
    if (old table).get(binder) is none and table.get(binder) is not none { batch.has(binder) }
  }

  table.record_import(step, arrivals, loaded_binders, @built_ins)
}

// Returns those of the module's marks that the table has loaded already, with what they are there.
fn Module.shared_marks(self, imports: ImportRecord) -> Map<Mark, Mark> {
  var shared = Map<Mark, Mark>()
  for (name, member) in @members {
    there = imports.modules.get(name) else continue
    for own, mark in member.own_marks.marks { shared[mark] = there.own_marks.mark(own) }
  }

  shared
}

// Gives each mark that isn't shared a fresh one, oldest first.
fn Module.translation(self, shared: Map<Mark, Mark>, edit source: MarkSource) -> Translation {
  claim every mark, image in result.marks {
    if shared.has(mark) { shared.get(mark) == image } else { not (old source).has_issued(image) }
  }

  var new_marks = Map<Mark, Mark>()
  for mark in @marks { new_marks[mark] = shared.get(mark) else source.fresh() }
  Translation.new(@name, new_marks)
}

// Returns the bindings that the table hasn't loaded yet. Sealing saw to it that each binding has an
// own mark of the module that made it, so the table has just those whose marks are all shared.
fn Module.new_bindings<Value: Owned + Copy, E>(
  self,
  table: NameTable<Value>,
  shared: Map<Mark, Mark>,
  translation: Translation,
  convert: fn(Value, Translation) -> Value fails E,
) -> Batch<Value> {
  claim if succeeds { result.fits(table) }
  claim if succeeds {
    every binder: Identifier {
      if result.has(binder) { has_new_mark(binder, shared, translation) }
    }
  }

  var batch = Batch<Value>.new(), aliases = List<(Identifier, Identifier)>()
  for (old_binder, sealed) in @bindings {
    invariant every binder: Identifier {
      if batch.has(binder) { has_new_mark(binder, shared, translation) }
    }

    invariant every alias in aliases { has_new_mark(alias.0, shared, translation) }

    if old_binder.marks.list().all(mark => shared.has(mark)) { continue }
    binder = translation.identifier(old_binder)
    prove has_new_mark(binder, shared, translation)
    match sealed {
      :value(value) => batch.bind(table, binder, convert(value, translation))
      :alias(target) => aliases.push((binder, target))
    }
  }

  // Duplicates are looked for while the aliases are still sorted, so that the first is reported.
  var targets = Map<Identifier, Identifier>()
  for (binder, target) in aliases {
    invariant every other, _ in targets { has_new_mark(other, shared, translation) }

    if targets.has(binder) or batch.original(table, binder) is not none {
      fail AlreadyBound { binder }
    }

    targets[binder] = translation.identifier(target)
  }

  for (binder, target) in targets_first(targets) {
    invariant every other: Identifier {
      if batch.has(other) { has_new_mark(other, shared, translation) }
    }

    batch.alias(table, binder, target)
  }

  batch
}

// Lists aliases with their targets, so that none comes before the one that it's an alias of.
fn targets_first(take targets: Map<Identifier, Identifier>) -> List<(Identifier, Identifier)> {
  claim every alias in result { (old targets).has(alias.0) }

  var ordered = List<(Identifier, Identifier)>()
  for start in take targets.keys() {
    var chain = List<(Identifier, Identifier)>(), binder = start
    while targets.swap_remove(binder) is some(target) {
      decreases targets.size

      chain.push((binder, target))
      binder = target
    }

    chain.reverse()
    ordered.append(chain)
  }

  ordered
}

spec fn has_new_mark(
  binder: Identifier,
  shared: Map<Mark, Mark>,
  translation: Translation,
) -> Bool {
  any mark: Mark {
    not shared.has(mark) and translation.marks.get(mark) is some(image) and binder.marks.has(image)
  }
}

// Adds an alias for each choice, unless its identifier is already bound with the same original.
fn Module.alias_exports(
  self,
  edit batch: Batch<Value>,
  table: NameTable<Value>,
  translation: Translation,
  under: MarkSet,
  choices: [Choice],
) {
  proved require batch.fits(table)
  claim batch.fits(table)
  claim every binder: Identifier {
    if batch.has(binder) and not (old batch).has(binder) {
      binder.marks == under and batch.original(table, binder) != binder
    }
  }

  claim if succeeds {
    every choice in choices {
      @winners.has(choice.public_name)
        and batch.original(table, Identifier { name: choice.local_name, marks: under }) is not none
    }
  }

  for choice in choices {
    winner = @winners.get(choice.public_name)
      else fail NotExported { module_name: @name, public_name: choice.public_name }
    binder = Identifier { name: choice.local_name, marks: under }
    target = translation.identifier(winner)
    stays =
      batch.original(table, binder) is some(original) and batch.original(table, target) == original
    if not stays { batch.alias(table, binder, target) }
  }
}

// Returns the members that the table hasn't loaded yet, as it will know them.
fn Module.new_members(
  self,
  imports: ImportRecord,
  translation: Translation,
) -> List<(Text, LoadedModule)> {
  var arrivals = List<(Text, LoadedModule)>()
  for (name, member) in @members {
    if imports.modules.has(name) { continue }
    own_marks = member.own_marks.then(translation)
    arrivals.push((name, LoadedModule { ..member, own_marks }))
  }

  arrivals
}
