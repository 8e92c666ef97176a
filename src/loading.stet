// Works out what loading a module adds to a table: its marks, its bindings and its members. Nothing
// here changes the table.

part of modules

// Returns those of the module's marks that the table has loaded already, with what they are there.
fn Module.shared_marks(self, imports: ImportRecord) -> Map<Mark, Mark> {
  var shared = Map<Mark, Mark>()
  for (name, member) in @members {
    there = imports.modules.get(name) else continue
    for own, mark in member.own_marks.marks { shared[mark] = there.own_marks.mark(own) }
  }

  shared
}

// Gives each mark that isn't shared a fresh one, oldest first.
fn Module.translation(self, shared: Map<Mark, Mark>, edit source: MarkSource) -> Translation {
  claim every mark, image in result.marks {
    if shared.has(mark) { shared.get(mark) == image } else { not (old source).has_issued(image) }
  }

  var new_marks = Map<Mark, Mark>()
  for mark in @marks { new_marks[mark] = shared.get(mark) else source.fresh() }
  Translation.new(@name, new_marks)
}

// Returns the bindings that the table hasn't loaded yet. Sealing saw to it that each binding has an
// own mark of the module that made it, so the table has just those whose marks are all shared.
fn Module.new_bindings<Value: Owned + Copy, E>(
  self,
  table: NameTable<Value>,
  shared: Map<Mark, Mark>,
  translation: Translation,
  convert: fn(Value, Translation) -> Value fails E,
) -> Batch<Value> {
  claim if succeeds { result.fits(table) }
  claim if succeeds {
    every binder: Identifier {
      if result.has(binder) { has_new_mark(binder, shared, translation) }
    }
  }

  var (batch, aliases) = @convert_values(table, shared, translation, convert)
  targets = translate_targets(aliases, batch, table, translation)
  for (binder, target) in targets_first(targets) {
    invariant every other: Identifier {
      if batch.has(other) { has_new_mark(other, shared, translation) }
    }

    batch.alias(table, binder, target)
  }

  batch
}

// Translates each new binder in turn, and converts its value. An alias may come before its target,
// so the aliases are returned beside the batch, with their targets still untranslated.
fn Module.convert_values<Value: Owned + Copy, E>(
  self,
  table: NameTable<Value>,
  shared: Map<Mark, Mark>,
  translation: Translation,
  convert: fn(Value, Translation) -> Value fails E,
) -> (Batch<Value>, List<(Identifier, Identifier)>) {
  claim if succeeds { result.0.fits(table) }
  claim if succeeds {
    every binder: Identifier {
      if result.0.has(binder) { has_new_mark(binder, shared, translation) }
    }
  }

  claim if succeeds {
    every alias in result.1 { has_new_mark(alias.0, shared, translation) }
  }

  var batch = Batch<Value>.new(), aliases = List<(Identifier, Identifier)>()
  for (old_binder, sealed) in @bindings {
    invariant every binder: Identifier {
      if batch.has(binder) { has_new_mark(binder, shared, translation) }
    }

    invariant every alias in aliases { has_new_mark(alias.0, shared, translation) }

    if old_binder.marks.list().all(mark => shared.has(mark)) { continue }
    binder = translation.identifier(old_binder)
    prove has_new_mark(binder, shared, translation)
    match sealed {
      :value(value) => batch.bind(table, binder, convert(value, translation))
      :alias(target) => aliases.push((binder, target))
    }
  }

  (batch, aliases)
}

// Returns each alias's translated target, or fails if its binder is taken. The batch would refuse
// that too, but only here are the aliases still sorted, so that the first duplicate is reported.
fn translate_targets<Value: Owned + Copy>(
  aliases: [(Identifier, Identifier)],
  batch: Batch<Value>,
  table: NameTable<Value>,
  translation: Translation,
) -> Map<Identifier, Identifier> {
  claim if succeeds {
    every binder, _ in result {
      any alias in aliases { alias.0 == binder }
    }
  }

  var targets = Map<Identifier, Identifier>()
  for (binder, target) in aliases {
    if targets.has(binder) or batch.original(table, binder) is not none {
      fail AlreadyBound { binder }
    }

    targets[binder] = translation.identifier(target)
  }

  targets
}

// Lists aliases with their targets, so that none comes before the one that it's an alias of.
fn targets_first(take targets: Map<Identifier, Identifier>) -> List<(Identifier, Identifier)> {
  claim every alias in result { (old targets).has(alias.0) }

  var ordered = List<(Identifier, Identifier)>()
  for start in take targets.keys() {
    var chain = List<(Identifier, Identifier)>(), binder = start
    while targets.swap_remove(binder) is some(target) {
      decreases targets.size

      chain.push((binder, target))
      binder = target
    }

    chain.reverse()
    ordered.append(chain)
  }

  ordered
}

// Whether the binder has one of the fresh marks that this translation gave out.
spec fn has_new_mark(
  binder: Identifier,
  shared: Map<Mark, Mark>,
  translation: Translation,
) -> Bool {
  any mark: Mark {
    not shared.has(mark) and translation.marks.get(mark) is some(image) and binder.marks.has(image)
  }
}

// Returns the members that the table hasn't loaded yet, as it will know them.
fn Module.new_members(
  self,
  imports: ImportRecord,
  translation: Translation,
) -> List<(Text, LoadedModule)> {
  var arrivals = List<(Text, LoadedModule)>()
  for (name, member) in @members {
    if imports.modules.has(name) { continue }
    own_marks = member.own_marks.then(translation)
    arrivals.push((name, LoadedModule { ..member, own_marks }))
  }

  arrivals
}
