// What a table remembers of the modules that it has imported.

import ./identifier { Identifier }
import ./loaded { ImportStep, LoadedModule }
import ./marks { Mark }

internal type ImportRecord {
  // The modules that have been loaded, directly or through others, by name.
  pub readonly modules: Map<Text, LoadedModule>,

  // The imports that loaded them, in order.
  pub readonly history: List<ImportStep>,

  // The bindings that those modules' names resolve to, none of which can be removed.
  pub readonly needs: Map<Identifier, Need>,
}

// A needed binding is one of a module's built-ins, or else loading made it. Once that kind is
// rebound it's still needed, but it counts as a binding that the importer made.
internal type Need = built_in | loaded | rebound

internal fn ImportRecord.new() -> ImportRecord {
  ImportRecord { modules: Map(), history: [], needs: Map() }
}

internal fn ImportRecord.is_needed(self, binder: Identifier) -> Bool { @needs.has(binder) }

// Whether loading made this binding, and it hasn't been rebound since.
internal fn ImportRecord.is_loaded(self, binder: Identifier) -> Bool {
  @needs.get(binder) is some(:loaded)
}

internal fn ImportRecord.note_rebinding(edit self, binder: Identifier) {
  claim every other: Identifier { @needs.has(other) == (old @needs).has(other) }
  claim every other: Identifier {
    (@needs.get(other) == :loaded) == (other != binder and (old @needs).get(other) == :loaded)
  }

  // A table that has imported nothing is spared the cost of hashing the binder.
  if @needs.is_empty() { return }
  if edit @needs.get(binder) is some(need) and need is :loaded { need = :rebound }
}

// Records an import, with the modules and the binders that it loaded, if there were any.
internal fn ImportRecord.note_import(
  edit self,
  take step: ImportStep,
  take modules: List<(Text, LoadedModule)>,
  binders: [Identifier],
  built_ins: [Identifier],
) {
  claim every binder: Identifier {
    @needs.has(binder) == (binders.has(binder) or built_ins.has(binder) or (old @needs).has(binder))
  }

  for binder in binders { @needs[binder] = :loaded }
  for binder in built_ins { @needs[binder] = :built_in }
  if not modules.is_empty() { @history.push(step) }
  for (name, module) in take modules { @modules[name] = module }
}

internal spec fn ImportRecord.has_made(self, mark: Mark) -> Bool {
  any _, module in @modules {
    any _, made in module.own_marks.marks { made == mark }
  }
}

// Returns the marks that loading made. The rest of the source's are the importer's own.
internal fn ImportRecord.marks(self) -> Set<Mark> {
  claim every mark: Mark { result.has(mark) == @has_made(mark) }

  Set.of(@modules.values().flat_map(module => module.own_marks.marks.values()))
}
