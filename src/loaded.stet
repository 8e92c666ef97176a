// What a table remembers of the modules that it has loaded.

import ./identifier { Identifier }
import ./marks { Mark }
import ./translation { Translation }

// All of a module but its values, which is what namesakes have to agree on. The modules that it had
// loaded are only named here, so that each is compared once, however many routes reach it.
internal data Outline {
  mark_count: Size,

  // The binders that no loading made, with the target of each alias.
  binders: List<(Identifier, Identifier?)>,

  // The public names, with their references.
  exports: List<(Text, Identifier)>,

  // What the own marks of each loaded module had become.
  loaded: Map<Text, Translation>,
}

internal data LoadedModule {
  outline: Frozen<Outline>,

  // What the module's own marks have become in this table. Its other marks are the own marks of
  // modules that it had loaded, and the table has loaded those too.
  own_marks: Translation,
}

internal spec fn was_made_by(mark: Mark, modules: Map<Text, LoadedModule>) -> Bool {
  any _, module in modules {
    any _, made in module.own_marks.marks { made == mark }
  }
}

// Returns the marks that loading these modules made.
internal fn marks_of(modules: Map<Text, LoadedModule>) -> Set<Mark> {
  claim every mark: Mark { result.has(mark) == was_made_by(mark, modules) }

  Set.of(modules.values().flat_map(module => module.own_marks.marks.values()))
}
