// What a table remembers of each module that it has loaded.

import ./identifier { Identifier }
import ./translation { Translation }

// What a module made itself, apart from its values.
internal data Outline {
  mark_count: Size,

  // The binders that no loading made, with the target of each alias.
  binders: List<(Identifier, Identifier?)>,

  // The public names, with their references.
  exports: List<(Text, Identifier)>,
}

// An import that loaded its module, and how many marks the source had handed out before it.
internal data Load { module_name: Text, marks_before: Int }

internal data LoadedModule {
  outline: Frozen<Outline>,

  // What the own marks of each module that it had loaded had become. Those modules are only named
  // here, so that each is compared once, however many routes reach it.
  loaded: Frozen<Map<Text, Translation>>,

  // The imports that loaded them, in order.
  loads: Frozen<List<Load>>,

  // What the module's own marks have become in this table. Its other marks are the own marks of
  // modules that it had loaded, and the table has loaded those too.
  own_marks: Translation,
}

// Whether two namesakes differ. It doesn't matter which imports loaded what they hold.
internal fn LoadedModule.differs_from(self, other: LoadedModule) -> Bool {
  @outline != other.outline or @loaded != other.loaded
}

// If so, they can only differ because some module that they loaded does.
internal fn LoadedModule.was_built_like(self, other: LoadedModule) -> Bool {
  @outline == other.outline and @loads == other.loads
}
