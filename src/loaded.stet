// What a table remembers of each module that it has loaded.

import ./identifier { Identifier }
import ./translation { Translation }

internal data LoadedModule {
  outline: Frozen<Outline>,

  // The modules that it had loaded when it was sealed, with what their own marks had become in it.
  // They're only named here, so that each is compared once, however many routes reach it.
  dependencies: Frozen<Map<Text, Translation>>,

  // The imports that brought those in, in order.
  history: Frozen<List<ImportStep>>,

  // What the module's own marks have become in this table. Its other marks are the own marks of its
  // dependencies, and the table has loaded those too.
  own_marks: Translation,
}

// What a module made itself, apart from its values.
internal data Outline {
  mark_count: Size,

  // The binders that no loading made, with the target of each alias.
  binders: List<(Identifier, Identifier?)>,

  // The public names, with their references.
  exports: List<(Text, Identifier)>,
}

// An import that loaded its module, and how many marks the source had handed out before it.
internal data ImportStep { module_name: Text, marks_before: Int }
