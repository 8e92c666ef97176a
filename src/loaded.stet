// What a table remembers of the modules that it has loaded.

import ./marks { Mark }
import ./translation { Translation }

internal data LoadedModule {
  // What the module's own marks have become in this table. Its other marks are the own marks of
  // modules that it had loaded, and the table has loaded those too.
  own_marks: Translation,
}

// Returns the marks that loading these modules made.
internal fn marks_of(modules: Map<Text, LoadedModule>) -> Set<Mark> {
  var made = Set<Mark>()
  for _, module in modules {
    for _, mark in module.own_marks.marks { made.add(mark) }
  }

  made
}
