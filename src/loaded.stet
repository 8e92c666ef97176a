// What a table remembers of the modules that it has loaded.

import ./translation { Translation }

internal data LoadedModule {
  // What the module's own marks have become in this table.
  own_marks: Translation,
}
