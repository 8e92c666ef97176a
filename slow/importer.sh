#!/bin/sh
# Adds the package to a new project, to check that a program which uses it can be released, and
# what README.md says about panics and loops.
set -eu

. test/shared/add_package.sh
add_package "$package"

# The loops in that notice don't stop a program that has to end, even if its atoms aren't Ints.
mkdir src
cat > src/main.stet <<'END'
must terminate

import local/scopesets { Change, Export, Identifier, MarkSource, Module, NameTable, Syntax }

fn main() {
  var marks = MarkSource.new(), names = NameTable<Text>.new()
  x = Identifier("x").add(marks.fresh())
  names.bind(x, "a variable")
  fragment = Syntax<Text>.new(:group([Syntax.new(:atom("call")), Syntax.new(:identifier(x))]))
  Console.print("{fragment} {fragment == fragment.flip(marks.fresh())}")
  Console.print("{names.lookup(x) is :found(_)}")

  // Outside the package, these can only be compared while they say `is Equal`.
  Console.print("{marks.fresh() == marks.fresh()} {Change.add_all(x.marks) == Change.nothing()}")

  var macros = NameTable<Syntax<Text>>.new(), imported = NameTable<Syntax<Text>>.new()
  macros.bind(x, fragment)
  module = Module.seal("lib", marks, macros, [Export { public_name: "x", reference: x }])
  module.import_all(edit marks, edit imported, x.marks, (form, to) => to.fragment(form))
  Console.print("{imported.size()} {imported.remove(x)} {names.remove(x)}")
}
END
stet release
