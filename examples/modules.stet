import scopesets { Export, Identifier, MarkSource, Module, NameTable, Syntax }

type Form = Syntax<Text>

// Exports a macro, `greet`, whose template calls a private `helper`.
fn library() -> Module<Form> {
  var marks = MarkSource.new(), names = NameTable<Form>.new()
  top = marks.fresh()
  (greet, helper) = (Identifier("greet").add(top), Identifier("helper").add(top))
  names.bind(helper, Syntax.new(:atom("the library's helper")))
  names.bind(greet, Syntax.new(:group([Syntax.new(:identifier(helper))])))
  Module.seal("greetings", marks, names, [Export { public_name: "greet", reference: greet }])
}

fn main() {
  // This source counts from #1 too, so both helpers start out as helper{#1}.
  var marks = MarkSource.new(), names = NameTable<Form>.new()
  top = marks.fresh()
  (greet, helper) = (Identifier("greet").add(top), Identifier("helper").add(top))
  names.bind(helper, Syntax.new(:atom("the user's helper")))

  library().import_all(edit marks, edit names, greet.marks, (form, translation) => {
    translation.fragment(form)
  })

  macro = names.resolve(greet) else panic("greet was imported")
  expansion = macro.value.flip(marks.fresh())
  Console.print("{greet} is an alias of {macro.original()}, and expands to {expansion}")

  inserted = expansion.child(0)?.identifier() else panic("the template calls a name")
  for reference in [inserted, helper] {
    if names.resolve(reference) is some(found) { Console.print("{reference} is {found.value}") }
  }
}
