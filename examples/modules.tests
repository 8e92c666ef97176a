import system { FakeLog, FakeStdout }

test "the imported macro finds its private helper" {
  var stdout = FakeStdout.new()
  code = with Console = edit stdout, Log = FakeLog.new() { main() }
  expect code == 0
  expect stdout.out.utf8_lossy().lines() == [
    `greet{#1} is an alias of greet{#2}, and expands to (helper{#2, #3})`,
    `helper{#2, #3} is the library's helper`,
    `helper{#1} is the user's helper`,
  ]
}

// Its template has a mark that its source never handed out.
fn stray() -> Module<Form> {
  var marks = MarkSource.new(), others = MarkSource.new(), names = NameTable<Form>.new()
  greet = Identifier("greet").add(marks.fresh())
  _ = others.fresh()
  names.bind(greet, Syntax.new(:identifier(Identifier("helper").add(others.fresh()))))
  Module.seal("stray", marks, names, [Export { public_name: "greet", reference: greet }])
}

// Imports one export, or all, into a program that has bound greet{#1}, and says why that failed.
fn import_fault(module: Module<Form>, chosen: Str? = none) -> Text {
  var marks = MarkSource.new(), names = NameTable<Form>.new()
  greet = Identifier("greet").add(marks.fresh())
  names.bind(greet, Syntax.new(:atom("the user's greet")))
  if chosen is some(name) {
    choices = [scopesets.Choice { public_name: name, local_name: name }]
    module.import_chosen(edit marks, edit names, greet.marks, choices, (form, translation) => {
      translation.fragment(form)
    }) catch fault {
      return "{fault}"
    }
  } else {
    module.import_all(edit marks, edit names, greet.marks, (form, translation) => {
      translation.fragment(form)
    }) catch fault {
      return "{fault}"
    }
  }

  panic("it was imported")
}

test "one handler on an import can report whatever failure comes" {
  chosen = each(none, some("greet"))
  expect import_fault(library(), chosen) == `greet{#1} is already bound`
  expect import_fault(library(), "wave") == "greetings does not export wave"
  expect import_fault(stray(), chosen) == "#2 is not a mark of stray"
}
