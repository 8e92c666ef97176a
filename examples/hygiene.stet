import scopesets { Identifier, MarkSource, NameTable, Syntax }

type Form = Syntax<Text>

// A macro whose template, `(let tmp (+ tmp ARGUMENT))`, has a temporary of its own.
fn template(argument: Form) -> Form {
  tmp = Form.new(:identifier(Identifier("tmp")))
  sum = Form.new(:group([Form.new(:atom("+")), tmp, argument]))
  Form.new(:group([Form.new(:atom("let")), tmp, sum]))
}

fn main() {
  var marks = MarkSource.new(), names = NameTable<Text>.new()

  // The user's block binds a `tmp` too, and passes it to the macro.
  users_tmp = Identifier("tmp").add(marks.fresh())
  names.bind(users_tmp, "the user's variable")
  argument = Form.new(:identifier(users_tmp))

  // Flip a fresh mark on the way in and on the way out, and it stays on just what was inserted.
  inserted = marks.fresh()
  expansion = template(argument.flip(inserted)).flip(inserted)
  Console.print("{expansion}")

  // The `let` is a scope, so a fresh mark goes on both its name and its body.
  :group([_, name, body]) = expansion.add(marks.fresh()).open() else panic("it's a let")
  names.bind(name.identifier() else panic("it binds a name"), "the macro's temporary")

  :group(parts) = body.open() else panic("it's a sum")
  for reference in parts.filter_map(part => part.identifier()) {
    if names.resolve(reference) is some(found) { Console.print("{reference} is {found.value}") }
  }
}
