import scopesets { Identifier, MarkSource, NameTable, Syntax }

fn main() {
  var marks = MarkSource.new(), names = NameTable<Text>.new()
  (block, template, other) = (marks.fresh(), marks.fresh(), marks.fresh())

  tmp = Identifier("tmp")
  names.bind(tmp.add(block), "the user's variable")
  names.bind(tmp.add(template), "the template's temporary")

  for reference in [tmp.add(block).add(other), tmp.add(block).add(template), tmp.add(other)] {
    match names.lookup(reference) {
      :found(binding) => Console.print("{reference} is {binding.value}")
      :ambiguous(ambiguous) => Console.print("{ambiguous}")
      :unbound(unbound) => Console.print("{unbound}")
    }
  }

  // Flip a mark on a macro's input and again on its output, and only what it inserted is marked.
  input = Syntax<Int>.new(:identifier(tmp)).add(block).flip(template)
  output = Syntax<Int>.new(:group([Syntax.new(:identifier(tmp)), input])).flip(template)
  Console.print("{output}")
}
