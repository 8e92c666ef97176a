// Compares the expander with a model that uses no scope sets. The model renames everything that a
// template inserts, and gives each new name the meaning that it had where the macro was defined.

import random
import ./reader

// `uses` lists the macro uses that have renamed it.
data Symbol { name: Text, uses: List<Int> = [] }

type Term = symbol(Symbol) | list(List<Term>)

fn word(name: Str) -> Term { :symbol(Symbol { name }) }

fn Term.as_symbol(self) -> Symbol {
  :symbol(symbol) = self else panic("only names are generated here")
  symbol
}

fn Term.source(self) -> Text {
  match self {
    :symbol(symbol) => symbol.name
    :list(parts) => "({parts.map(part => part.source()).join(" ")})"
  }
}

// How many names and lists it has.
fn Term.size(self) -> Int {
  :list(parts) = self else return 1
  1 + parts.sum(part => part.size())
}

fn any_word(edit rng: random.Rng, names: [Text]) -> Term { word(names[rng.below(names.size)]) }

// A macro takes a variable's name, a macro's name and an expression, so every program is valid.
// There are only two names of each kind, so that they often clash.
fn any_term(edit rng: random.Rng, depth: Int, leaves: [Text]) -> Term {
  if depth == 0 { return any_word(edit rng, leaves) }

  variable = any_word(edit rng, ["x", "y"])
  call: List<Term> = [any_word(edit rng, ["f", "g"]), variable, any_word(edit rng, ["f", "g"])]
  inner = any_term(edit rng, depth - 1, leaves)
  match rng.below(4) {
    0 => :list([word("let"), :list([variable, any_word(edit rng, leaves)]), inner])
    1 => :list([word("list"), any_word(edit rng, leaves), inner])
    2 => :list(call + [inner])
    else => {
      template = any_term(edit rng, depth - 1, leaves + ["e{depth}"])
      :list([word("macro"), :list(call + [word("e{depth}")]), template, inner])
    }
  }
}

// Binds all four names around a term.
fn program_of(term: Term) -> Term {
  var program = term
  for name in ["f", "g"] {
    pattern = Term.list([word(name), word("v"), word("m"), word("e")])
    program = :list([word("macro"), pattern, :list([word("list"), word("x"), word("e")]), program])
  }

  for name in ["x", "y"] {
    program = :list([word("let"), :list([word(name), word("list")]), program])
  }

  program
}

type Denotation = variable(Text) | macro(Int)
type Scope = Map<Symbol, Denotation>
data Definition { parameters: List<Term>, template: Term, scope: Scope }

type Model {
  definitions: List<Definition> = [],
  use_count: Int = 0,
  variable_count: Int = 0,
  step_count: Int = 0,
}

// A macro that's passed to itself may never finish, and its argument may grow each time.
type Runaway {}

fn Model.expand(edit self, term: Term, take scope: Scope) -> Text fails Runaway {
  @step_count += 1
  :list(parts) = term else {
    :variable(name) = scope[term.as_symbol()] else panic("only variables are used as values")
    return name
  }

  head = parts[0].as_symbol()
  if head.name == "let" and parts[1] is :list([name, value]) {
    @variable_count += 1
    variable = "{name.source()}_{@variable_count}"
    expanded_value = @expand(value, scope)
    scope[name.as_symbol()] = :variable(variable)
    "(let ({variable} {expanded_value}) {@expand(parts[2], scope)})"
  } else if head.name == "macro" and parts[1] is :list(pattern) {
    @definitions.push(Definition { parameters: pattern[1..], template: parts[2], scope })
    scope[pattern[0].as_symbol()] = :macro(@definitions.size - 1)
    @expand(parts[3], scope)
  } else if scope[head] is :macro(index) {
    @use_count += 1
    if @use_count > 20 or term.source().size > 5_000 { fail Runaway {} }
    definition = @definitions[index]
    @step_count += definition.template.size()
    for symbol, meaning in definition.scope { scope[symbol.renamed(@use_count)] = meaning }
    @expand(definition.instance(definition.template, parts[1..], @use_count), scope)
  } else {
    "({parts.map(part => @expand(part, copy scope)).join(" ")})"
  }
}

fn Symbol.renamed(self, use: Int) -> Symbol { Symbol { name: @name, uses: @uses + [use] } }

fn Definition.instance(self, part: Term, arguments: [Term], use: Int) -> Term {
  if @parameters.find(part) is some(index) { return arguments[index] }
  match part {
    :symbol(symbol) => :symbol(symbol.renamed(use))
    :list(parts) => :list(parts.map(inner => @instance(inner, arguments, use)))
  }
}

fn builtins() -> Scope {
  Scope.of_pairs([(Symbol { name: "list" }, Denotation.variable("list"))])
}

test "no name is captured, however macros and their users nest" (seed: u64) {
  var rng = random.new(seed)
  program = program_of(any_term(edit rng, 6, ["x", "y"]))
  var model = Model {}
  expected = model.expand(program, builtins()) catch Runaway(_) { return }
  expect expand(reader.parse(program.source())) == expected
}

test "a program is refused exactly when it needs more steps than the limit" (seed: u64) {
  var rng = random.new(seed)
  program = program_of(any_term(edit rng, 6, ["x", "y"]))
  var model = Model {}
  expected = model.expand(program, builtins()) catch Runaway(_) { return }
  form = reader.parse("  {program.source()}")
  expect expand(form, model.step_count) == expected
  expect expand(form, model.step_count - 1) fails ExpandError {
    origin: 2,
    message: "the expansion is too large",
  }
}

test "an endless macro is stopped, even if its argument triples each time" {
  expect expand(reader.parse("(macro (f g a) (g g (+ a a a)) (f f 1))")) fails TooDeep {}
}
