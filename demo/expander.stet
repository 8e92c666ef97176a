// A hygienic expander for a tiny language, which has numbers, calls and these two forms:
//
//     (let (NAME VALUE) BODY)
//     (macro (NAME PARAMETER…) TEMPLATE BODY)
//
// Its output numbers each variable, to show which binding a name refers to.

import scopesets { Identifier, MarkSource, NameTable, Syntax }

// Without a limit, a macro that's passed to itself could nest forever.
const max_nesting = 500

// Work can double at each level, so it has a limit too. A step is a number, a name or a list that's
// expanded, or read in a template.
const max_steps = 1_000_000

type Form = Syntax<Int>

type Macro { parameters: List<Identifier>, template: Form }
  // Every argument has a name that stands for it alone.
  claim @parameters.all_distinct(parameter => parameter)

type Meaning = variable(Text) | macro(Macro) | let_keyword | macro_keyword

pub data ExpandError { origin: Int?, message: Text }

// No one form is to blame when the steps run out, so the error is the whole program's.
type Budget { steps_left: Size, program: Form }

fn Budget.spend_step(edit self) {
  if @steps_left == 0 { fail error_at(@program, "the expansion is too large") }
  @steps_left -= 1
}

type Expander {
  marks: MarkSource,
  names: NameTable<Meaning>,
  budget: Budget,
  variable_count: Int = 0,
}

spec fn forms_opened() -> Int { Syntax.open.calls.size }

pub fn expand(program: Form, step_limit: Size = max_steps) -> Text {
  claim terminates

  // No walk over syntax escapes the limit. A step opens its form, and perhaps two lists of parts.
  claim if succeeds or fails { forms_opened() <= 3 * step_limit }

  var names = NameTable<Meaning>.new()
  names.bind(Identifier("let"), :let_keyword)
  names.bind(Identifier("macro"), :macro_keyword)
  for name in ["if", "list", "+"] { names.bind(Identifier(name), :variable(name)) }

  budget = Budget { steps_left: step_limit, program }
  var expander = Expander { marks: MarkSource.new(), names, budget }
  expander.expand(program)
}

fn Expander.expand(edit self, form: Form) -> Text {
  max_depth max_nesting
  claim forms_opened() <= 3 * (old @budget.steps_left - @budget.steps_left)

  @budget.spend_step()
  match form.open() {
    :atom(number) => "{number}"
    :identifier(_) => {
      some(:variable(name)) = @meaning(form) else fail error_at(form, "expected a variable")
      name
    }
    :group(parts) => {
      head = parts.first() else fail error_at(form, "a call can't be empty")
      match @meaning(head) {
        some(:let_keyword) => @expand_let(form)
        some(:macro_keyword) => @expand(@define_macro(form))
        some(:macro(macro)) => @expand(@use_macro(macro, form))
        some(:variable(_)) | none => "({parts.map(part => @expand(part)).join(" ")})"
      }
    }
  }
}

// Returns none if the form isn't an identifier.
fn Expander.meaning(self, form: Form) -> Meaning? {
  match @names.lookup(try form.identifier()) {
    :found(binding) => binding.value
    :ambiguous(ambiguous) => fail error_at(form, "{ambiguous}")
    :unbound(unbound) => fail error_at(form, "{unbound}")
  }
}

// A binding form puts one fresh mark on both its name and its body. Returns the marked body.
fn Expander.bind_in(edit self, name: Form, meaning: Meaning, body: Form) -> Form {
  scope = @marks.fresh()
  @names.bind(identifier_of(name).add(scope), meaning)
  body.add(scope)
}

fn Expander.expand_let(edit self, form: Form) -> Text {
  [_, pair, body] = parts_of(form) else fail error_at(form, "expected (let (NAME VALUE) BODY)")
  [name, value] = parts_of(pair) else fail error_at(pair, "expected (NAME VALUE)")
  @variable_count += 1
  variable = "{identifier_of(name).name}_{@variable_count}"
  marked_body = @bind_in(name, :variable(variable), body)
  "(let ({variable} {@expand(value)}) {@expand(marked_body)})"
}

// Returns the body in which the macro can be used.
fn Expander.define_macro(edit self, form: Form) -> Form {
  [_, pattern, template, body] =
    parts_of(form) else fail error_at(form, "expected (macro PATTERN TEMPLATE BODY)")
  words = parts_of(pattern)
  name = words.first() else fail error_at(pattern, "a macro needs a name")
  macro = Macro { parameters: parameters_of(words[1..]), template }
  @bind_in(name, :macro(macro), body)
}

// A fresh mark is flipped on the way in and again on the way out. That restores the arguments, and
// leaves the mark on just what the template inserted.
fn Expander.use_macro(edit self, macro: Macro, call: Form) -> Form {
  inserted = @marks.fresh()
  parts = parts_of(call.flip(inserted))
  arguments = parts[1..]
  if arguments.size != macro.parameters.size { fail error_at(call, "wrong number of arguments") }
  fill(macro.template, macro.parameters, arguments, edit @budget).flip(inserted)
}

fn fill(template: Form, parameters: [Identifier], arguments: [Form], edit budget: Budget) -> Form {
  max_depth max_nesting
  claim forms_opened() <= old budget.steps_left - budget.steps_left

  budget.spend_step()
  match template.open() {
    :identifier(name) if parameters.find(name) is some(index) => arguments[index]
    :identifier(_) | :atom(_) => template
    :group(parts) => {
      filled = parts.map(part => fill(part, parameters, arguments, edit budget))
      Syntax.new(:group(filled), template.origin)
    }
  }
}

fn parameters_of(words: [Form]) -> List<Identifier> {
  var parameters = List<Identifier>()
  for word in words {
    parameter = identifier_of(word)
    if parameters.has(parameter) { fail error_at(word, "{parameter} is already a parameter") }
    parameters.push(parameter)
  }

  parameters
}

fn parts_of(form: Form) -> List<Form> {
  :group(parts) = form.open() else fail error_at(form, "expected a list")
  parts
}

fn identifier_of(form: Form) -> Identifier {
  form.identifier() else fail error_at(form, "expected a name")
}

fn error_at(form: Form, message: Str) -> ExpandError {
  ExpandError { origin: form.origin, message }
}
