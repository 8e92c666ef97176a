# scopesets

This is a Stet package for people who write macro or template expanders. It keeps the names that a template inserts from capturing the names that its user wrote, and the other way round.

It does that with *marks*. A mark stands for one scope, such as a block or one use of a macro, and prints as `#1`. An *identifier* is a name with a set of marks, such as `tmp{#1, #3}`. You mark the syntax as you expand it, and a name table tells you which binding each identifier refers to.

## Getting started

Add the package to your project with `stet add PATH/TO/THIS/FOLDER local/scopesets`. Your expander then has three things to do.

1. **At a scope,** such as a `let`, add a fresh mark to both its name and its body, and bind the marked name in the table.
2. **At a use of a macro,** flip a fresh mark on the arguments, fill in the template, and flip the mark again on the result. A flip adds a mark that's absent and removes one that's present, so only what the template inserted keeps it.
3. **At any other name,** ask the table which binding it refers to.

In this program, a macro and its user both have a `tmp`, and each finds its own.

```stet
import local/scopesets { Identifier, MarkSource, NameTable, Syntax }

type Form = Syntax<Text>

// A macro whose template, `(let tmp (+ tmp ARGUMENT))`, has a temporary of its own.
fn template(argument: Form) -> Form {
  tmp = Form.new(:identifier(Identifier("tmp")))
  sum = Form.new(:group([Form.new(:atom("+")), tmp, argument]))
  Form.new(:group([Form.new(:atom("let")), tmp, sum]))
}

fn main() {
  var marks = MarkSource.new(), names = NameTable<Text>.new()

  // The user's block binds a `tmp` too, and passes it to the macro.
  users_tmp = Identifier("tmp").add(marks.fresh())
  names.bind(users_tmp, "the user's variable")
  argument = Form.new(:identifier(users_tmp))

  // Flip a fresh mark on the way in and on the way out, and it stays on just what was inserted.
  inserted = marks.fresh()
  expansion = template(argument.flip(inserted)).flip(inserted)
  Console.print("{expansion}")

  // The `let` is a scope, so a fresh mark goes on both its name and its body.
  :group([_, name, body]) = expansion.add(marks.fresh()).open() else panic("it's a let")
  names.bind(name.identifier() else panic("it binds a name"), "the macro's temporary")

  :group(parts) = body.open() else panic("it's a sum")
  for reference in parts.filter_map(part => part.identifier()) {
    if names.resolve(reference) is some(found) { Console.print("{reference} is {found.value}") }
  }
}
```
```text
(let tmp{#2} (+ tmp{#2} tmp{#1}))
tmp{#2, #3} is the macro's temporary
tmp{#1, #3} is the user's variable
```

That's examples/hygiene.stet. For a whole expander to start from, see [The demo](#the-demo). These are the types that you'll use most.

| Type | What it's for |
|-|-|
| `MarkSource` | `fresh()` returns a new `Mark`. |
| `Identifier` | It holds a name and a `MarkSet`. `add`, `remove` and `flip` return a changed one. |
| `Syntax<Atom>` | It's an immutable *fragment* of syntax: an identifier, an atom of yours, such as a number, or a group of fragments. `add`, `remove` and `flip` mark all of it lazily. `open()`, `child(i)` and `identifier()` read it. It can have an `origin` for your error messages. |
| `Change` | It holds any run of additions, removals and flips, joined by `then`, to `apply` to an identifier or a fragment. `Change.remove_all(set)` strips several marks at once. |
| `NameTable<Value>` | It holds the bindings. `bind` makes one and fails on a duplicate, `rebind` makes or replaces one, and `remove` takes one out. Use a table for each namespace or phase. |

**Give each program and each module one source of its own.** Every source counts from #1, and a mark doesn't say which one it came from. So all the syntax and tables of one program or module have to use the same source. Modules shouldn't share one, since an import keeps their marks apart for you.

## Looking a name up

The identifier that you look up is called the *reference*. It can see a binding of the same name if it has all of that binding's marks, and each binding that it can see is a *candidate*. So a binding with no marks is a candidate for every reference of its name. The candidate whose marks include those of every other is the *winner*.

`names.lookup(reference)` gives one of three answers. Here the table has tmp{#1} and tmp{#2}, as it does in examples/basic.stet.

| Answer | When | Example |
|-|-|-|
| `:found` | There's a winner. | tmp{#1, #3} finds tmp{#1}. |
| `:ambiguous` | There are candidates, and none wins. Its `rivals` are those that no other includes. | `tmp{#1, #2} is ambiguous: it could be tmp{#1} or tmp{#2}` |
| `:unbound` | There's no candidate. Its `near_misses` are all the bindings of that name, each with the marks that the reference lacks. | `tmp{#3} is unbound: tmp{#1} also needs {#1}; tmp{#2} also needs {#2}` |

`names.resolve(reference)` is quicker for an unbound name, since it skips the near misses. It returns the winner or none, and fails on an ambiguity. Both calls copy the winner's value, so keep a large one in a `Frozen`. A `Syntax` is already cheap to copy.

Rivals are in order of their marks. Two bindings' marks are read oldest first, and at the first difference, the one that has the older mark or has run out comes first. So `x{#1}` is before `x{#1, #2}`, and `x{#9}` is before `x{#10}`. Near misses that lack the fewest marks come first, and ties go in that same order, by all of the binding's marks.

A printed message names the first five at most. If there are more, an unbound one ends `; and N more`, and an ambiguous one ends ` or N more`. The two lists hold them all, and each item can be printed.

## Aliases

`names.alias(new_name, target)` gives another name to what's bound under exactly `target`, and refuses a missing target or a duplicate. An *alias* has no value of its own, and gives the current value of its *original*. An alias of an alias takes that one's original, and any other binding is its own original.

An alias counts and competes like any binding, by its own name and marks. When a lookup finds one, `original()` says what it's an alias of. Rebinding an alias makes it an ordinary binding, and changes no other.

`names.means_same(a, b)` says whether two references' winners have one original, or both are unbound and have one name. It fails if either is ambiguous, and reports `a` first.

## Removing a binding

`names.remove(identifier)` removes what's bound under exactly that name and those marks, and returns the value that it gave until then. The binding no longer wins, competes or counts as a near miss, and its identifier can be bound again. That goes for bindings with no marks too, and for aliases, whether you made them or an import bound them for its exports. Removing an alias changes no other binding, not even an alias that was made of it.

A refused removal leaves the table as it was, and reports the first of these that applies.

| Failure | Message | When |
|-|-|-|
| `NotBound` | `x{#1} is not bound` | Nothing is bound under exactly that identifier. |
| `StillAliased` | `x{#1} still has the alias y{#2}` | It's an original that has aliases. The first is named, by name and then by marks. Remove or rebind them all first. |
| `StillNeeded` | `if{} is needed by an imported module` | It's one of an imported module's own bindings or built-ins (see Modules). Without it, that module's names would be unbound, or captured by yours. |

## Modules

A module is expanded once, with a source and a table of its own. You then *seal* it with a name and a list of exports, and can import it anywhere.

```stet
import local/scopesets { Export, Identifier, MarkSource, Module, NameTable, Syntax }

type Form = Syntax<Text>

// Exports a macro, `greet`, whose template calls a private `helper`.
fn library() -> Module<Form> {
  var marks = MarkSource.new(), names = NameTable<Form>.new()
  top = marks.fresh()
  (greet, helper) = (Identifier("greet").add(top), Identifier("helper").add(top))
  names.bind(helper, Syntax.new(:atom("the library's helper")))
  names.bind(greet, Syntax.new(:group([Syntax.new(:identifier(helper))])))
  Module.seal("greetings", marks, names, [Export { public_name: "greet", reference: greet }])
}

fn main() {
  // This source counts from #1 too, so both helpers start out as helper{#1}.
  var marks = MarkSource.new(), names = NameTable<Form>.new()
  top = marks.fresh()
  (greet, helper) = (Identifier("greet").add(top), Identifier("helper").add(top))
  names.bind(helper, Syntax.new(:atom("the user's helper")))

  library().import_all(edit marks, edit names, greet.marks, (form, translation) => {
    translation.fragment(form)
  })

  macro = names.resolve(greet) else panic("greet was imported")
  expansion = macro.value.flip(marks.fresh())
  Console.print("{greet} is an alias of {macro.original()}, and expands to {expansion}")

  inserted = expansion.child(0)?.identifier() else panic("the template calls a name")
  for reference in [inserted, helper] {
    if names.resolve(reference) is some(found) { Console.print("{reference} is {found.value}") }
  }
}
```
```text
greet{#1} is an alias of greet{#2}, and expands to (helper{#2, #3})
helper{#2, #3} is the library's helper
helper{#1} is the user's helper
```

That's examples/modules.stet.

### Importing

`import_all` binds every export as an alias, by its public name and under the marks that you give. `import_chosen` takes a list of `Choice { public_name, local_name }` instead. An identifier that's already bound with the same original stays, and any other duplicate or an unknown export fails. A failed import leaves the table as it was, though it may use up marks.

- **The first import *loads* the module.** Each of its marks is replaced by a fresh one from your source, oldest first, and all its bindings arrive under those, private ones too. A table loads a module once, whether it's imported directly or through others.
- **You convert each value that's loaded,** since only you know where it holds marks. The `Translation` has `mark`, `set`, `identifier` and `fragment`, which fail on a mark that the module didn't have. Your conversion's failures are passed on, and one `catch fault { Console.print("{fault}") }` on the import reports any failure, its own or yours.
- **Bindings with no marks are *built-ins*.** They aren't loaded. Yours stand in for them, and a missing one fails the import. An alias with no marks is a built-in too, so inside a module, import under one of its marks.
- **A binding has one original by every route.** When a module is loaded, each alias that it made of another module's binding, by import or by hand, takes the original that this binding then has in your table. So does an alias that it made of such an alias.
- **A module stays loaded.** You can remove the aliases of its exports, and import them again. Its own bindings and its built-ins can't be removed.
- **Modules are known by name.** One that differs in anything but values from a loaded module of the same name, its *namesake*, is refused.

### Sealing

`Module.seal` copies what it needs, so later changes never reach the module. `public_names()` lists the exports in the order given. Sealing refuses a repeated public name, and an export with no winner. It also refuses a binding that you made or replaced if it has marks and they all came from loading other modules, since that could capture their names.

A module holds one table, so it can't span namespaces or phases. It lives in memory, and can't be saved.

### What can surprise you

- **Each module needs a source of its own.** Modules that share one double its marks at each import. A chain of four that each hand out one mark uses up 15, and a chain of 24 uses up 16 million.
- **Rebinding one of a loaded module's own bindings keeps your table from ever being sealed,** even if you give it the value that it had. Sealing fails with a message such as `or{#2} belongs to another module`. The binding can't be removed, and importing the module again doesn't restore it.
- **A name that was unbound in its module finds your built-in.** If a template uses `print`, which its module never bound, it finds your print{}. The module doesn't count as needing that, so you can still remove it.
- **Where two imports give one identifier the same original, the first stays, and decides what it means in later importers.** Say that one module exports if{} as `when`, another exports cond{} as `when`, and your if{} is an alias of cond{}. You can import both. But if you then export `when`, it means your importer's if{} if you imported that module first, and its cond{} otherwise.
- **Nothing detects a mark that your conversion leaves untranslated.** It's taken for your mark of the same number, so the module's helper{#1} would find yours.
- **Values aren't compared.** If two namesakes differ only in their values, a table keeps the first one's.
- **Rebinding an alias can give one binding two originals.** Aliases of it that were made or loaded before then keep their original, while later ones take the new one.

## The demo

demo/ has a whole hygienic expander for a tiny language, which `stet build demo/main.stet -o tmp/demo` builds. It has two limits, though the package itself has none. Past 500 levels of nesting, it fails with `TooDeep`. Past 1,000,000 steps, it fails with `the expansion is too large`, at the origin of the whole program. A step is a number, a name or a list that it expands, or reads in a template.

The demo isn't for untrusted programs, since it counts nothing else. A step costs more with more scopes, more parameters or longer names (see Costs).

## What's proved

The compiler proves these for every input. The proofs are about calls that end with an answer or a failure. They're checked for tables and fragments of `Int`, and for conversions that have no effects.

### Lookups

- A lookup returns a binding exactly when it's a candidate whose marks include those of every other. So a name never finds a binding that has a mark which it lacks.
- If there are candidates and none wins, the lookup is ambiguous, and its rivals are just the candidates that no other includes, once each and in order of their marks.
- If there's no candidate, every binding of the name is a near miss, with exactly the marks that the reference lacks. Each is listed once, those that lack the fewest come first, and ties are in order of their marks.
- Two tables that hold the same bindings, with the same originals, give a lookup the same whole answer, whatever the order of binding.
- `means_same` is true exactly when the winners have one original, or both references are unbound with one name. It fails exactly when one is ambiguous, and names the first that is.

### Marks and fragments

- A source never returns the same mark twice, and each is greater than the last. A set's `newest` is its greatest mark, and `list` gives them oldest first.
- Adding, removing or flipping a mark changes that mark and nothing else. Flipping it twice restores an identifier or a fragment.
- Marking a fragment and then opening it gives the same answer as opening it and marking each part, whatever marks were already waiting (proved.stet). Marking keeps its origin.
- Two fragments are `==` exactly when they have the same structure, atoms, names, marks and origins, wherever their marks are waiting.

### Binding and removing

- `bind` and `rebind` store their value and leave every other binding alone, except that a rebound original's aliases give the new value. A rebound alias becomes its own original. `bind` fails only on a duplicate, and then changes nothing. A table's `size` grows by one with each new binding.
- `alias` fails only on a missing target or a duplicate, and then changes nothing. Otherwise the alias has its target's original, and no other binding changes. An original is never an alias, and a lookup gives the winner's original and that one's current value.
- `remove` succeeds exactly when the identifier is bound, has no aliases, and isn't recorded as needed by a module. It returns the value that the binding gave, the `size` drops by one, and no other binding's value or original changes. Afterward, every lookup gives the same whole answer as in a table that holds just the remaining bindings.
- A refused removal leaves the table as it was, and reports the first fault that applies. If it names an alias, that's one of the original's. That it's the first by name and then by marks is only tested.
- A new table records nothing as needed, and binding, aliasing and removing never change that record.

### Modules

- Sealing succeeds exactly when the public names differ, each export has a winner, and no binding that you made or replaced has marks that are all from loaded modules. The public names keep their order.
- A module needs every built-in that it was sealed with. It lists exactly its table's bindings that have no marks, and an import only succeeds if your table had them all, and then records them as needed.
- A failed import leaves the table as it was. No import changes the value or the original of a binding that was there.
- Every binding that an import adds has a mark that your source hadn't handed out before, or is an alias under the marks that you gave. So a name with only the marks that you had before reaches what was added only through an alias.
- If `import_chosen` succeeds, each choice was an export, and its identifier is bound. Every new binding that isn't under the marks that you gave is recorded as needed.
- Translating a set of marks gives just those marks' translations, and fails exactly when one has none.

### Costs and the demo

- The table files a name's bindings in *buckets*, by one or two of their marks. A lookup only reads buckets that exist.
- A binding that's filed under a second mark never joins far more bindings than it has to. If another of its marks would put it with n others, it joins fewer than 64 × (n + 1).
- In the demo, no macro has a parameter twice, and every expansion ends, having opened at most 3,000,000 forms.

## What's only tested

The proofs say that an import leaves your bindings alone, but not that it brings the right ones. The rest of what modules do is only tested:

- A sealed module holds all of its table's bindings that have marks, and an import loads them.
- `import_all` binds every export, and each export stands for the right binding.
- A translated name has the matching winner, and translating a fragment changes only its marks.
- A module is loaded once, and a binding has one original by every route.
- The table's record of what was loaded, which sealing relies on, is right. An import records nothing more as needed than is said above.
- A namesake is refused exactly when it differs in more than its values.
- An import fails just when it should, and importing and sealing report the right fault.

What's printed is only tested too, and so is the rest of the demo, including just which programs are too large. For costs, the tests count the bindings that a lookup reads, and scripts run most of the sizes below.

Besides their examples, the tests compare the package with plain models on generated input. They do that for lookups, aliases, removals, modules, namesakes, translation, lazy marks and printing, and for the demo's hygiene and count of steps.

Nothing checks that your expander puts its marks in the right places, or detects marks from two sources being mixed.

## Costs

Most work is quick: a million bindings are made and resolved in about a second. What gets slow is very deep nesting, long chains of modules, and the few patterns that are named below. **The times vary about twofold from run to run,** so take them as rough.

### Bindings and lookups

Each binding is filed under its newest mark, and under a second one too if many share that. `resolve` only reads those that are filed under marks which the reference has. Rivals and near misses are sorted only when there's no winner, and a removal reads none of the table's other bindings.

| Work | Cost |
|-|-|
| Making and resolving a million bindings of one name, whether each has its own newest mark, they're all in one newer block, or they're 1,000 uses in each of 1,000 blocks | about 1 s |
| Holding a million bindings | 220 MB |
| Making them with an alias each | 1.3 s and 440 MB |
| Making them with two aliases each | 2.2 s and 780 MB |
| Making and listing a million near misses, bound in no order | a little over 1 s |
| Making, resolving and removing 200,000 bindings of one name in one block | 0.4 s |
| Making and removing a million aliases of one binding | 1 s |

These cases grow faster than their size.

| Work | Cost | Why |
|-|-|-|
| 10,000 scopes inside one another | 0.6 s and 400 MB | A set of marks is a sorted array, so this grows with the square of the depth. |
| 1,000 such scopes that all bind the same name | 0.3 s | This grows with the cube of the depth. |
| One lookup 10,000 scopes deep, where each has eight or more bindings of the name | over 1 s | It tries each pair of marks. |
| Those 1,000 uses in each of 1,000 blocks, with one newer scope around them all | about 10 s | Bindings that their newest mark and one other don't tell apart are read one by one. |
| Listing 10,000 rivals | 0.1 s with one mark each, and over 1 s with 21 or 22 | This grows with the square of the candidates. |
| Finding each of an original's 10,000 aliases by trying to remove it again | 0.4 s | Each refusal reads all of its aliases, so this grows with the square. |

### Fragments

Marking a fragment takes the same time whatever its size, since the marks wait at the top until it's opened. That time does grow with the marks that are waiting, and opening a group copies them for each child that has some of its own. A mark that's removed waits too, while two flips leave nothing behind.

Comparing, printing or translating a fragment visits every part, and a shared part each time that it appears. So a fragment that's been doubled 60 times is cheap to make, and too large for any of those.

| Work | Cost |
|-|-|
| Adding and then removing each of 100,000 marks | about 15 s |
| Importing a template of 100,000 names under 1,000 marks | under 1 s |
| Importing that template if it was opened and rebuilt, so that each name carries the marks itself | about 10 s |
| Importing a fragment that's been doubled 20 times, which then no longer shares its parts | 0.6 s and 330 MB |

### Modules

A module with 100,000 bindings, marks and exports, and a template 100,000 groups deep, is sealed and imported in under a second. An import never copies your table, but it reads the whole module, even one that's loaded already. That's 20 ms a time for this large one. Keep a module in a `Frozen` if you copy it often.

A module holds a copy of all that its table had loaded, so a chain of them grows with the square of its length. If each imports all the earlier ones, it grows with the fourth power. These are the costs of building a chain and importing its last module.

| Modules | Marks each | Earlier ones that each imports | Cost |
|-|-|-|-|
| 200 | 100 | the last five | 1.1 s and 250 MB |
| 400 | 100 | the last five | 4.6 s and 970 MB |
| 400 | 100 | the last one | 1.5 s and 900 MB |
| 1,600 | 1 | the last two | 7.6 s and 1.4 GB |
| 100 | 1 | all | 1 s |
| 200 | 1 | all | 15 s |

Comparing namesakes in full can grow with the square of a chain's length too, and takes 0.15 s an import for 400 modules of 100 marks. That's only done when one is refused, or for those that loaded the same modules by different imports.

### Runaway programs in the demo

| Program | Cost to stop it |
|-|-|
| An everyday runaway | about 0.1 s |
| A template that doubles, 40 times over | 0.4 s and 340 MB |
| A doubling template inside 400 scopes | about 1 s and 2.3 GB |
| A runaway inside 400 scopes, which uses a name that they all bind | 23 s |
| One that keeps defining a macro with 300 parameters | 7 s and 1.6 GB |

## Panics and loops

`stet add` says that the package has "1 call of `panic`, 3 unproved guards that could panic and 3 loops that may not terminate". It counts those without trying the package's claims.

| What | Where | Can a caller meet it? |
|-|-|-|
| The call of `panic` | `NameTable.resolve`, if the winner had no value | No. It's proved that `resolve` never panics. |
| One guard | The counter in `MarkSource.fresh`, which panics sooner than repeat a mark | Only after 2^63 - 1 marks from one source, which is 292 years at a billion a second. |
| Two more guards | A count of buckets, as a binding is made or removed | No. It's proved to equal the number of buckets that it counts. |
| The three loops | `==` on fragments, and printing or translating one | Every such call runs one, and all are proved to end. A program that says `must terminate` can use them, if its atoms' own `==` and printing end. |

## Running the checks

Run these from this folder. `stet prove --thorough` proves the claims, and `stet test --thorough --scripts` runs the tests and these four scripts.

| Script | What it checks |
|-|-|
| test/large.stet | It runs large tables, fragments and modules, checks their answers and prints their times. |
| test/chains.stet | It does the same for chains of modules, and fails if an import's time grows much faster than its module. |
| test/misuse.sh | The compiler refuses a copied source or a forged mark, which the proofs rely on. |
| test/notice.sh | `stet add` prints the notice under Panics and loops. For speed, it adds a copy of the package without its `must` lines. |

Two more are run by hand.

| Command | What it checks |
|-|-|
| `sh slow/importer.sh` | It adds the package itself to a new project, checks that notice again, and releases a program that uses it. That can take two minutes. |
| `stet build slow/memory.stet -o tmp/memory && tmp/memory` | It measures a large table's memory, and fails if that has grown. |

NOTES.md has the rules that must always hold, and the finer ones that this page leaves out.
