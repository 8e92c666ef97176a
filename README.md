# scopesets

A name table for macro and template expanders, as a Stet package. It keeps the names that a template inserts from capturing the names that its user wrote, and the other way round.

Every identifier carries a set of scope marks, and a binding is stored under a name and a set of marks. A lookup's *candidates* are the bindings of that name whose marks the reference also has. One wins if its marks include those of every other.

## Using it

Add it to your project with `stet add PATH/TO/THIS/FOLDER local/scopesets`.

```stet
import local/scopesets { Identifier, MarkSource, NameTable, Syntax }

fn main() {
  var marks = MarkSource.new(), names = NameTable<Text>.new()
  (block, template, other) = (marks.fresh(), marks.fresh(), marks.fresh())

  tmp = Identifier("tmp")
  names.bind(tmp.add(block), "the user's variable")
  names.bind(tmp.add(template), "the template's temporary")

  for reference in [tmp.add(block).add(other), tmp.add(block).add(template), tmp.add(other)] {
    match names.lookup(reference) {
      :found(binding) => Console.print("{reference} is {binding.value}")
      :ambiguous(ambiguous) => Console.print("{ambiguous}")
      :unbound(unbound) => Console.print("{unbound}")
    }
  }

  // Flip a mark on a macro's input and again on its output, and only what it inserted is marked.
  input = Syntax<Int>.new(:identifier(tmp)).add(block).flip(template)
  output = Syntax<Int>.new(:group([Syntax.new(:identifier(tmp)), input])).flip(template)
  Console.print("{output}")
}
```
```text
tmp{#1, #3} is the user's variable
tmp{#1, #2} is ambiguous: it could be tmp{#1} or tmp{#2}
tmp{#3} is unbound: tmp{#1} also needs {#1}; tmp{#2} also needs {#2}
(tmp{#2} tmp{#1})
```

That's examples/basic.stet. demo/ has a whole hygienic expander to start from, which `stet build demo/main.stet -o tmp/demo` builds. It has two limits, though the package itself has none. Past 500 levels of nesting, it fails with `TooDeep`. Past 1,000,000 steps, it fails with `the expansion is too large`, at the origin of the whole program. A step is a number, a name or a list that it expands, or reads in a template.

| Type | What it's for |
|-|-|
| `MarkSource` | `fresh()` returns a new `Mark`. Every source counts from #1, so **use one source** for all the syntax and tables that can meet, unless they meet by an import. |
| `Identifier` | A name and a `MarkSet`. `add`, `remove` and `flip` return a changed one. |
| `Syntax<Atom>` | An immutable fragment: an identifier, an atom of yours or a group, with an optional `origin` for your error messages. `add`, `remove` and `flip` mark all of it lazily. `open()`, `child(i)` and `identifier()` read it. |
| `Change` | Any run of additions, removals and flips, joined by `then`, to `apply` to an identifier or a fragment. `Change.remove_all(set)` strips several marks at once. |
| `NameTable<Value>` | `bind` fails on a duplicate, `rebind` replaces it, and `remove` takes a binding out. `lookup` returns the winner, the rivals or the near misses. `resolve` skips the near misses: it returns the winner or none, and fails on an ambiguity. Use a table for each namespace or phase. |

Rivals are in order of their marks. Two bindings' marks are read oldest first, and at the first difference, the one that has the older mark or has run out comes first. So `x{#1}` is before `x{#1, #2}`, and `x{#9}` is before `x{#10}`. Near misses that lack the fewest marks come first, and ties go in that same order, by all of the binding's marks.

A printed message names the first five at most. If there are more, an unbound one ends `; and N more`, and an ambiguous one ends ` or N more`. The lists `rivals` and `near_misses` hold them all, and each can be printed.

A lookup copies the winner's value, so keep a large one in a `Frozen`. A `Syntax` is already cheap to copy.

## Aliases

`names.alias(binder, target)` gives another name to what's bound under exactly `target`, and refuses a missing target or a duplicate. An alias counts and competes like any binding, by its own name and marks. Finding it also gives its `original()`, and that one's current value. An alias of an alias takes that one's original, and any other binding is its own. Rebinding an alias makes it ordinary, and changes no other binding.

`names.means_same(a, b)` says whether two references' winners have one original, or both are unbound and have one name. It fails on an ambiguity, `a`'s first.

## Removing

`names.remove(binder)` removes what's bound under exactly that name and those marks, and returns the value that it gave until then. The binding no longer wins, competes or counts as a near miss, and its identifier can be bound again. That goes for built-ins too, and for aliases, whether you made them or an import bound them for its exports. Removing an alias changes no other binding, not even an alias that was made of it.

A refused removal leaves the table as it was, and reports the first of these that applies.

| Failure | Message | When |
|-|-|-|
| `NotBound` | `x{#1} is not bound` | Nothing is bound under exactly that identifier. |
| `StillAliased` | `x{#1} still has the alias y{#2}` | It's an original that has aliases. The first is named, by name and then by marks. Remove or rebind them all first. |
| `StillNeeded` | `if{} is needed by an imported module` | It's one of a loaded module's own bindings or built-ins. Without it, that module's names would be unbound, or captured by yours. |

## Modules

A module is expanded once, with a source and a table of its own, and can then be imported anywhere.

```stet
import local/scopesets { Export, Identifier, MarkSource, Module, NameTable, Syntax }

type Form = Syntax<Text>

// Exports a macro, `greet`, whose template calls a private `helper`.
fn library() -> Module<Form> {
  var marks = MarkSource.new(), names = NameTable<Form>.new()
  top = marks.fresh()
  (greet, helper) = (Identifier("greet").add(top), Identifier("helper").add(top))
  names.bind(helper, Syntax.new(:atom("the library's helper")))
  names.bind(greet, Syntax.new(:group([Syntax.new(:identifier(helper))])))
  Module.seal("greetings", marks, names, [Export { public_name: "greet", reference: greet }])
}

fn main() {
  // This source counts from #1 too, so both helpers start out as helper{#1}.
  var marks = MarkSource.new(), names = NameTable<Form>.new()
  top = marks.fresh()
  (greet, helper) = (Identifier("greet").add(top), Identifier("helper").add(top))
  names.bind(helper, Syntax.new(:atom("the user's helper")))

  library().import_all(edit marks, edit names, greet.marks, (form, translation) => {
    translation.fragment(form)
  })

  macro = names.resolve(greet) else panic("greet was imported")
  expansion = macro.value.flip(marks.fresh())
  Console.print("{greet} is an alias of {macro.original()}, and expands to {expansion}")

  inserted = expansion.child(0)?.identifier() else panic("the template calls a name")
  for reference in [inserted, helper] {
    if names.resolve(reference) is some(found) { Console.print("{reference} is {found.value}") }
  }
}
```
```text
greet{#1} is an alias of greet{#2}, and expands to (helper{#2, #3})
helper{#2, #3} is the library's helper
helper{#1} is the user's helper
```

That's examples/modules.stet.

`Module.seal` copies what it needs, so later changes never reach the module. It refuses a repeated public name, an export with no winner, and a binding that you made or replaced whose marks are all from loaded modules. `public_names()` lists the exports in the order given.

`import_all` binds every export as an alias, by its public name and under the marks that you give. `import_chosen` takes a list of `Choice { public_name, local_name }` instead. An identifier that's already bound with the same original stays, and any other duplicate or an unknown export fails. A failed import leaves the table as it was, though it may use up marks.

- **The first import loads the module.** Each of its marks becomes a fresh one of yours, oldest first, and all its bindings arrive under those, private ones too. Your *own* marks are those that no loading made. A table loads a module once, whether it's imported directly or through others.
- **You convert each value that's loaded,** since only you know where it holds marks. The `Translation` has `mark`, `set`, `identifier` and `fragment`, which fail on a mark that the module didn't have. Nothing detects a mark that you leave untranslated. Your own failures are passed on, and one `catch fault { Console.print("{fault}") }` on the import reports any failure, its own or yours.
- **Bindings with no marks are built-ins.** They stay behind, yours stand in for them, and a missing one fails the import. That goes for aliases too, so inside a module, import under a mark of its own.
- **A binding has one original by every route.** When a module is loaded, each alias that it made of another module's binding, by import or by hand, takes the original that this binding then has in your table. So does an alias that it made of such an alias.
- **A module stays loaded.** You can remove the aliases of its exports, and import them again. Its own bindings and its built-ins can't be removed.
- **Modules are known by name.** One that differs from a loaded namesake in anything but values is refused.

There are four limits. A module holds one table, so it can't span namespaces or phases. It lives in memory, and can't be saved. Its values aren't compared, so if two namesakes differ only in those, a table keeps the first one's. And rebinding an alias changes no other binding, so aliases of it that were made or loaded before then keep their original, while later ones take the new one.

## Costs

Marking a fragment takes the same time whatever its size, but grows with the marks that are waiting on it. A removal waits too, so adding and then removing each of 100,000 marks takes about 15 s, where two flips leave nothing behind. Opening a group copies the waiting marks for each child that has some of its own.

Comparing, printing or translating a fragment visits every part, and a shared part each time that it appears. So a fragment that's been doubled 60 times is cheap to make, and too large for any of those. A translated one no longer shares its parts, so one that's been doubled 20 times takes 0.6 s and 330 MB to import.

Each binding is filed under its newest mark, and under a second one too if many share that. `resolve` only reads those that are filed under marks which the reference has. So a million bindings of one name are made and resolved in about a second, whether each has its own newest mark, they're all in one newer block, or they're 1,000 uses in each of 1,000 blocks. Bindings that their newest mark and one other don't tell apart are read one by one, so those 1,000 blocks take about 10 s if one newer scope is around them all. Listing rivals grows with the square of the candidates. 10,000 take 0.1 s if each has one mark, and over a second if they have 21 or 22. Rivals and near misses are sorted only when there's no winner. A million near misses, bound in no order, are made and listed in a little over a second.

A million bindings take 220 MB. With an alias each, they take 1.3 s and 440 MB, and with two each, 2.2 s and 780 MB.

A removal reads none of the table's other bindings, and drops whatever it empties from the indexes. 200,000 bindings of one name in one block are made, resolved and removed in 0.4 s, and a million aliases of one binding are made and removed in a second. But refusing an original reads all of its own aliases. So if you find each of 10,000 by asking again, that takes 0.4 s, which grows with the square.

A set is a sorted array, so nesting is what costs: 10,000 scopes inside one another take 0.6 s and 400 MB, which grow with the square of the depth. If they all bind the same name, 1,000 take 0.3 s, which grows with the cube. If each has eight or more bindings of it, one lookup 10,000 deep takes over a second.

A module with 100,000 bindings, marks and exports, and a template 100,000 groups deep, is sealed and imported in under a second. An import never copies the importer's table, but it reads the whole module, even one that's loaded already. That's 20 ms a time for the large one. Keep a module in a `Frozen` if you copy it often.

A module holds a copy of all that its table had loaded, so a chain of them grows with the square of its length. These are the costs of building one and importing its last.

| Modules | Marks each | Each imports the last | Time | Memory |
|-|-|-|-|-|
| 200 | 100 | five | 1.1 s | 250 MB |
| 400 | 100 | five | 4.6 s | 970 MB |
| 400 | 100 | one | 1.5 s | 900 MB |
| 1,600 | 1 | two | 7.6 s | 1.4 GB |

Three things cost more. Modules that each import all the earlier ones grow with the fourth power, so 100 take 1 s and 200 take 15 s. Modules that share one source double its marks at each import. And comparing namesakes in full can grow with the square of a chain's length, and takes 0.15 s an import for 400 modules of 100 marks. That's only done when one is refused, or for those that loaded the same modules by different imports.

The demo isn't for untrusted programs. It stops an everyday runaway in about 0.1 s, or in 0.4 s and 340 MB if it's a template that doubles, 40 times over. Its limit counts steps, and a step costs more with more scopes, more parameters or longer names. Inside 400 scopes, a doubling template reaches the limit in about a second and 2.3 GB, and a runaway that uses a name which they all bind takes 23 s. One that keeps defining a macro with 300 parameters takes 7 s and 1.6 GB.

## Panics and loops

`stet add` says that the package has "1 call of `panic`, 3 unproved guards that could panic and 3 loops that may not terminate". It counts those without trying the package's claims.

| What | Where | Can a caller meet it? |
|-|-|-|
| The call of `panic` | `NameTable.resolve`, if the winner had no value | No. It's proved that `resolve` never panics. |
| One guard | The counter in `MarkSource.fresh`, which panics sooner than repeat a mark | Only after 2^63 - 1 marks from one source, which is 292 years at a billion a second. |
| Two more guards | A count of buckets, as a binding is made or removed | No. It's proved to equal the number of buckets that it counts. |
| The three loops | `==` on fragments, and printing or translating one | Every such call runs one, and all are proved to end. A program that says `must terminate` can use them, if its atoms' own `==` and printing end. |

## What's proved

**Lookups**

- A lookup returns a binding exactly when it's a candidate whose marks include those of every other. So a name never finds a binding that has a mark which it lacks.
- If there are candidates and none wins, the lookup is ambiguous, and its rivals are just the candidates that no other includes, once each and in order of their marks.
- If there's no candidate, every binding of the name is a near miss, with exactly the marks that the reference lacks. Each is listed once, those that lack the fewest come first, and ties are in order of their marks.
- Two tables that hold the same bindings, with the same originals, give a lookup the same whole answer, whatever the order of binding.
- `means_same` is true exactly when the winners have one original, or both references are unbound with one name. It fails exactly when one is ambiguous, and names the first that is.

**Marks and fragments**

- A source never returns the same mark twice, and each is greater than the last. A set's `newest` is its greatest mark, and `list` gives them oldest first.
- Adding, removing or flipping a mark changes that mark and nothing else. Flipping it twice restores an identifier or a fragment.
- Marking a fragment and then opening it gives the same answer as opening it and marking each part, whatever marks were already waiting (proved.stet). Marking keeps its origin.
- Two fragments are `==` exactly when they have the same structure, atoms, names, marks and origins, wherever their marks are waiting.

**Binding and removing**

- `bind` and `rebind` store their value and leave every other binding alone, except that a rebound original's aliases give the new value. A rebound alias becomes its own original. `bind` fails only on a duplicate, and then changes nothing. A table's `size` grows by one with each new binding.
- `alias` fails only on a missing target or a duplicate, and then changes nothing. Otherwise the alias has its target's original, and no other binding changes. An original is never an alias, and a lookup gives the winner's original and that one's current value.
- `remove` succeeds exactly when the identifier is bound, has no aliases, and isn't recorded as needed by a module. It returns the value that the binding gave, the `size` drops by one, and no other binding's value or original changes. Afterward, every lookup gives the same whole answer as in a table that holds just the remaining bindings.
- A refused removal leaves the table as it was, and reports the first fault that applies. If it names an alias, that's one of the original's. That it's the first by name and then by marks is only tested.
- A new table records nothing as needed, and binding, aliasing and removing never change that record.

**Modules**

- Sealing succeeds exactly when the public names differ, each export has a winner, and no binding that you made or replaced has marks that are all from loaded modules. The public names keep their order.
- A module needs every built-in that it was sealed with. It lists exactly its table's bindings that have no marks, and an import only succeeds if your table had them all, and then records them as needed.
- A failed import leaves the table as it was. No import changes the value or the original of a binding that was there.
- Every binding that an import adds has a mark that your source hadn't handed out before, or is an alias under the marks that you gave. So a name with only the marks that you had before reaches what was added only through an alias.
- If `import_chosen` succeeds, each choice was an export, and its identifier is bound. Every new binding that isn't under the marks that you gave is recorded as needed.
- Translating a set of marks gives just those marks' translations, and fails exactly when one has none.

**Costs and the demo**

- A lookup only reads *buckets* that exist. A bucket holds a name's bindings that are filed under the same marks (see Costs).
- A binding that's filed under a second mark never joins far more bindings than it has to. If another of its marks would put it with n others, it joins fewer than 64 × (n + 1).
- In the demo, no macro has a parameter twice, and every expansion ends, having opened at most 3,000,000 forms.

**What isn't proved**

The proofs are about calls that end with an answer or a failure. They're checked for tables and fragments of `Int`, and for conversions that have no effects. They say nothing of whether your expander puts its marks in the right places, and nothing detects marks from two sources being mixed. It's the compiler that refuses a copied source or a forged mark, which test/misuse.sh checks.

The proofs say that an import leaves your bindings alone, but not that it brings the right ones. The rest of what modules do is only tested:

- A sealed module holds all of its table's bindings that have marks, and an import loads them.
- `import_all` binds every export, and each export stands for the right binding.
- A translated name has the matching winner, and translating a fragment changes only its marks.
- A module is loaded once, and a binding has one original by every route.
- The table's record of what was loaded, which sealing relies on, is right. An import records nothing more as needed than is said above.
- A namesake is refused exactly when it differs in more than its values.
- An import fails just when it should, and importing and sealing report the right fault.

These are only tested too: what's printed, the rest of the costs, and the rest of the demo, including just which programs are too large. The tests count the bindings that a lookup reads, and test/large.stet and test/chains.stet run the package at most of the sizes above, check the answers and print the times. The second fails if an import's time grows much faster than its module. slow/memory.stet, which is run by hand, measures a large table's memory. The tests also compare lookups, aliases, removals, modules, namesakes, translation, lazy marks, printing and the demo's hygiene and count of steps with plain models. test/notice.sh checks the notice under Panics and loops, on a copy of the package without its `must` lines. slow/importer.sh adds the package itself to a new project, checks that notice again, and releases a program that uses it. That can take two minutes, so `stet test --scripts` leaves it out. Run `sh slow/importer.sh` from this folder.
