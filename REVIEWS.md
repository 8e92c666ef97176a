# Reviews

## 2027-01-08, at e7741ec

**No bug found.**

### What was tried

The package was called from a separate project that added it with `stet add`.

- 1.4 million random calls against a new, plain model: binding, rebinding, aliasing, removing, lookups, `means_same`, sealing and both imports. They took in namesakes, foreign marks, built-ins that are aliases, imports under no marks, and one name crowded and emptied in turn. Every answer, message, size and order of conversion agreed.
- Values that the proofs don't cover: optionals, NaN, and tables and modules inside a table. Also empty names, and removing from a table that had been copied.
- 200,000 bindings in one block, removed and bound again in three orders (1.4 s each at most), a million passing through a table of fixed size (0.6 s), 50,000 modules (0.4 s), and removing a value 2,000,000 groups deep. test/large.stet's times are within about twice README.md's.
- Both examples, and the demo on names passed as binders, macros passed to macros, broken text and the edge of its nesting limit.

### For the owner to decide

Each of these was seen, and follows from README.md or NOTES.md, but could hurt a user.

1. **Removal refuses more than the ticket does** (the open question in NOTES.md). `lib` is sealed with print{} and never uses it. After importing lib, removing print{} fails with `print{} is needed by an imported module`, even once its exports are removed. So if modules share their importer's built-ins, one import ends `undefine` for them all. It reaches an export's alias too: import lib's `or` under no marks, and then a module that did the same, and or{} can't be removed.
2. **Rebinding a loaded binding can't be undone.** Import lib under {#1}, and rebind or{#2}, even to the value that it has. From then on, sealing fails with `or{#2} belongs to another module`, and removing or{#2} is refused.
3. **An edited module is silently ignored.** Import lib with `or` as 7, seal it again with 8, and import that. The import succeeds, and `or` is still 7, even if its alias was removed first. At a prompt, forgetting and importing again looks like a reload.
4. **The order of two imports can decide what a name means later.** `p` exports if{} as `when`, and `q` exports cond{} as `when`, and neither has marks. `mid` binds cond{}, makes if{} its alias, imports both under {#1} and exports `when`. Its bindings and originals are the same in either order. But in an importer that binds cond{} to 1 and if{} to 2, `when` is 2 if p came first, and 1 if q did. In the first case, importing q too fails with `when{#1} is already bound`. The two `mid`s are also refused as namesakes. The rules that an alias stays, and goes on meaning its built-in, require this, though rules 9 and 12 suggest otherwise.
5. **Two captures give no warning.** A conversion that returns its value untranslated makes a library's helper{#1} find the user's helper{#1}. And a name that was unbound in its module finds the importer's binding of it with no marks.
6. **Three slow cases.** Removing an original's 100,000 aliases as each refusal names them takes 35 s, and no call lists them. Importing one name 1,000 times from a loaded module of 100,000 bindings takes 13 s. Importing a template of 100,000 names under 1,000 marks takes 4.8 s if it was opened and rebuilt, and 0.2 s if not. Costs doesn't give that last one.

### What's called proved

In a scratch copy, the claims of `remove`, `seal` and both imports were still proved after three slips: names were put in reverse order, `seal` dropped nearly every binding and built-in, and `import_all` bound just its first export. So those three things are only tested.

## 2027-01-08, a second look, at ba8c50c

**Two bugs found.**

### 1. Layered modules take time that grows with the cube of their number, and 600 take minutes

**Input.** Build n modules, each with a source and a table of its own. Each hands out 100 marks, binds and exports one name under its first mark, imports all of the five modules before it under that mark, and is sealed. The values are Ints, and the conversion returns them as they are.

**Right answer.** Seconds, growing with the square. README.md's Costs says that a chain of modules "grows with the square of its length", and NOTES.md says to keep that section true. 400 that each import just the one before take 1.4 s, and end up holding the same marks in about as much memory. So five imports each should take about five times that.

**What it did.** The time grows eightfold each time that n doubles, while the memory grows fourfold.

| Modules | 100 | 200 | 400 | 600 |
|-|-|-|-|-|
| Time | 0.8 s | 7.1 s | 60 s | 221 s |
| Memory | 62 MB | 237 MB | 932 MB | 2.1 GB |

README.md's own example, where each has one mark and imports the last two, takes 0.8 s for 400, 5 s for 800 and 30 to 35 s for 1,600. With 100 marks each, 400 that each import ten earlier ones at random take 20 s.

### 2. One binding gets two originals by two routes, once the importer rebinds a built-in that was an alias

**Input.**

1. `p` hands out #1, binds if{}, makes when{#1} an alias of it, and exports that as `when`.
2. `mid` hands out #1, binds if{}, imports all of p under {#1}, and exports when{#1} as `when`.
3. A program hands out #1, binds cond{} to 1, and makes if{} its alias. It imports all of p under {#1}, and then rebinds if{} to 2.
4. It imports all of mid under {#1}. Then it imports p's `when` as `a`, and mid's `when` as `b`, both under {#1}.

**Right answer.** All three imports of step 4 succeed, and a{#1} means the same as b{#1}, as they do without the rebinding. Both are p's `when`, which the table has loaded once, and nothing is rebound between those imports. Rule 12 in NOTES.md says that a binding has one original, however many routes bring it in.

**What it did.** Importing all of mid fails with `when{#1} is already bound`. The other two succeed, but a{#1} has the original cond{} and gives 1, b{#1} has the original if{} and gives 2, and `means_same` is false. NOTES.md's lesser rule, that an imported alias goes on meaning its built-in, allows this, so it and rule 12 disagree here.

### What else was tried

All of it was called from a scratch copy, and gave the right answers.

- 200,000 random programs for the demo, against a new model that renames. They had keywords that were rebound or passed to macros, and parameters that hide variables or one another. It agreed on all 128,469 expansions, and refused the same 71,002. The other 529 were too large for the model.
- The tests as JavaScript, and a template 100,000 deep and the order of non-ASCII names as JavaScript and Wasm. Also slow/importer.sh.
- 16 isolated tasks importing one module, a table put back from a copy and imported into again, and a table importing its own seal.
- Sets of 201 marks and long names that differ only in the middle, crowded names after an import, a mark flipped at each of 100,000 levels, and 100,000 rounds of good and refused imports and removals in a table of a million bindings (0.3 s).

### For the owner to decide

1. **Modules that share a source double its marks.** If each of a chain hands out one mark and imports the one before, all from one source, 24 use 16 million marks, 5 s and 1.7 GB, and each further one doubles that. README.md gives each module a source of its own, but doesn't say what sharing one costs.
2. **Modules that each import all the earlier ones grow with the fourth power.** With one mark and one export each, 100 take 0.7 s, 200 take 13 s and 300 take a minute. That's mostly apart from bug 1, and follows from each import reading the whole module.
3. **Aliases cost more since removal was added,** even if nothing is removed. A million bindings with an alias each took 1.2 s and 444 MB at 1f4ae4f, and take 1.8 s and 764 MB now. The ticket asks for "about as fast". The older cases in test/large.stet are no slower.
4. **One figure in Costs may be low.** Adding and removing each of 100,000 marks took 17 to 21 s here, where it says 7 s.
