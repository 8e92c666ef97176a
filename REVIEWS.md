# Reviews

## 2027-01-08, at e7741ec

**No bug found.**

### What was tried

The package was called from a separate project that added it with `stet add`.

- 1.4 million random calls against a new, plain model: binding, rebinding, aliasing, removing, lookups, `means_same`, sealing and both imports. They took in namesakes, foreign marks, built-ins that are aliases, imports under no marks, and one name crowded and emptied in turn. Every answer, message, size and order of conversion agreed.
- Values that the proofs don't cover: optionals, NaN, and tables and modules inside a table. Also empty names, and removing from a table that had been copied.
- 200,000 bindings in one block, removed and bound again in three orders (1.4 s each at most), a million passing through a table of fixed size (0.6 s), 50,000 modules (0.4 s), and removing a value 2,000,000 groups deep. test/large.stet's times are within about twice README.md's.
- Both examples, and the demo on names passed as binders, macros passed to macros, broken text and the edge of its nesting limit.

### For the owner to decide

Each of these was seen, and follows from README.md or NOTES.md, but could hurt a user.

1. **Removal refuses more than the ticket does** (the open question in NOTES.md). `lib` is sealed with print{} and never uses it. After importing lib, removing print{} fails with `print{} is needed by an imported module`, even once its exports are removed. So if modules share their importer's built-ins, one import ends `undefine` for them all. It reaches an export's alias too: import lib's `or` under no marks, and then a module that did the same, and or{} can't be removed.
2. **Rebinding a loaded binding can't be undone.** Import lib under {#1}, and rebind or{#2}, even to the value that it has. From then on, sealing fails with `or{#2} belongs to another module`, and removing or{#2} is refused.
3. **An edited module is silently ignored.** Import lib with `or` as 7, seal it again with 8, and import that. The import succeeds, and `or` is still 7, even if its alias was removed first. At a prompt, forgetting and importing again looks like a reload.
4. **The order of two imports can decide what a name means later.** `p` exports if{} as `when`, and `q` exports cond{} as `when`, and neither has marks. `mid` binds cond{}, makes if{} its alias, imports both under {#1} and exports `when`. Its bindings and originals are the same in either order. But in an importer that binds cond{} to 1 and if{} to 2, `when` is 2 if p came first, and 1 if q did. In the first case, importing q too fails with `when{#1} is already bound`. The two `mid`s are also refused as namesakes. The rules that an alias stays, and goes on meaning its built-in, require this, though rules 9 and 12 suggest otherwise.
5. **Two captures give no warning.** A conversion that returns its value untranslated makes a library's helper{#1} find the user's helper{#1}. And a name that was unbound in its module finds the importer's binding of it with no marks.
6. **Three slow cases.** Removing an original's 100,000 aliases as each refusal names them takes 35 s, and no call lists them. Importing one name 1,000 times from a loaded module of 100,000 bindings takes 13 s. Importing a template of 100,000 names under 1,000 marks takes 4.8 s if it was opened and rebuilt, and 0.2 s if not. Costs doesn't give that last one.

### What's called proved

In a scratch copy, the claims of `remove`, `seal` and both imports were still proved after three slips: names were put in reverse order, `seal` dropped nearly every binding and built-in, and `import_all` bound just its first export. So those three things are only tested.
