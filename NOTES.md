# Notes

## Open questions
None.

## What must always hold
1. A name never resolves to a binding that has a mark which it lacks. So a template's temporary never captures a name that its user wrote, if all their marks come from one source.
2. A binding wins exactly when its marks include those of every other candidate. If there are candidates and none does, the lookup says that it's ambiguous, and never guesses.
3. A lookup with no candidate explains every binding of that name, with exactly the marks that were missing.
4. Flipping a mark twice restores the identifier.
5. Marks applied lazily to a fragment give the same answers as marks applied at once.
6. Making a binding never loses or changes another one. An alias has no value of its own, so it gives its original's current one.
7. A source of marks never hands out the same mark twice.
8. The demo ends on every program, with its expansion or an error.
9. A lookup's whole answer, with its order and its message, depends only on the reference and on what's bound, and never on the order of binding. Nor does the fault that sealing, importing or removing reports depend on that order.
10. A name that had a winner in its module has the matching winner once translated, whatever the importer binds under its own marks.
11. A name with only the importer's own marks reaches a module's bindings only through an alias.
12. However many routes and renamings bring a binding into a table, it has one original there. Loading a module never gives a second original to a binding that the table has loaded already.
13. A failed import leaves the table as it was, though it may use up marks.
14. Nothing that's done after sealing changes a module.
15. After a removal, every lookup gives the same whole answer as in a table that holds just the remaining bindings.
16. A refused removal leaves the table as it was.
17. A module is never taken for a namesake that differs from it in anything but values.
18. A module needs every built-in that it was sealed with.

## Other rules
- A near miss is any binding of the name that has a mark which the reference lacks. Near misses are reported only when there's no candidate.
- `bind` refuses a duplicate, and `rebind` replaces it.
- Marks carry no id of their source. All the syntax and tables that can meet use one source, unless they meet by an import.
- Names are compared byte for byte, and any text is a name.
- A binding with no marks is a candidate for every reference of its name.
- Rivals are in order of their marks, read oldest first, and a set that runs out comes first. Near misses with the fewest missing marks come first, and ties go in that same order, by all of the binding's marks.
- Two fragments are equal if they have the same structure, atoms, names, marks and origins. Atoms are compared by their own `==`, so a fragment that holds a NaN doesn't equal itself.
- Names and atoms are printed with no quotes or escapes, so different fragments can print alike.
- The package limits nothing. The sizes and slow cases in README.md's Costs are accepted, and so is the cost of printing or comparing huge syntax. Keep that section true.
- An alias's target is given by exact name and marks. A missing target is reported before a duplicate.
- Rebinding an alias makes it ordinary, and returns the value that it gave until then.
- An alias with no marks is a built-in, like any binding with no marks.
- A removal goes by exact name and marks, and returns the value that the binding gave until then. Removing an alias changes no other binding.
- Removing reports what isn't bound first, then an original that still has aliases, and then a binding that an imported module needs.
- A module needs every binding that loading it made, aliases too, and every built-in that it was sealed with, even if nothing refers to it. Rebinding one doesn't free it, and nor does removing the module's exports.
- Sealing reports a repeated public name first, then the first export with no winner, and then a binding that belongs to another module.
- Importing reports a namesake first, then a missing built-in, then a fault in loading, and then the first export that's unknown or already bound.
- Of several bindings with one kind of fault, the first by name and then by marks is reported. Values are converted in that order too.
- Namesakes are the same module if they have the same number of marks, bindings, aliases, built-ins and loaded modules, and the same exports, with the same references, in the same order. Aliases of two different bindings of other modules differ, even if those have one original. The loaded modules' marks have to match, but not the imports that loaded them. A module that has loaded a namesake of itself can't be imported.
- The marks that a failed import used up are the importer's own.
- An export is bound as an alias of its translated winner, as that is at the time of the import.
- An alias that an import makes of a built-in goes on meaning that built-in when its table is sealed, and so does an alias of it. Each later importer's stands in when that alias is loaded, even if the built-in was itself an alias on the way.
- An identifier that stays in an import, since it already has the same original, goes on standing for the binding that it was first made of.
- A module that's loaded through another arrives with the values that it has in that one's table.
- A mark that the module didn't have only fails an import if a binder has it, or the caller translates it and passes the failure on. In a fragment, only the marks that its identifiers show count.
- The demo isn't for untrusted programs. It limits nesting and steps, and counts nothing more.
- The demo counts a step for a whole `let`, definition or macro use, and none for its keyword, its macro's name, or the names that it binds. An argument only counts where it's expanded, or read as part of a later template.
- The demo refuses a macro that has two parameters with the same name and marks.
