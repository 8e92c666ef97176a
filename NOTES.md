# Notes

## What must always hold
1. A name never resolves to a binding that has a mark which it lacks. So a template's temporary never captures a name that its user wrote, if all their marks come from one source.
2. A binding wins exactly when its marks include those of every other candidate. If there are candidates and none does, the lookup says that it's ambiguous, and never guesses.
3. A lookup with no candidate explains every binding of that name, with exactly the marks that were missing.
4. Flipping a mark twice restores the identifier.
5. Marks applied lazily to a fragment give the same answers as marks applied at once.
6. Making or removing a binding never loses or changes another one. An alias has no value of its own, so it gives its original's current one.
7. A source of marks never hands out the same mark twice.
8. The demo ends on every program, with its expansion or an error.
9. A lookup's whole answer, with its order and its message, depends only on the reference and on what's bound now. It never depends on the order of binding, or on a binding that's been removed. Nor does the fault that sealing, importing or removing reports depend on the order of binding.
10. A name that had a winner in its module has the matching winner once translated, whatever the importer binds under its own marks. Those are the marks that no loading made.
11. A name with only the importer's own marks reaches a module's bindings only through an alias.
12. However many routes and renamings bring a binding into a table, it has one original there, and loading a module never gives a second one to a binding that's loaded already. The limit is rebinding an alias, which changes no other binding: aliases of it that were made or loaded before then keep their original, while later ones take the new one.
13. A failed import or a refused removal leaves the table as it was. The import may use up marks, which are then the importer's own.
14. Nothing that's done after sealing changes a module.
15. A module is never taken for a namesake that differs from it in anything but values. They're the same module if they have the same number of marks, the same bindings, aliases, built-ins and loaded modules, and the same exports, with the same references, in the same order. Aliases of two different bindings of other modules differ, even if those have one original. The loaded modules' marks have to match, but not the imports that loaded them.
16. A module needs every built-in that it was sealed with, and every binding that loading it made, aliases too, even if nothing refers to it. Rebinding one doesn't free it, and nor does removing the module's exports.

## Other rules

### Names and fragments
- Any text is a name, and names are compared byte for byte.
- Names and atoms are printed with no quotes or escapes, so different fragments can print alike.
- Atoms are compared by their own `==`, so a fragment that holds a NaN doesn't equal itself.
- Making an alias reports a missing target before a duplicate.
- Rebinding an alias returns the value that it gave until then.

### Modules
- Sealing reports a repeated public name first, then the first export with no winner, and then a binding that belongs to another module.
- Importing reports a namesake first, then a missing built-in, then a fault in loading, and then the first export that's unknown or already bound.
- Of several bindings with one kind of fault, the first by name and then by marks is reported. Values are converted in that order too.
- A module that has loaded a namesake of itself can't be imported.
- An export is bound as an alias of its translated winner, as that is at the time of the import.
- An alias that an import makes of a built-in goes on meaning that built-in when its table is sealed, and so does an alias of it. Each later importer's stands in when that alias is loaded, even if the built-in was itself an alias on the way.
- A module that's loaded through another arrives with the values that it has in that one's table.
- A mark that the module didn't have only fails an import if one of its bindings is under that mark, or the caller translates it and passes the failure on. In a fragment, only the marks that its identifiers show count.

### The demo
- It counts a step for a whole `let`, definition or macro use, and none for its keyword, its macro's name, or the names that it binds. An argument only counts where it's expanded, or read as part of a later template.
- It refuses a macro that has two parameters with the same name and marks.
