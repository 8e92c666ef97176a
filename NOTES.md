# Notes

## Open questions
- **Should the demo count more than it does?** A step counts as one however many scopes are around it, parameters it has or letters it prints. So every program ends, but one that's made to be costly can take long, or run out of memory first. README.md's Costs has examples. It only matters for untrusted programs, and counting more would refuse some that are allowed today.

## What must always hold
1. A name never resolves to a binding that has a mark which it lacks. So a template's temporary never captures a name that its user wrote, if all their marks come from one source.
2. A binding wins exactly when its marks include those of every other candidate. If there are candidates and none does, the lookup says that it's ambiguous, and never guesses.
3. A lookup with no candidate explains every binding of that name, with exactly the marks that were missing.
4. Flipping a mark twice restores the identifier.
5. Marks applied lazily to a fragment give the same answers as marks applied at once.
6. Making a binding never loses or changes another one.
7. A source of marks never hands out the same mark twice.
8. The demo ends on every program, with its expansion or an error.
9. A lookup's whole answer, with its order and its message, depends only on the reference and on what's bound, and never on the order of binding.

## Other rules
- A near miss is any binding of the name that has a mark which the reference lacks. Near misses are reported only when there's no candidate.
- `bind` refuses a duplicate, and `rebind` replaces it.
- Marks carry no id of their source. All the syntax and tables that can meet use one source.
- Names are compared byte for byte, and any text is a name.
- A binding with no marks is a candidate for every reference of its name.
- Rivals are in order of their marks, read oldest first, and a set that runs out comes first. Near misses with the fewest missing marks come first, and ties go in that same order, by all of the binding's marks.
- Two fragments are equal if they have the same structure, atoms, names, marks and origins. Atoms are compared by their own `==`, so a fragment that holds a NaN doesn't equal itself.
- Names and atoms are printed with no quotes or escapes, so different fragments can print alike.
- The package limits nothing. The sizes and slow cases in README.md's Costs are accepted, and so is the cost of printing or comparing huge syntax. Keep that section true.
- The demo counts a step for a whole `let`, definition or macro use, and none for its keyword, its macro's name, or the names that it binds. An argument only counts where it's expanded, or read as part of a later template.
- The demo refuses a macro that has two parameters with the same name and marks.
