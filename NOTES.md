# Notes

## Open questions
- **What is a near miss?** SPEC.md doesn't say how near. Here it's every binding of the same name that has a mark which the reference lacks, however many it lacks. They're reported only when there's no candidate.
- **What if a name is bound twice under the same marks?** SPEC.md is silent. `bind` refuses, so that `(lambda (x x) …)` is noticed, and `rebind` replaces the value, for languages that allow redefinition.
- **Should marks from two sources be told apart?** Every source counts from #1, so a template that's marked from one source can silently capture a name that's marked from another. README.md says to use one. Telling them apart takes a random id, which every importer would have to grant and which makes runs differ, or an id from the caller, who could repeat it. It matters most if modules are to be expanded separately.
- **How large do programs get?** SPEC.md gives no sizes. README.md's Costs has the slow cases, such as thousands of nested scopes that all bind one name. Curing those takes sets that share their parts, and a deeper index.

## What must always hold
1. A name never resolves to a binding that has a mark which it lacks. So a template's temporary never captures a name that its user wrote, if all their marks come from one source.
2. A binding wins exactly when its marks include those of every other candidate. If there are candidates and none does, the lookup says that it's ambiguous, and never guesses.
3. A lookup with no candidate explains every binding of that name, with exactly the marks that were missing.
4. Flipping a mark twice restores the identifier.
5. Marks applied lazily to a fragment give the same answers as marks applied at once.
6. Making a binding never loses or changes another one.
7. A source of marks never hands out the same mark twice.
8. The demo ends on every program, with its expansion or an error.
9. A lookup's whole answer, with its order and its message, depends only on the reference and on what's bound, and never on the order of binding.

## Other rules
- Names are compared byte for byte, and any text is a name.
- A binding with no marks is a candidate for every reference of its name.
- Rivals are in order of their marks, read oldest first, and a set that runs out comes first. Near misses with the fewest missing marks come first, and ties go in that same order, by all of the binding's marks.
- Two fragments are equal if they have the same structure, atoms, names, marks and origins. Atoms are compared by their own `==`, so a fragment that holds a NaN doesn't equal itself.
- Names and atoms are printed with no quotes or escapes, so different fragments can print alike.
- The package sets no limit on a fragment's depth or size. The cost of printing or comparing huge syntax is accepted.
- The demo counts a step for a whole `let`, definition or macro use, and none for its keyword, its macro's name, or the names that it binds. An argument only counts where it's expanded, or read as part of a later template.
- The demo refuses a macro that has two parameters with the same name and marks.
