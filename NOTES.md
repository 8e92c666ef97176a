# Notes

## Open questions
- **What is a near miss?** SPEC.md doesn't say how near. Here it's every binding of the same name that has a mark which the reference lacks, however many it lacks. They're reported only when there's no candidate.
- **What if a name is bound twice under the same marks?** SPEC.md is silent. `bind` refuses, so that `(lambda (x x) …)` is noticed, and `rebind` replaces the value, for languages that allow redefinition.

## What must always hold
1. A name never resolves to a binding that has a mark which it lacks. So a template's temporary never captures a name that its user wrote.
2. A binding wins exactly when its marks include those of every other candidate. If there are candidates and none does, the lookup says that it's ambiguous, and never guesses.
3. A lookup with no candidate explains every binding of that name, with exactly the marks that were missing.
4. Flipping a mark twice restores the identifier.
5. Marks applied lazily to a fragment give the same answers as marks applied at once.
6. Making a binding never loses or changes another one.
7. A source of marks never hands out the same mark twice.

## Other rules
- Names are compared byte for byte, and any text is a name.
- A binding with no marks is a candidate for every reference of its name.
- Near misses with the fewest missing marks come first. No order is promised for ties, or for rivals.
- Two fragments are equal if they have the same structure, atoms, names, marks and origins.
- The package sets no limit on a fragment's depth. The demo's expander stops at 500 levels.
