# Notes

## Open questions
- **Can a section number be used twice?** The spec rejects a chain that revisits a section, so a
  citation is taken to name one section for all time. If a chain passes through a section in 1950,
  and the table gives that section a step in 1980, the lookup is refused as out of order. Leaving the
  later step out would suit a reused number, but a mistyped date would then hide a branch.
- **Which code is it?** The spec doesn't say, so a table covers one code, and the canonical form
  doesn't name it: `42 § 1983(a)(1)`. A user may write "U.S.C.", which is dropped. Any other code's
  name is refused.

## Rules that must always hold
1. A citation that's printed back is the canonical form of the same citation.
2. A chain that would revisit a section is rejected, and the sections in the cycle are named.
3. Going back, each step's date is no later than the one before it.
4. Every branch is followed to its original enactment, with the table's date and act for each step.
5. A rebuild during a lookup never changes the chain that is printed.
