# Notes
In each rule, every period of a provision counts as a separate provision, whose rows are just its
steps. With `--as-of`, the table is just its rows up to that day.

## Rules that must always hold
1. A citation that's printed back is the canonical form of the same citation. The table's module and
   the command accept the same canonical citations.
2. A chain that would revisit a section is rejected, and the sections in the cycle are named. A refusal
   names only a cycle or steps that the table has.
3. Going back, each step's date is no later than the one before it, also from a source into its parts.
4. Every branch is followed to its original enactment, with the table's date and act for each step. So a
   lookup that exits 0 shows every step of each period that it reaches or brings in, and every row in the
   last period of every provision inside the citation.
5. No provision is ever shown with a step from the other side of one of its vacatings.
6. The sections reported as not in the table are exactly those that are reached with no rows to
   follow and no part to bring in. A lookup's exit code is 0 only if there are none, and every chain
   was printed whole.
7. The command goes on answering after a crash of the module, whenever that comes, unless there
   are five in a row.
8. The chains come from one version of the file, unless it sits half-written and untouched for a whole
   load, and a rebuild never changes which chains are printed, or any line of them.
9. The answer is never changed by date notes at the end of a citation, by a field's padding, or by
   well-formed rows dated after the as-of date.
10. `--currency` never changes a chain, another message or the exit code. The act and the date in its
    line come from one row, in the same table as the chains above it.

## Other rules

### Citations and dates
- A table covers one code, and the canonical form doesn't name it. A user may write "U.S.C.", which is
  dropped. Any other code's name is refused.
- A title or section number begins with a digit, and may have letters, hyphens and periods. Letters
  keep their case and numbers keep their zeros, so `45A` isn't `45a`.
- A date note may hold parentheses of its own, if they're balanced. A tab or a line break before it
  counts as a space. A closing period may come before a note as well as after it.
- Text that isn't a citation is quoted in the refusal as it was given.
- An as-of date has no padding, and isn't in the year 0000, which the table can't hold either. It may be
  in the future.

### Chains
- A section's branches are printed newest first, and otherwise in the file's order. A repeated row
  counts once. Steps may share a date.
- A rejected lookup prints nothing on standard output. If it has both a cycle and a date out of order,
  in any of its chains, the cycle is reported. Such faults don't affect a lookup that doesn't reach them.
- A subsection that follows an enclosing provision brings in its own parts, and not that provision's.
- A source brings in the citation asked for like any other part, so it's marked and its dates are
  checked.
- A branch that reaches a section with no rows, which brings in no part, is printed as far as it goes,
  and marked `[not in the table]`.
- Each line decides for itself whether its source is missing. A section with no rows may be marked
  `[see its subsections]` at one step and `[not in the table]` at an older one, and the exit code is
  then 1. That goes for the citation asked for too, when it's a source.

### Vacatings
- A vacating counts even if its provision has no steps. Several on one day make one cut.
- A subsection may follow an enclosing provision that was vacated on the day that its own period began,
  whichever rows say so.
- A part's place among the chains is that of its first step's row in that period. A vacating has none.
- A missing period's vacating follows its name, as in `5 § 7(b) (earlier use ended 1955-01-01 by Repeal
  of 1955)`.

### The table's file
- One malformed row refuses the whole table, with its line number, since it could belong to any chain.
  A source such as `Vacated`, which isn't all in lower case, is malformed.
- Blanks just inside a field's quotes are dropped, like its padding. So are other blanks around its text,
  such as a no-break space, but only spaces and tabs may stand outside its quotes.
- A table's path is refused as it was given, even if there's no such file. Only a line feed counts as
  a line break in it. The private characters U+10FE80 to U+10FEFF count as not UTF-8.
- A table that's written to or touched during a load counts as changed, even if its bytes end up the
  same, and the load isn't tried again. It also counts as changed if it has answered once and can't be
  loaded after a crash, or if it's replaced by another file while Python is starting.
- A malformed table that's empty, or doesn't end in a line break, is refused a quarter of a second later,
  in case it's being saved.

### Crashes and output
- Each crash is logged on standard error. Five in a row, on one question or while Python is starting,
  end the command with exit code 3.
- Closed standard output only counts as lost if the lookup had a chain to print.
- On standard error, the currency line doesn't begin with `derivation:`, and its act is shown as in a
  step's line, though the message above it may escape the same act's control characters.
