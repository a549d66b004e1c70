# Reviews

## 2027-01-07, at bc86b88
One small bug, in an exit code. No lookup printed a chain that the rules forbid, or panicked.

### Tried
- **Citations and dates:** about 50 odd spellings, date notes and as-of dates, and the years 0001 and 9999.
- **Tables:** each line ending, a byte-order mark, UTF-16, the same rows twice, two files joined, files cut
  short, and acts with quotes, control characters or great length. Also links, odd names, folders, pipes,
  other locales, and closed or full output.
- **Periods and parts:** 5,600 lookups against test/model.py, on new random tables with deeper subsections,
  look-alike numbers and many vacatings on the day of a step. All agreed.
- **Crashes:** about 250 kills of the module, up to 60 in one lookup, and a module that's short of memory.
  The file was also replaced, removed or relinked meanwhile. Each lookup gave the same chains, or exit code
  3 with none, where the file had changed or the crashes came five in a row.
- **Size:** a million rows as one cycle, as a million missing sources, and as steps from one provision's
  parts, with vacatings and without. Each took about 20 s.

### Bugs
1. **Some folders, given as the table, are blamed on the module.** This is minor.
   - Input: `tmp/derivation / '1 1'`, or `..` as the table when run in the home folder.
   - Right answer: one refusal and exit code 2, which README.md gives to a table that can't be read. Other
     folders get that, as in `derivation: .: Is a directory`.
   - What it did: it printed `stopped: the foreign module src/table_file can't start: it can't be granted /, …`
     five times, and then `derivation: the table's module can't be started`. The exit code was 3, which says
     that the module keeps crashing.

### For the owner to decide
Each of these follows README.md or NOTES.md, but could mislead a user. Each was seen, and the likeliest
to hurt come first.

1. **`--currency` with `--as-of` makes the table look older than it is.** This is the open question in
   NOTES.md. testdata/current.csv runs to 1997, but `'26 41' --as-of 1985-01-01 --currency` says only
   `26 § 41 isn't in the table` and `Table current through Act of 1984 (1984-07-18)`. Neither line mentions the
   as-of date, so in a memo they say that the table stops in 1984.
2. **Any unknown label is taken for a real subsection, with exit code 0.** In testdata/code.csv, `50 7(c)` came
   from 4 § 2(a)(1), and goes back to 1909. But `50 7(C)` gets only its section's enactment in 1999. So do
   `50 U.S.C. § 7 (2018-2019)` and `50 7 (West)`, which leave out the chain that `50 7` shows for (c). The one
   sign is the heading, as in `50 § 7(2018-2019) [part of 50 § 7]`.
3. **A part that was made on the day of the move is left out, with exit code 0 and no mark.** With these rows,
   `1 1` never mentions 3 § 3, though no date is mistyped. If the third row were for all of 2 § 2, it would.

       1 § 1,2 § 2,1960-01-01,Act of 1960
       2 § 2,,1940-01-01,Act of 1940
       2 § 2(a),3 § 3,1960-01-01,Act of 1960
       3 § 3,,1930-01-01,Act of 1930

4. **Promoting a subsection is refused as a cycle, if it has no rows of its own.** With `1 § 1,,1940-01-01,A` and
   `1 § 1,1 § 1(a),1960-01-01,B`, `1 1` says `the chain has a cycle: 1 § 1(a) [part of 1 § 1], from 1 § 1(a)
   [part of 1 § 1]`. No row says that (a) came from itself.
5. **A circle through parts is accepted.** Say that 1 § 1(a) came from 2 § 2 on the day that 2 § 2(a) came from
   1 § 1, and that each has an older step. Both chains are printed, each pointing to the other, with exit
   code 0. SPEC.md rejects "a chain that would revisit a section".
6. **Some damage gives a shorter history, with exit code 0.** README.md warns of each case: a file cut between
   rows, a part dated too late, and a step dated into another period. A row dated 2997 makes the table
   "current through" that year.
7. **A small table can be slow to refuse.** If a section comes from 2,000 subsections that have no rows, and
   their section has 2,000 later steps, the one-line refusal takes 19 s. With 1,000 of each it takes 4 s. A
   real code is unlikely to have that many.
