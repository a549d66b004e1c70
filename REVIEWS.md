# Reviews

## 2027-01-07, at bc86b88
One small bug, in an exit code. No lookup printed a chain that the rules forbid, or panicked.

### Tried
- **Citations and dates:** about 50 odd spellings, date notes and as-of dates, and the years 0001 and 9999.
- **Tables:** each line ending, a byte-order mark, UTF-16, the same rows twice, two files joined, files cut
  short, and acts with quotes, control characters or great length. Also links, odd names, folders, pipes,
  other locales, and closed or full output.
- **Periods and parts:** 5,600 lookups against test/model.py, on new random tables with deeper subsections,
  look-alike numbers and many vacatings on the day of a step. All agreed.
- **Crashes:** about 250 kills of the module, up to 60 in one lookup, and a module that's short of memory.
  The file was also replaced, removed or relinked meanwhile. Each lookup gave the same chains, or exit code
  3 with none, where the file had changed or the crashes came five in a row.
- **Size:** a million rows as one cycle, as a million missing sources, and as steps from one provision's
  parts, with vacatings and without. Each took about 20 s.

### Bugs
1. **Some folders, given as the table, are blamed on the module.** This is minor.
   - Input: `tmp/derivation / '1 1'`, or `..` as the table when run in the home folder.
   - Right answer: one refusal and exit code 2, which README.md gives to a table that can't be read. Other
     folders get that, as in `derivation: .: Is a directory`.
   - What it did: it printed `stopped: the foreign module src/table_file can't start: it can't be granted /, …`
     five times, and then `derivation: the table's module can't be started`. The exit code was 3, which says
     that the module keeps crashing.

### For the owner to decide
Each of these follows README.md or NOTES.md, but could mislead a user. Each was seen, and the likeliest
to hurt come first.

1. **`--currency` with `--as-of` makes the table look older than it is.** This is the open question in
   NOTES.md. testdata/current.csv runs to 1997, but `'26 41' --as-of 1985-01-01 --currency` says only
   `26 § 41 isn't in the table` and `Table current through Act of 1984 (1984-07-18)`. Neither line mentions the
   as-of date, so in a memo they say that the table stops in 1984.
2. **Any unknown label is taken for a real subsection, with exit code 0.** In testdata/code.csv, `50 7(c)` came
   from 4 § 2(a)(1), and goes back to 1909. But `50 7(C)` gets only its section's enactment in 1999. So do
   `50 U.S.C. § 7 (2018-2019)` and `50 7 (West)`, which leave out the chain that `50 7` shows for (c). The one
   sign is the heading, as in `50 § 7(2018-2019) [part of 50 § 7]`.
3. **A part that was made on the day of the move is left out, with exit code 0 and no mark.** With these rows,
   `1 1` never mentions 3 § 3, though no date is mistyped. If the third row were for all of 2 § 2, it would.

       1 § 1,2 § 2,1960-01-01,Act of 1960
       2 § 2,,1940-01-01,Act of 1940
       2 § 2(a),3 § 3,1960-01-01,Act of 1960
       3 § 3,,1930-01-01,Act of 1930

4. **Promoting a subsection is refused as a cycle, if it has no rows of its own.** With `1 § 1,,1940-01-01,A` and
   `1 § 1,1 § 1(a),1960-01-01,B`, `1 1` says `the chain has a cycle: 1 § 1(a) [part of 1 § 1], from 1 § 1(a)
   [part of 1 § 1]`. No row says that (a) came from itself.
5. **A circle through parts is accepted.** Say that 1 § 1(a) came from 2 § 2 on the day that 2 § 2(a) came from
   1 § 1, and that each has an older step. Both chains are printed, each pointing to the other, with exit
   code 0. SPEC.md rejects "a chain that would revisit a section".
6. **Some damage gives a shorter history, with exit code 0.** README.md warns of each case: a file cut between
   rows, a part dated too late, and a step dated into another period. A row dated 2997 makes the table
   "current through" that year.
7. **A small table can be slow to refuse.** If a section comes from 2,000 subsections that have no rows, and
   their section has 2,000 later steps, the one-line refusal takes 19 s. With 1,000 of each it takes 4 s. A
   real code is unlikely to have that many.

## 2027-01-07, second review, at a21a2eb
Two new bugs. One gives a wrong chain with exit code 0, if the table is written to just as it's read.
The bug and the gaps above are still open, and aren't repeated here.

### Tried
- **Saving the table during a lookup:** about 500 lookups, while it was renamed into place, copied over or
  edited in place. Only renaming was always safe.
- **Signals:** four each to the script, `main`, the module and all of them, and a 75 s pause at seven moments.
  Also 24 crashes spread over a lookup of 120,000 parts, with both options, which never changed its output.
- **Surroundings:** `..` after a link, odd working and install folders, an empty or misleading environment,
  stray Python files, closed streams, a `while read` loop, one core, and 64 lookups at once.
- **Text:** 1,000 random spellings with date notes and without, which all agreed. Also repeated and misspelled
  options, invisible characters in acts, and padding around quotes.
- **Size:** 5 million rows, 500 MB of acts, forks 10,000 deep, 200,000 periods of one number, and a chain
  through the parts of 100,000 sections. Each took under a minute. Subsections nested 2,000 deep, which no
  code has, were stopped after 100 s.
- **Histories:** about ten written by hand from a known answer, without the model.

### Bugs
1. **A table that's written to while it's being read gives a wrong chain, with exit code 0 and no message.**
   The write has to overlap the reading of the file, which is a small fraction of a second.
   - Input: a table with these as its first and last rows, and a million unrelated rows between them.

         1 § 1,2 § 2,1960-01-01,Act of 1960
         2 § 2,,1940-01-01,Act of 1940

     Look up `1 1`. About 4 ms after the module opens the file, which /proc/PID/fd shows, overwrite both
     years in the first row with 1961, in place. Then overwrite those in the last row with 1941.
   - Right answer: the chain of one version, or exit code 3. README.md says, under "What's proved", "If the
     file is edited meanwhile, the chains never mix two versions of it". It gives exit code 3 when "the file
     changed during the lookup".
   - What it did, 12 times in 12: it printed the old first row with the new last one. The file never held
     those two together.

         1 § 1
         1960-01-01  from 2 § 2 by Act of 1960
         1941-01-01  enacted by Act of 1941

   - Ordinary tools do it too. While `dd conv=notrunc` kept switching a 20 MB table between two versions,
     19 of 150 lookups mixed them.
   - With a plain `cp new.csv table.csv`, a branch is lost instead. Both files were whole and the same:
     `1 § 1,,1950-01-01,Act of 1950`, a million unrelated rows, and then the two rows above. The copy began
     10 to 80 ms after the lookup. In 5 of 25 tries, `1 1` showed only the 1950 enactment, with exit code 0.
     In 8 more, the table was refused as malformed, with exit code 2. README.md warns that a file that's cut
     short may load, but not that a whole one can look cut short.
2. **With standard output closed, the script's exit code blames the input.** This is minor.
   - Input: `tmp/derivation testdata/code.csv '12 301' >&-`
   - Right answer: exit code 3, which README.md gives to lost output. `tmp/main` gives that, with
     `derivation: the output is incomplete: …`.
   - What it did: it printed the shell's `Bad file descriptor`, and gave exit code 2, which says that the
     citation or the table can't be read.

### For the owner to decide
None of these breaks a rule, but each could hurt a user. Each was seen, and the likeliest come first.

1. **One row for a subsection hides all of its section's history, with exit code 0 and no mark.** With these
   rows, `1 1(a)` shows only 3 § 3, but with `--as-of 1955-01-01` it shows the enactment of 1940. So recording
   a merger into (a) loses its origin, unless the table also gets a row for that.

       1 § 1,,1940-01-01,Act of 1940
       1 § 1(a),3 § 3,1960-01-01,Act of 1960
       3 § 3,,1950-01-01,Act of 1950

2. **`--as-of` gives a history to a subsection that didn't exist yet.** With `1 § 1,,1940-01-01,A` and
   `1 § 1(b),,1960-01-01,B`, `'1 1(b)' --as-of 1950-01-01` says that it was enacted in 1940, with exit code 0.
   The one sign is `[part of 1 § 1]`. Rule 14 asks for this, though the file shows that it's wrong.
3. **Two of README.md's limits on reused numbers show another provision's history, with exit code 0.**
   - If one act moves 1 § 1 into a vacated 2 § 2, and another moves it on to 3 § 3 that same day, `3 3` is
     traced to the old 2 § 2. It never mentions 1 § 1.
   - Without its `vacated` row, README.md's 26 § 30 shows the enactments of 1984 and 1992 as two branches.
4. **Stopping the script doesn't stop the lookup.** After `kill` of the script alone, as a caller's time limit
   may do, `main` and Python go on, and print the chain later. If the module hangs, they stay. A signal to
   the whole group, as Ctrl-C sends, ends them all.
5. **A quoted field can't be padded,** though NOTES.md says that any field may be. The row
   `1 § 1, , 1950-01-01, "Laws 1950, ch. 1"` refuses the table with `expected 4 fields, but found 5`. Without
   the comma in the act it loads, and the quotes are printed. A space after the closing quote is refused too.
6. **A small table can take a lot of memory.** If 3,000 parts all come from one chain of 3,000 steps, the
   lookup takes 5.8 GB, which is 20 times its output. With 1,000 of each it takes 650 MB. A real code is
   unlikely to have that many.
