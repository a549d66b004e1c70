# Section Derivation Lookup

Tells you where a section of a code came from. It follows a derivation table back through
renumberings, splits and mergers to the original enactment, with the date and the act behind each step.

Building it needs Python 3.11 or later and a C compiler. The command is the script `derivation`,
which needs `main` and `main.foreign` in its folder.

    $ stet build && cp derivation tmp/
    $ tmp/derivation testdata/code.csv 'Title 12, section 301'
    12 § 301
    ├─ 1998-07-01  from 12 § 205 by Laws 1998, ch. 41
    │  1961-03-15  from 7 § 12 by Laws 1961, ch. 230
    │  1923-05-02  enacted by Laws 1923, ch. 88
    └─ 1998-07-01  from 9 § 14(b) by Laws 1998, ch. 41
       ├─ 1975-01-01  from 7 § 12 [traced above] by Laws 1974, ch. 9
       └─ 1947-06-30  from 4 § 2 by Laws 1947, ch. 112
          1909-02-17  enacted by Laws 1909, ch. 5

    $ tmp/derivation testdata/code.csv '20 1'
    derivation: the chain has a cycle: 20 § 1, from 20 § 2, from 20 § 3, from 20 § 1

Write a citation as `42 § 1983(a)(1)`, which is the canonical form, or as `42 1983(a)(1)`,
`42 U.S.C. §1983(a)(1)` or `Title 42, sec. 1983(a)(1)`. A section that several branches share is traced
once, and then marked `[traced above]`. A subsection with no rows of its own follows the nearest
provision that encloses it, and is marked `[part of …]`.

A citation may end in date notes, as in `42 U.S.C. § 1983 (2018)`, `(West 2020)` or
`(2018 & Supp. III 2021)`, and gets the same answer as without them. A date note is a parenthesis that
follows a space, and whose last word is exactly four digits. A label or other text after one is refused.
- A space, which may be a no-break space, is what tells a year from a label. `9 § 1 (2018)` is
  section 1, but `9 § 1(2018)` is its subsection (2018).
- The year doesn't choose an edition of the code. Every year gets the same chain, from the one table.

| Exit code | Meaning |
|-|-|
| 0 | The whole chain was printed. |
| 1 | The chain has a cycle or a date out of order, or a section isn't in the table. |
| 2 | The citation or the table can't be read. |
| 3 | The table's module keeps crashing or answered wrongly, or it was rebuilt from a changed file. |

## The table
It's a CSV file in UTF-8, with a row for each step, in any order. Citations are in canonical form,
with no date notes, and a row with no source is an original enactment.

    section,source,date,act
    12 § 205,7 § 12,1961-03-15,"Laws 1961, ch. 230"
    7 § 12,,1923-05-02,"Laws 1923, ch. 88"

The Python module legacy/derivation_table.py holds it, in a process of its own. If that crashes, the
command rebuilds the table from the file and goes on. Loading a million rows takes about 6 seconds
and 400 MB.

Stet starts that process before the program's own code, so the script's one job is to start over if
it crashes then. `main` also runs by itself, but a crash in its first 40 ms or so ends it with 2 or
101 and no chain.

## What's proved
- Every citation's printed form reads back as the same citation.
- In an accepted chain, no way back comes to a section twice, and no step is dated later than the one
  before it.
- When a chain is rejected, the cycle or the dates that are named are really in the module's answers.

The last two are about the steps that were gathered from the module, whatever it answered.

## What's checked at run time
- No step that the module returns is dated later than the section it derives. The proof about dates
  relies on this.
- All of a lookup's answers come from a file with the same SHA-256 digest, or no chain is printed.

## What's only tested
- Reading other spellings of a citation, and loading the table in Python.
- Telling a date note from a label, and that adding notes never changes how a citation is read.
- Gathering every branch, drawing the tree, and the wording of messages.
- That a rebuild leaves the chain as it was, both with simulated crashes and by killing the module's
  process while it loads and while it answers.
