# Section Derivation Lookup

Tells you where a section of a code came from. It follows a derivation table back through
renumberings, splits and mergers to the original enactment, with the date and the act behind each step.

Building it needs Python 3.11 or later and a C compiler. The command is the script `derivation`,
which needs `main` and `main.foreign` in its folder. You can link to it from elsewhere.

    $ stet build && cp derivation tmp/
    $ tmp/derivation testdata/code.csv 'Title 12, section 301'
    12 § 301
    ├─ 1998-07-01  from 12 § 205 by Laws 1998, ch. 41
    │  1961-03-15  from 7 § 12 by Laws 1961, ch. 230
    │  1923-05-02  enacted by Laws 1923, ch. 88
    └─ 1998-07-01  from 9 § 14(b) by Laws 1998, ch. 41
       ├─ 1975-01-01  from 7 § 12 [traced above] by Laws 1974, ch. 9
       └─ 1947-06-30  from 4 § 2 by Laws 1947, ch. 112
          1909-02-17  enacted by Laws 1909, ch. 5

    $ tmp/derivation testdata/code.csv '20 1'
    derivation: the chain has a cycle: 20 § 1, from 20 § 2, from 20 § 3, from 20 § 1

Write a citation as `42 § 1983(a)(1)`, which is the canonical form, or as `42 1983(a)(1)`,
`42 U.S.C. §1983(a)(1)` or `Title 42, sec. 1983(a)(1)`. A section that several branches share is traced
once, and then marked `[traced above]`. A subsection with no rows of its own follows the nearest
provision that encloses it, and is marked `[part of …]`, in a chain or a refusal. If a chain reaches
several such subsections of one provision, that provision's own steps are printed under each.

A citation may end in date notes, as in `42 U.S.C. § 1983 (2018)`, `(West 2020)` or
`(2018 & Supp. III 2021)`, and gets the same answer as without them. A date note is a parenthesis that
follows a space, and whose last word is exactly four digits. A label or other text after one is refused.
- A space, which may be a no-break space, is what tells a year from a label. `9 § 1 (2018)` is
  section 1, but `9 § 1(2018)` is its subsection (2018).
- The year doesn't choose an edition of the code. Every year gets the same chain, from the one table.
  For an earlier date, use `--as-of`.

| Exit code | Meaning |
|-|-|
| 0 | Every chain was printed whole. |
| 1 | A chain has a cycle or a date out of order, or a section isn't in the table. |
| 2 | The citation, the as-of date or the table can't be read, or the file's name can't be used. |
| 3 | The table's module keeps crashing or answered wrongly, the file changed during the lookup, or output was lost. |

## Subsections
A provision's *parts* are the provisions inside it, at any depth, that have rows of their own. Each
part that's brought in gets one chain of its own, and whatever brings it in is marked.

    $ tmp/derivation testdata/code.csv '50 7'
    50 § 7 [see its subsections]
    1999-10-01  enacted by Laws 1999, ch. 301

    50 § 7(c)
    2004-01-01  from 4 § 2(a)(1) [part of 4 § 2] by Laws 2003, ch. 12
    1909-02-17  enacted by Laws 1909, ch. 5

- The citation that you ask for brings in all its parts.
- A step's source brings in those of its parts that have a step dated strictly before that step. If
  one of them also has a later step, the lookup is refused as out of order.
- So a subsection whose date is mistyped as too late isn't brought in by a source, and nothing says
  so. Looking up that source shows it.
- Chains come in the order that they're brought in, reading from the top, and those of one line in the
  order of their first rows. `[traced above]` refers only to the same chain.

## Reused numbers
A row whose source is exactly `vacated` says that a provision, and everything inside it, was given up on
that day. It's checked like any row, but isn't a step. Vacatings cut a provision's history into
*periods*, and a vacating's own day is in the period after. In all the rules here, each period counts as
a separate provision.

    26 § 30,,1984-07-18,Act of 1984
    26 § 41,26 § 30,1986-10-22,Act of 1986
    26 § 30,vacated,1986-10-22,Act of 1986
    26 § 30,,1992-10-24,Act of 1992

With those rows, 26 § 41 and 26 § 30 each get their own history:

    26 § 41
    1986-10-22  from 26 § 30 [until 1986-10-22] by Act of 1986
    1984-07-18  enacted by Act of 1984

    26 § 30 [earlier use ended 1986-10-22]
    1992-10-24  enacted by Act of 1992

- The citation that you ask for means its last period, and a step's source means the period that it was
  in on the day before. So do the parts that each brings in, whose other periods are left out.
- A subsection with no steps in its period takes those that the nearest enclosing provision has in that
  period. It never follows one whose own period began earlier, so a repealed subsection doesn't inherit
  its section's history.
- If a period is missing, and a vacating began it, the message gives that date and act.
- `--as-of 1985-01-01` answers as if the table had only the rows dated on or before that day, vacatings
  included. The mark `[as of 1985-01-01]` is in the first heading, and ends the currency line and the message
  that the citation asked for isn't in the table. No other message has it. A malformed row still refuses
  the table, whatever its date.

There are three limits.
- Reuse is never guessed. Without a vacating, all of a number's rows are one provision's history.
- A date that's mistyped into another period, or past the as-of date, hides its step, and nothing says so.
- On the day that a number is vacated, no step can take from its new holder.

## How current the table is
`--currency` ends the answer with the act and the date of the table's newest row.

    $ tmp/derivation testdata/current.csv '26 41' --currency
    26 § 41
    1986-10-22  from 26 § 30 by Act of 1986
    1984-07-18  enacted by Act of 1984

    Table current through Act of 1997 (1997-08-05)

- That row may be a step or a vacating, and the lookup needn't reach it. If several share its date, it's
  the first of them in the file.
- The line follows the last chain, even if one stops short. If the citation asked for isn't in the table,
  it follows that message on standard error. No other refusal gets it, and nor does a table with no rows.
- With `--as-of`, it names the newest row on or before that day, and ends in `[as of …]`. There's no line
  if there's no such row. To see how far the whole file goes, leave out `--as-of`.

The line only names the newest row. So it doesn't show that older acts are all there, and one date that's
mistyped as too late makes the table look newer than it is.

## The table
It's a CSV file in UTF-8, with a row for each step, in any order. Citations are in canonical form,
with no date notes, and a row with no source is an original enactment. It has to be an ordinary file,
outside /dev, and not a folder or a pipe, since it's read again after a crash. Its path has to be
UTF-8, with no line break.

    section,source,date,act
    12 § 205,7 § 12,1961-03-15,"Laws 1961, ch. 230"
    7 § 12,,1923-05-02,"Laws 1923, ch. 88"

Any field may be padded with spaces or tabs, whether it's quoted or not, also in the header. Other text after
a closing quote refuses the table. A field that doesn't begin with a quote keeps any that it has, as in
`The "X" Act`.

The last row needn't end in a line break. So beware that a file that's been cut short may still load,
with rows missing or its last act shortened.

**To update a table, write a new file and rename it into place.** If the table itself is written to while
it's being loaded, the lookup prints no chain, says that the file changed and exits with 3. But a file that
sits half-written and untouched for that whole time can't be told from one that's cut short.

The Python module legacy/derivation_table.py holds it, in a process of its own. If that crashes, the
command rebuilds the table from the file and goes on. Loading a million rows takes about 6 seconds
and 400 MB, and a second or two more if they're all subsections, or all have a tab or a space after a quote.
Vacatings, `--as-of` and `--currency` make little difference. A lookup that brings in 900,000 parts takes
about 40 seconds, and 2.1 GB besides the module's.

Stet starts that process before the program's own code, so the script's main job is to start over if
it crashes then. `main` also runs by itself, but a crash in its first 40 ms or so ends it with 2 or
101 and no chain, and it refuses `/` or a folder above your home folder in Stet's own words.

## What's proved
As above, each period counts as a separate provision. So a chain may come to a number again, if it was
vacated in between.

These hold whatever the Python module answers:
- Every citation's printed form reads back as the same citation.
- In an accepted chain, no way back comes to a section twice. Two chains may still bring in each other.
- In an accepted chain, no step is dated later than the one before it.
- The tally, which keeps track of the parts that are already in, hands over each of a provision's listed
  parts at most once, however many steps name that provision.
- Once the table has answered, the lookup never refuses it as unreadable or damaged.

The rest hold whichever calls crash, but they trust the module to read its file rightly. That is, it gives
the rows, periods and parts that one version of the file has up to the as-of date, and always the same newest
row for the same file and date. They also take files with the same SHA-256 digest to be the same.
- Every branch is followed. In each chain, each provision that it reaches gets one line for each of its
  steps, with the table's source, date and act. There are no other steps.
- A source's steps begin on the next line, or else they're all above in that chain and it's marked
  `[traced above]`.
- No step is shown from the other side of a vacating. A source and its parts only show the periods that they
  were in on the day before the step. The citation asked for and its parts only show their last periods.
- The citation asked for brings in each part that has a step in its last period. A source brings in each part
  that had a step by the day before, in the period that it was in then. Either is marked
  `[see its subsections]` exactly when it brings in a part.
- The first chain is the citation's own. Each other part that's brought in gets one chain, below whatever
  brings it in, and there are no other chains.
- Every step of each period that's reached or brought in gets a line, and so does every step in the last
  period of every provision inside the citation.
- No step of a part is later than a step whose source brings it in.
- A provision that's asked for or reached counts as not in the table exactly when it has no steps to follow,
  its own or an enclosing provision's, and somewhere it's named without bringing in a part.
- A lookup only gives exit code 0 if none counts as not in the table, and it has printed each chain's heading
  and lines, in order, then any currency line, and nothing else.
- The chains only end in a currency line if it's asked for. Its row is the one that the module gave as the
  newest, in the same version of the file as the chains.
- Once a lookup has found its chains, `--currency` changes neither them nor the exit code, unless output
  is lost.
- A rebuild never changes the chains. Any two lookups of a citation in one table, as of one date, get the
  same chains and lines in the same order, unless one is refused. If the file is edited between two loads,
  the chains never mix the two versions. Noticing an edit during a load is only tested.
- When a lookup is rejected for a cycle or for two steps out of order, the lookup really reaches them, and
  they're in the rows of the provisions that it names.

The proofs leave out three things.
- **The text that you read.** They settle which source, date, act and marks belong in each line, and which
  sections and dates belong in a refusal. That the text then shows them, and indents each step under the
  right branch, is only tested.
- **That you get an answer.** They don't say that a lookup ends, or that it doesn't give up with exit code
  2 or 3. If the module hangs, so does the command.
- **Some exit codes.** Which code a refusal gets, that lost output is noticed, and that the script
  `derivation` passes on the program's code, are only tested.

## What's checked at run time
- No step that the module returns is dated later than the section it derives, and that section's date
  is that of one of its steps. The proofs about dates rely on this.
- Each step that it returns is within the period that was asked about, or within its part's. Each source's
  period has the day before its step.
- Each source and each part that the module returns is a canonical citation, and parts come oldest first.
- All of a lookup's answers have the same digest, or no chain is printed.

## What's only tested
- That the module answers with its file's rows and parts, finds their periods from its vacatings, and
  refuses a damaged file at the right line. The built program is compared with a plain model on 400
  random tables, half of them with vacatings, with two lookups in each, with and without `--currency`.
- That padding a field never changes the rows that are read, or a refusal, on 10,000 random tables.
- That rows after the as-of date never change the answer, also after a crash. The module leaves them out
  as it loads, and the model's as-of lookups are run again on a file without them.
- That a save during a load or a rebuild gives one whole version or exit code 3, unless it pauses
  for the whole load. The module is tried on 2,000 random saves, and the built program on a few.
- Which vacating is named for a missing period, and which lines and messages get the as-of mark.
- That the currency line has the act and the date of the first of the newest rows, which refusals get it,
  and that `--currency` changes no other message, and no refusal's exit code.
- That a folder, a pipe or an unusable name is refused, and that a file that's replaced while Python starts
  gives exit code 3.
- That Stet and Python accept the same canonical citations, on about 20,000 texts.
- Reading other spellings of a citation, telling a date note from a label, and that adding notes never
  changes how a citation is read.
- The text of each line and message, the tree's indentation, and the order of branches and of chains.
- That the command goes on answering after a crash, both with simulated crashes and by killing the
  module's process as it starts, loads, answers, restarts and shuts down.

Run the tests with `stet test --thorough --scripts`. Without `--thorough`, the scripts get a
development build, whose warning about a slow load fails the scripts with large tables.
