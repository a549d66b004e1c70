# Section Derivation Lookup

This command tells law librarians and bill drafters where a section of a code came from. You give it a
derivation table and a citation. It follows the table back through renumberings, splits and mergers, and
prints the *chain* of steps to the original enactment, with the date and the act behind each.

## Running a lookup
Building it needs Stet, Python 3.11 or later and a C compiler. Run these from the top of the project.

    $ stet build && cp derivation tmp/
    $ tmp/derivation testdata/code.csv 'Title 12, section 301'
    12 § 301
    ├─ 1998-07-01  from 12 § 205 by Laws 1998, ch. 41
    │  1961-03-15  from 7 § 12 by Laws 1961, ch. 230
    │  1923-05-02  enacted by Laws 1923, ch. 88
    └─ 1998-07-01  from 9 § 14(b) by Laws 1998, ch. 41
       ├─ 1975-01-01  from 7 § 12 [traced above] by Laws 1974, ch. 9
       └─ 1947-06-30  from 4 § 2 by Laws 1947, ch. 112
          1909-02-17  enacted by Laws 1909, ch. 5

That section was merged from two *sources*, so its chain has two branches. A section that several branches
share is traced once. A chain that goes in a circle, or forward in time, is refused.

    $ tmp/derivation testdata/code.csv '20 1'
    derivation: the chain has a cycle: 20 § 1, from 20 § 2, from 20 § 3, from 20 § 1

You can write a citation as `42 § 1983(a)(1)`, which is the canonical form, or as `42 1983(a)(1)`,
`42 U.S.C. §1983(a)(1)` or `Title 42, sec. 1983(a)(1)`. Add `--as-of 1985-01-01` to leave out the rows after
that day, or `--currency` to see the table's newest act.

The table is a CSV file with a row for each step, in any order. A row with no source is an original
enactment, and one whose source is `vacated` says that a number was given up.

    section,source,date,act
    12 § 205,7 § 12,1961-03-15,"Laws 1961, ch. 230"
    7 § 12,,1923-05-02,"Laws 1923, ch. 88"

The Python module legacy/derivation_table.py holds the table, in a process of its own. If that crashes, the
command rebuilds the table from the file and goes on.

| Exit code | Meaning |
|-|-|
| 0 | Every chain was printed whole. |
| 1 | A chain has a cycle or a date out of order, or a section isn't in the table. |
| 2 | The citation, the as-of date or the table can't be read, or the file's name can't be used. |
| 3 | The table's module keeps crashing or answered wrongly, the file changed during the lookup, or output was lost. |

## What's proved
A *provision* is a section or a subsection, and its *parts* are the provisions inside it, at any depth, that
have rows of their own. A lookup *brings in* a part by giving it a chain of its own. Vacatings cut a
provision's history into *periods*. In all the rules on this page, each period counts as a separate
provision, so a chain may come to a number again if it was vacated in between.

These hold whatever the Python module answers.
- Every citation's printed form reads back as the same citation.
- In an accepted chain, no way back comes to a section twice. Two chains may still bring in each other.
- In an accepted chain, no step is dated later than the one before it.
- The tally of the parts that are already in hands over each of a provision's parts at most once, however
  many steps name that provision.
- Once the table has answered, the lookup never refuses it as unreadable or damaged.

The rest hold whichever calls crash, but they trust the module as src/assumptions.stet says. It has to give
the rows, periods and parts that one version of the file has up to the as-of date, and always the same newest
row for that version and date. Files with the same SHA-256 digest are taken to be the same.
- Every branch is followed. In each chain, each provision that it reaches gets one line for each of its
  steps, with the table's source, date and act, and there are no other steps.
- A source's steps begin on the next line, or else they're all above in that chain and it's marked
  `[traced above]`.
- No step is shown from the other side of a vacating. The citation asked for and its parts show their last
  periods, and a source and its parts show the periods that they were in on the day before the step.
- The citation asked for brings in each part that has a step in that period, and a source brings in each that
  had one by that day. Either is marked `[see its subsections]` exactly when it brings in a part.
- The first chain is the citation's own. Each other part that's brought in gets one chain, below whatever
  brings it in, and there are no other chains.
- No step of a part is later than a step whose source brings it in.
- A provision that's asked for or reached counts as not in the table exactly when it has no steps to follow,
  its own or an enclosing provision's, and somewhere it's named without bringing in a part.
- A lookup only gives exit code 0 if none counts as not in the table, and it has printed each chain's heading
  and lines, in order, then any currency line, and nothing else.
- The chains only end in a currency line if it's asked for. Its row is the one that the module gave as the
  newest, in the same version of the file. Once the chains are found, `--currency` changes neither them nor
  the exit code, unless output is lost.
- A rebuild never changes the chains. Any two lookups of a citation in one table, as of one date, get the
  same lines in the same order, unless one is refused. If the file is edited between two loads, the chains
  never mix the two versions.
- When a lookup is rejected for a cycle or for two steps out of order, the lookup really reaches them, and
  they're in the rows of the provisions that it names.

The proofs don't say that a lookup ends, or that it doesn't give up with exit code 2 or 3. They also rely on
these rules, which are checked on every call of the module.
- No step is dated later than the section that it derives, and that section's date is that of one of its steps.
- Each step is within the period that was asked about, or within its part's. Each source's period has the day
  before its step.
- Each source and each part is a canonical citation, and parts come oldest first.
- All of a lookup's replies have the same digest.

## What's only tested
- The proofs settle what belongs in each line and refusal. Tests check the text that shows it, including the
  indentation, the order of branches and chains, the as-of marks and the vacating that's named.
- Tests check that the module answers with its file's rows, parts and periods, that rows after the as-of date
  change nothing, and that the currency line names the right row and changes no refusal. They compare the
  built program with a plain model on 400 random tables.
- The command is tested to go on answering after a crash, by simulating crashes and by killing the module as
  it starts, loads, answers, restarts and shuts down.
- A save during a load is tested to give one whole version or exit code 3, unless it pauses for the whole load.
  The module is tried on 2,000 random saves, and the built program on a few, and on a file that's replaced
  while Python starts.
- Padding is tested to change nothing, on 10,000 random tables. Other tests check that a damaged row is refused
  at the right line, and that a folder, a pipe or an unusable name is refused.
- Tests cover the other spellings of a citation and its date notes. Stet and Python are tested to accept the
  same canonical citations, on about 20,000 texts.
- Tests check which exit code a refusal gets, that lost output is noticed, and that the script `derivation`
  passes on the program's code.

Run the proofs with `stet prove --thorough`, and the tests with `stet test --thorough --scripts`. Without
`--thorough`, the scripts get a development build, whose warning about a slow load fails those with large tables.

## Limits
Several of these give a misleading history with exit code 0.

**Subsections**
- A subsection with any step of its own doesn't follow its section, so it shows that history only if a step
  leads there.
- Any label with no rows follows its section. So does a mistyped one, such as `(C)` for `(c)`, a note such as
  `(West)`, and, with `--as-of`, a subsection that was added later.
- A section that's made from its own subsection, which has no rows, is refused as a cycle unless it's vacated
  that day.

**Dates and reused numbers**
- A mistyped date can hide a step, and nothing says so. That happens if it falls in another period or past the
  as-of date, or makes a part too late for a source to bring in. Looking up that source shows such a part.
- Reuse is never guessed. Without a vacating, all of a number's rows are one provision's history, so a chain
  that passes through it before its last step is refused as out of order.
- On the day that a number is vacated, no step can take from its new holder.
- The currency line only names the newest row. It doesn't show that older acts are all there, and one date
  that's mistyped as too late makes the table look newer than it is.

**The table's file**
- A file that's been cut short may still load, with rows missing or its last act shortened. So may one that
  sits half-written and untouched for a whole load.
- Loading a million rows takes about 6 seconds and 400 MB, and a second or two more if they're all subsections,
  or all have a tab or a space after a quote. A lookup that brings in 900,000 parts takes about 40 seconds, and
  2.1 GB besides the module's.

**Running it**
- If the module hangs, the command waits for it with no time limit.
- Killing the script alone leaves the lookup running. A signal to its group, as Ctrl-C sends, ends it.
- `--help` exits with 101 if its output is lost.
- `main` runs without the script, but a crash of the module in its first 40 ms or so then ends it with 2 or 101
  and no chain. It also refuses `/` or a folder above your home folder in Stet's own words.

## The finer rules

### Date notes
A citation may end in date notes, as in `42 U.S.C. § 1983 (2018)`, `(West 2020)` or `(2018 & Supp. III 2021)`.
It gets the same answer as without them, so the year doesn't choose an edition of the code. A date note is a
parenthesis that follows a space or a no-break space, and whose last word is exactly four digits. So
`9 § 1 (2018)` is section 1, but `9 § 1(2018)` is its subsection (2018). A label or other text after a note
is refused.

### Subsections
A subsection with no rows of its own follows the nearest provision that encloses it, and is marked
`[part of …]`, in a chain or a refusal. If a chain reaches several such subsections of one provision, that
provision's steps are printed under each.

    $ tmp/derivation testdata/code.csv '50 7'
    50 § 7 [see its subsections]
    1999-10-01  enacted by Laws 1999, ch. 301

    50 § 7(c)
    2004-01-01  from 4 § 2(a)(1) [part of 4 § 2] by Laws 2003, ch. 12
    1909-02-17  enacted by Laws 1909, ch. 5

The citation that you ask for brings in all its parts. A step's source brings in those that have a step dated
strictly before that step. If one of them also has a later step, the lookup is refused as out of order.

Chains come in the order that they're brought in, reading from the top, and those of one line come in the
order of their first rows. `[traced above]` refers only to the same chain.

### Reused numbers
A vacating gives up a provision and everything inside it. Its row is checked like any other, but isn't a step,
and its own day is in the period after.

    26 § 30,,1984-07-18,Act of 1984
    26 § 41,26 § 30,1986-10-22,Act of 1986
    26 § 30,vacated,1986-10-22,Act of 1986
    26 § 30,,1992-10-24,Act of 1992

With those rows, 26 § 41 and 26 § 30 each get their own history.

    26 § 41
    1986-10-22  from 26 § 30 [until 1986-10-22] by Act of 1986
    1984-07-18  enacted by Act of 1984

    26 § 30 [earlier use ended 1986-10-22]
    1992-10-24  enacted by Act of 1992

A subsection with no steps in its period takes those that the nearest enclosing provision has in that period.
It never follows one whose own period began earlier, so a repealed subsection doesn't inherit its section's
history. If a period is missing, and a vacating began it, the message gives that date and act.

### `--currency` and `--as-of`
`--currency` ends the answer with the act and the date of the table's newest row. That row may be a step or a
vacating, and the lookup needn't reach it. If several share its date, it's the first of them in the file.

    $ tmp/derivation testdata/current.csv '26 41' --currency
    26 § 41
    1986-10-22  from 26 § 30 by Act of 1986
    1984-07-18  enacted by Act of 1984

    Table current through Act of 1997 (1997-08-05)

The line follows the last chain, even if one stops short. If the citation asked for isn't in the table, it
follows that message on standard error. No other refusal gets it, and nor does a table with no rows.

`--as-of` answers as if the table had only the rows dated on or before that day, vacatings included. That goes
for the currency line too, so leave it out to see how far the whole file goes. A malformed row still refuses the
table, whatever its date. The mark `[as of 1985-01-01]` is in the first heading, and ends the currency line and
the message that the citation asked for isn't in the table. No other message has it.

### The table's file
The file is in UTF-8, and its citations are in canonical form, with no date notes. It has to be an ordinary file
outside /dev, and not a folder or a pipe, since it's read again after a crash. Its path has to be UTF-8, with
no line break.

Any field may be padded with spaces or tabs, whether it's quoted or not, also in the header. Other text after
a closing quote refuses the table. A field that doesn't begin with a quote keeps any that it has, as in
`The "X" Act`. The last row needn't end in a line break.

**To update a table, write a new file and rename it into place.** If the table itself is written to while
it's being loaded, the lookup prints no chain, says that the file changed and exits with 3.

### Installing it
The command is the script `derivation`, which needs `main` and `main.foreign` in its folder. You can link to
it from elsewhere.
