// These tests run the command with the real Python module.
import system { FakeDisk, FakeEnv, FakeLog, FakeStdout }

with Env = FakeEnv.new(), Log = FakeLog.new(), Stdout, Console = FakeStdout.new()
with Fs, Disk, FileInfo, FileControl = FakeDisk.new()

data Outcome { exit_code: u8 = 0, output: Text = "", errors: List<Text> = [] }

fn run(file: Str, citation: Str, as_of: Str? = none, currency: Bool = false) -> Outcome {
  var arguments: List<Text> = ["testdata/{file}", citation]
  if as_of is some(date) { arguments.append(["--as-of", date]) }
  if currency { arguments.push("--currency") }
  run_with(arguments)
}

fn run_with(take arguments: List<Text>) -> Outcome {
  Env.arguments = arguments
  exit_code = run_command()
  Outcome { exit_code, output: Stdout.out.utf8_lossy(), errors: Log.lines }
}

fn refused(exit_code: u8, message: Str) -> Outcome {
  Outcome { exit_code, errors: ["derivation: {message}"] }
}

const merged_chain = """
  12 § 301
  ├─ 1998-07-01  from 12 § 205 by Laws 1998, ch. 41
  │  1961-03-15  from 7 § 12 by Laws 1961, ch. 230
  │  1923-05-02  enacted by Laws 1923, ch. 88
  └─ 1998-07-01  from 9 § 14(b) by Laws 1998, ch. 41
     ├─ 1975-01-01  from 7 § 12 [traced above] by Laws 1974, ch. 9
     └─ 1947-06-30  from 4 § 2 by Laws 1947, ch. 112
        1909-02-17  enacted by Laws 1909, ch. 5

  """

expect run("code.csv", "Title 12, section 301") == Outcome { output: merged_chain }

test "a subsection with no rows follows the nearest provision that has some" {
  expect run("code.csv", "50 7(c)(2)").output == """
    50 § 7(c)(2) [part of 50 § 7(c)]
    2004-01-01  from 4 § 2(a)(1) [part of 4 § 2] by Laws 2003, ch. 12
    1909-02-17  enacted by Laws 1909, ch. 5

    """
}

test "a section can't come from a part of itself that has no rows" {
  part = "60 § 1(a) [part of 60 § 1]"
  expect run("code.csv", "60 1") == refused(1, "the chain has a cycle: {part}, from {part}")
}

test "a date out of order is traced to the provision whose row has it" {
  expect run("code.csv", "70 1(a)") == refused(
    1,
    "the dates are out of order: 70 § 1(a) [part of 70 § 1] came from 50 § 7(c)(2) on 2001-01-01, "
      + "but 50 § 7(c)(2) [part of 50 § 7(c)] has a later step, on 2004-01-01",
  )
}

test "a cycle is named, wherever the lookup enters it" {
  (start, cycle) = each(
    ("20 1", "20 § 1, from 20 § 2, from 20 § 3, from 20 § 1"),
    ("20 3", "20 § 3, from 20 § 1, from 20 § 2, from 20 § 3"),
  )
  expect run("code.csv", start) == refused(1, "the chain has a cycle: {cycle}")
}

expect run("code.csv", "30 1") == refused(
  1,
  "the dates are out of order: 30 § 1 came from 12 § 205 on 1950-09-01, "
    + "but 12 § 205 has a later step, on 1961-03-15",
)

test "a chain with a gap is printed, and reported as incomplete" {
  expect run("code.csv", "40 1") == Outcome {
    ..refused(1, "the chain stops short of an enactment, as the table lacks 39 § 8"),
    output: "40 § 1\n1988-04-04  from 39 § 8 [not in the table] by Laws 1988, ch. 2\n",
  }
}

expect run("code.csv", "99 1") == refused(1, "99 § 1 isn't in the table")
expect run("code.csv", "twelve") == refused(2, "\"twelve\" isn't a citation such as 42 § 1983(a)")

expect run("damaged/date.csv", "1 1")
  == refused(2, "testdata/damaged/date.csv: line 3: there's no such date as 1900-02-29")

const enacted_1871 = "1871-04-20  enacted by Act of 1871\n"
const transferred = "1952-06-27  from 8 § 43 by Transfer of 1952\n{enacted_1871}"

test "a citation that ends in date notes gets the chain of the provision that it names" {
  (citation, output) = each(
    ("42 U.S.C. § 1983 (2018)", "42 § 1983\n{transferred}"),
    ("42 U.S.C. § 1983(b) (West 2020).", "42 § 1983(b) [part of 42 § 1983]\n{transferred}"),
    (
      "Title 42, sec. 2000e-2 (a) (12) (2018 & Supp. III 2021)",
      "42 § 2000e-2(a)(12)\n1964-07-02  from 8 § 43 by Act of 1964\n{enacted_1871}",
    ),
    ("8 U.S.C. § 43 (1946) (transferred 1952)", "8 § 43\n{enacted_1871}"),
  )
  expect run("years.csv", citation) == Outcome { output }
}

test "a space tells a year from a label" {
  labeled = "9 § 1(2018)\n1990-01-01  enacted by Act of 1990\n"
  (citation, output) = each(
    ("9 § 1(2018)", labeled),
    (
      "9 § 1 (2018)",
      "9 § 1 [see its subsections]\n1947-07-30  enacted by Act of 1947\n\n{labeled}",
    ),
  )
  expect run("years.csv", citation) == Outcome { output }
}

expect run("years.csv", "42 U.S.C. § 1999 (2018)") == refused(1, "42 § 1999 isn't in the table")

expect run("years.csv", "42 § 1983 (2018)(a)")
  == refused(2, "\"42 § 1983 (2018)(a)\" isn't a citation such as 42 § 1983(a)")

expect run("faulty_parts.csv", "12 § 205") == refused(
  1,
  "the dates are out of order: 12 § 205 came from 7 § 12 on 1961-03-15, "
    + "but 7 § 12(c) has a later step, on 1980-01-01",
)

test "a cycle behind a part is named, even if another chain has a date out of order" {
  expect run("faulty_parts.csv", each("5 § 10", "6 § 1"))
    == refused(1, "the chain has a cycle: 20 § 1, from 20 § 2, from 20 § 1")
}

test "parts come in the order that they're brought in, and then in the file's" {
  output = """
    49 § 101 [see its subsections]

    49 § 101(b)
    1978-10-17  from 7 § 12 [see its subsections] by Revision of 1978

    49 § 101(a)(2)
    1995-12-29  enacted by Act of 1995

    49 § 101(a)(1)
    1978-10-17  from 3 § 4 by Revision of 1978
    1887-02-04  enacted by Act of 1887

    49 § 101(c)
    1978-10-17  from 3 § 4 by Revision of 1978
    1887-02-04  enacted by Act of 1887

    7 § 12(a)
    1940-09-18  from 3 § 4 by Act of 1940
    1887-02-04  enacted by Act of 1887

    """

  expect run("revised.csv", "49 U.S.C. § 101 (2018)") == Outcome { output }
}

test "a subsection may come from its own section" {
  output = """
    8 § 1 [see its subsections]
    1950-01-01  enacted by Act of 1950

    8 § 1(a)
    1980-06-01  from 8 § 1 by Act of 1980
    1950-01-01  enacted by Act of 1950

    8 § 1(b)
    1980-06-01  enacted by Act of 1980

    8 § 1(c)(2)
    1990-01-01  enacted by Act of 1990

    """

  expect run("subdivided.csv", "8 § 1") == Outcome { output }
}

test "a subsection with no rows brings in its own parts, and not its section's" {
  output = """
    8 § 1(c) [part of 8 § 1] [see its subsections]
    1950-01-01  enacted by Act of 1950

    8 § 1(c)(2)
    1990-01-01  enacted by Act of 1990

    """

  expect run("subdivided.csv", "8 § 1(c)") == Outcome { output }
}

test "a source only brings in the parts that are older than the step" {
  output = """
    12 § 301
    ├─ 1999-07-01  from 9 § 14 by Act of 1999
    │  1961-03-15  from 7 § 12 by Act of 1961
    │  1923-05-02  enacted by Act of 1923
    └─ 1998-07-01  from 7 § 12 [traced above] [see its subsections] by Act of 1998

    7 § 12(c)
    1975-01-01  from 4 § 2 [not in the table] by Act of 1975

    """

  expect run("late_part.csv", "12 § 301") == Outcome {
    ..refused(1, "the chain stops short of an enactment, as the table lacks 4 § 2"),
    output,
  }
}

test "the citation asked for can still be missing as a source" {
  output = """
    9 § 1 [see its subsections]

    9 § 1(a)
    1980-06-01  from 9 § 1 [not in the table] by Act of 1980

    """

  expect run("subdivided.csv", "9 § 1") == Outcome {
    ..refused(1, "the chain stops short of an enactment, as the table lacks 9 § 1"),
    output,
  }
}

test "the citation asked for doesn't get a second chain" {
  output = """
    10 § 1(a)
    ├─ 1980-06-01  from 10 § 1 [see its subsections] by Act of 1980
    └─ 1970-01-01  enacted by Act of 1970

    10 § 1(b)
    1960-01-01  enacted by Act of 1960

    """

  expect run("subdivided.csv", "10 § 1(a)") == Outcome { output }
}

test "a lookup as of a date has that day's rows, and no later ones" {
  output = """
    9 § 14(b) [as of 1947-06-30]
    1947-06-30  from 4 § 2 by Laws 1947, ch. 112
    1909-02-17  enacted by Laws 1909, ch. 5

    """

  expect run("code.csv", "9 § 14(b) (2018)", as_of: "1947-06-30") == Outcome { output }
}

expect run("code.csv", "9 § 14(b)", as_of: "1947-06-29")
  == refused(1, "9 § 14(b) isn't in the table [as of 1947-06-29]")

test "the as-of date is the first mark, and only the first heading has it" {
  output = """
    8 § 1(c) [as of 9999-12-31] [part of 8 § 1] [see its subsections]
    1950-01-01  enacted by Act of 1950

    8 § 1(c)(2)
    1990-01-01  enacted by Act of 1990

    """

  expect run("subdivided.csv", "8 § 1(c)", as_of: "9999-12-31") == Outcome { output }
}

test "a malformed row refuses the table, even if it's after the as-of date" {
  expect run("damaged/act.csv", "1 1", as_of: "0001-01-01")
    == refused(2, "testdata/damaged/act.csv: line 3: the act is missing")
}

test "an as-of date that the table couldn't hold is refused" {
  date = each(
    "",
    "1985",
    "1985-1-1",
    "19850101",
    "1985-W01-1",
    "1985-02-29",
    "+985-01-01",
    "1985-+1-01",
    "1985-01-01 ",
    "1985-01-01T00:00",
  )
  expect run("code.csv", "4 § 2", as_of: date)
    == refused(2, "--as-of must be a date, such as 2026-01-02 (see --help)")
}

expect run("code.csv", "4 § 2", as_of: "0000-01-01")
  == refused(2, "--as-of: must be in the year 0001 or later (see --help)")

test "two sections can swap numbers without a cycle" {
  output = """
    1 § 3
    ├─ 1970-01-01  from 1 § 1 by Merger Act
    │  1950-01-01  from 1 § 2 [until 1950-01-01] by Swap Act
    │  1910-01-01  enacted by Second Act
    ├─ 1970-01-01  from 1 § 2 by Merger Act
    │  1950-01-01  from 1 § 1 [until 1950-01-01] by Swap Act
    │  1900-01-01  enacted by First Act
    └─ 1940-01-01  from 1 § 1 [until 1950-01-01] [traced above] by Act of 1940

    """

  expect run("swapped.csv", "1 § 3") == Outcome { output }
}

test "a later vacating doesn't count as of an earlier date" {
  output = """
    26 § 30(f) [as of 1984-07-18] [part of 26 § 30]
    1984-07-18  from 26 § 44F [until 1984-07-18] by Pub. L. 98-369
    1981-08-13  enacted by Pub. L. 97-34

    """

  expect run("reused.csv", "26 § 30(f)", as_of: "1984-07-18") == Outcome { output }
}

expect run("late_in_period.csv", "3 § 1") == refused(
  1,
  "the dates are out of order: 3 § 1 came from 3 § 2 [until 1960-01-01] on 1950-01-01, "
    + "but 3 § 2 [until 1960-01-01] has a later step, on 1955-01-01",
)

expect run("followers.csv", "3 § 3") == refused(
  1,
  "the chain has a cycle: 3 § 1 [until 1950-01-01], from 3 § 2, from 3 § 1 [until 1950-01-01]",
)

test "a subsection passes over an enclosing provision that has no steps in its period" {
  output = """
    1 § 2
    1940-01-01  from 1 § 1(a)(1) [until 1950-01-01] [part of 1 § 1] by Act of 1940
    1900-01-01  enacted by Act of 1900

    """

  expect run("followers.csv", "1 § 2") == Outcome { output }
}

test "a subsection follows a section that was vacated on the same day" {
  output = """
    2 § 1(a) [as of 1950-01-01] [earlier use ended 1950-01-01] [part of 2 § 1]
    1950-01-01  enacted by Act of 1950

    """

  expect run("followers.csv", "2 § 1(a)", as_of: "1950-01-01") == Outcome { output }
}

test "a vacating's own day is in the period after, which is missing until it has a step" {
  citation = each("26 § 30", "26 § 30(f)", "26 § 30(f)(1)")
  note = "(earlier use ended 1986-10-22 by Pub. L. 99-514)"
  expect run("reused.csv", citation, as_of: "1986-10-22")
    == refused(1, "{citation} isn't in the table {note} [as of 1986-10-22]")
}

test "a repealed subsection doesn't inherit its section's history" {
  output = """
    5 § 9
    ├─ 1960-01-01  from 5 § 7(a)(2) [until 1960-01-01] [part of 5 § 7] by Act of 1960
    │  1940-01-01  enacted by Act of 1940
    └─ 1958-01-01  from 5 § 7(b) [not in the table] by Act of 1958

    """

  lacked = "5 § 7(b) (earlier use ended 1955-01-01 by Repeal of 1955)"
  expect run("repealed.csv", "5 § 9") == Outcome {
    ..refused(1, "the chain stops short of an enactment, as the table lacks {lacked}"),
    output,
  }
}

expect run("repealed.csv", "5 § 7(a)(2)")
  == refused(1, "5 § 7(a)(2) isn't in the table (earlier use ended 1960-01-01 by Act of 1960)")

test "a missing period is named with its end, and only with a vacating that began it" {
  output = """
    1 § 3 [earlier use ended 0001-01-01]
    0001-01-01  from 1 § 3 [until 0001-01-01] [not in the table] by First Act

    """

  lacked = "1 § 3 [until 0001-01-01]"
  expect run("vacatings.csv", "1 § 3") == Outcome {
    ..refused(1, "the chain stops short of an enactment, as the table lacks {lacked}"),
    output,
  }
}

expect run("followers.csv", "4 § 1")
  == refused(1, "4 § 1 isn't in the table (earlier use ended 1950-01-01 by An\\x1b[2J Act)")

test "a renumbered section has the history and the parts of its old number's earlier use" {
  output = """
    26 § 41
    1986-10-22  from 26 § 30 [until 1986-10-22] [see its subsections] by Pub. L. 99-514
    1984-07-18  from 26 § 44F [until 1984-07-18] by Pub. L. 98-369
    1981-08-13  enacted by Pub. L. 97-34

    26 § 30(f) [until 1986-10-22]
    1985-06-01  enacted by Act of 1985

    """

  expect run("reused.csv", "26 § 41") == Outcome { output }
}

test "a reused number has only its last period's history and parts, whatever its date note" {
  output = """
    26 § 30 [earlier use ended 1986-10-22] [see its subsections]
    1992-10-24  enacted by Pub. L. 102-486

    26 § 30(b)
    1996-08-20  enacted by Pub. L. 104-188

    """

  expect run("reused.csv", "26 U.S.C. § 30 (1982)") == Outcome { output }
}

test "a source leaves out a repealed part, and may bring in another period of the citation" {
  output = """
    8 § 1(a) [as of 2000-01-01] [earlier use ended 1980-06-01]
    1980-06-01  from 8 § 1 [until 1980-06-01] [see its subsections] by Revision of 1980
    1930-01-01  enacted by Act of 1930

    8 § 1(b) [until 1980-06-01]
    1936-01-01  enacted by Act of 1936

    8 § 1(a) [until 1980-06-01]
    1932-01-01  enacted by Act of 1932

    """

  expect run("recast.csv", "8 § 1(a)", as_of: "2000-01-01") == Outcome { output }
}

const chain_of_41 = """
  26 § 41
  1986-10-22  from 26 § 30 by Act of 1986
  1984-07-18  enacted by Act of 1984

  """

const through_1997 = "Table current through Act of 1997 (1997-08-05)"

expect run("current.csv", "26 § 41") == Outcome { output: chain_of_41 }

expect run("current.csv", "26 § 41", currency: true)
  == Outcome { output: "{chain_of_41}\n{through_1997}\n" }

expect run_with(["--currency", "testdata/current_repeal.csv", "26 § 41"])
  == Outcome { output: "{chain_of_41}\nTable current through Repeal of 2014 (2014-12-19)\n" }

test "the currency line comes once, after the last chain, and names the first of the newest rows" {
  output = """
    5 § 7 [see its subsections]
    1950-01-01  enacted by Laws 1950, ch. 1

    5 § 7(c)
    2004-01-01  enacted by Laws 2003, ch. 12

    Table current through Laws 2003, ch. 40 (2004-01-01)

    """

  expect run("current_tie.csv", "5 § 7", currency: true) == Outcome { output }
}

test "a chain that stops short has the currency line too" {
  output = """
    12 § 205
    1961-03-15  from 7 § 12 [not in the table] by Act of 1961

    Table current through Act of 1961 (1961-03-15)

    """

  expect run("current_gap.csv", "12 § 205", currency: true) == Outcome {
    ..refused(1, "the chain stops short of an enactment, as the table lacks 7 § 12"),
    output,
  }
}

expect run("current.csv", "26 § 199A", currency: true)
  == Outcome { exit_code: 1, errors: ["derivation: 26 § 199A isn't in the table", through_1997] }

test "a table with no rows has no currency line, and nor has any other refusal" {
  (file, citation, exit_code, message) = each(
    ("no_rows.csv", "26 § 41", 1, "26 § 41 isn't in the table"),
    ("cycle.csv", "20 § 1", 1, "the chain has a cycle: 20 § 1, from 20 § 2, from 20 § 1"),
    (
      "code.csv",
      "30 § 1",
      1,
      "the dates are out of order: 30 § 1 came from 12 § 205 on 1950-09-01, "
        + "but 12 § 205 has a later step, on 1961-03-15",
    ),
    ("code.csv", "twelve", 2, "\"twelve\" isn't a citation such as 42 § 1983(a)"),
    ("damaged/act.csv", "1 § 1", 2, "testdata/damaged/act.csv: line 3: the act is missing"),
  )
  expect run(file, citation, currency: true) == refused(u8(exit_code), message)
}

test "rows after the as-of date don't change the currency line" {
  output = """
    26 § 30 [as of 1997-08-04]
    1984-07-18  enacted by Act of 1984

    Table current through Act of 1986 (1986-10-22) [as of 1997-08-04]

    """

  file = each("current.csv", "current_repeal.csv")
  expect run(file, "26 § 30", as_of: "1997-08-04", currency: true) == Outcome { output }
}

expect run("current.csv", "26 § 30", as_of: "1984-07-17", currency: true)
  == refused(1, "26 § 30 isn't in the table [as of 1984-07-17]")

const through_1984 = "Table current through Act of 1984 (1984-07-18) [as of 1985-01-01]"

expect run("current_reused.csv", "26 § 30", as_of: "1985-01-01", currency: true) == Outcome {
  output: "26 § 30 [as of 1985-01-01]\n1984-07-18  enacted by Act of 1984\n\n{through_1984}\n",
}

expect run("current_reused.csv", "26 § 41", as_of: "1985-01-01", currency: true) == Outcome {
  exit_code: 1,
  errors: ["derivation: 26 § 41 isn't in the table [as of 1985-01-01]", through_1984],
}

expect run("current_reused.csv", "26 § 30", as_of: "1990-01-01") == refused(
  1,
  "26 § 30 isn't in the table (earlier use ended 1986-10-22 by Act of 1986) [as of 1990-01-01]",
)

test "the currency line has an as-of date that's after every row, but a gap's message doesn't" {
  output = """
    26 § 45 [as of 2020-01-01]
    1992-10-24  from 26 § 29 [not in the table] by Act of 1992

    {through_1997} [as of 2020-01-01]

    """

  expect run("current_reused.csv", "26 § 45", as_of: "2020-01-01", currency: true) == Outcome {
    ..refused(1, "the chain stops short of an enactment, as the table lacks 26 § 29"),
    output,
  }
}

test "the currency line shows an act as a step's line does, on either stream" {
  line = "Table current through An\u{fffd}[2J Act (1950-01-01)"
  (citation, outcome) = each(
    ("1 § 1", Outcome { output: "1 § 1\n1950-01-01  enacted by An\u{fffd}[2J Act\n\n{line}\n" }),
    ("1 § 2", Outcome { exit_code: 1, errors: ["derivation: 1 § 2 isn't in the table", line] }),
  )
  expect run("current_escape.csv", citation, currency: true) == outcome
}

test "a quoted field may be padded, also in the header" {
  output = """
    1 § 1
    1960-01-01  from 2 § 2 [until 1960-01-01] by Laws 1960, ch. 7
    1950-01-01  enacted by Laws 1950, ch. 1

    Table current through Laws 1960, ch. 7 (1960-01-01)

    """

  expect run("padded.csv", "1 § 1", currency: true) == Outcome { output }
}

test "the text within a padded act stays as written" {
  output = """
    1 § 1
    1960-01-01  from 2 § 2 by Laws 1960, "Title A" , ch. 7
    1950-01-01  enacted by The "X" Act

    """

  expect run("padded_acts.csv", "1 § 1") == Outcome { output }
}

expect run("damaged/after_quote.csv", "1 § 1") == refused(
  2,
  "testdata/damaged/after_quote.csv: line 3: the row isn't valid CSV: ',' expected after '\"'",
)
