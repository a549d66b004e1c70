// The option --currency, alone and then with --as-of.
import ../main { Outcome, refused, run, run_with }

const chain_of_41 = """
  26 § 41
  1986-10-22  from 26 § 30 by Act of 1986
  1984-07-18  enacted by Act of 1984

  """

const through_1997 = "Table current through Act of 1997 (1997-08-05)"

expect run("current.csv", "26 § 41") == Outcome { output: chain_of_41 }

expect run("current.csv", "26 § 41", currency: true)
  == Outcome { output: "{chain_of_41}\n{through_1997}\n" }

expect run_with(["--currency", "testdata/current_repeal.csv", "26 § 41"])
  == Outcome { output: "{chain_of_41}\nTable current through Repeal of 2014 (2014-12-19)\n" }

test "the currency line comes once, after the last chain, and names the first of the newest rows" {
  output = """
    5 § 7 [see its subsections]
    1950-01-01  enacted by Laws 1950, ch. 1

    5 § 7(c)
    2004-01-01  enacted by Laws 2003, ch. 12

    Table current through Laws 2003, ch. 40 (2004-01-01)

    """

  expect run("current_tie.csv", "5 § 7", currency: true) == Outcome { output }
}

test "a chain that stops short has the currency line too" {
  output = """
    12 § 205
    1961-03-15  from 7 § 12 [not in the table] by Act of 1961

    Table current through Act of 1961 (1961-03-15)

    """

  expect run("current_gap.csv", "12 § 205", currency: true) == Outcome {
    ..refused(1, "the chain stops short of an enactment, as the table lacks 7 § 12"),
    output,
  }
}

test "the currency line follows a chain with several gaps, which are all named" {
  output = """
    5 § 9
    ├─ 1970-01-01  from 6 § 1 [not in the table] by An\u{fffd}[2J Act
    └─ 1960-01-01  from 6 § 2 [not in the table] by Act of 1960

    Table current through An\u{fffd}[2J Act (1970-01-01)

    """

  expect run("two_gaps.csv", "5 § 9", currency: true) == Outcome {
    ..refused(1, "the chain stops short of an enactment, as the table lacks 6 § 2, 6 § 1"),
    output,
  }
}

expect run("current.csv", "26 § 199A", currency: true)
  == Outcome { exit_code: 1, errors: ["derivation: 26 § 199A isn't in the table", through_1997] }

test "a table with no rows has no currency line, and nor has any other refusal" {
  (file, citation, exit_code, message) = each(
    ("no_rows.csv", "26 § 41", 1, "26 § 41 isn't in the table"),
    ("cycle.csv", "20 § 1", 1, "the chain has a cycle: 20 § 1, from 20 § 2, from 20 § 1"),
    (
      "code.csv",
      "30 § 1",
      1,
      "the dates are out of order: 30 § 1 came from 12 § 205 on 1950-09-01, "
        + "but 12 § 205 has a later step, on 1961-03-15",
    ),
    ("code.csv", "twelve", 2, "\"twelve\" isn't a citation such as 42 § 1983(a)"),
    ("damaged/act.csv", "1 § 1", 2, "testdata/damaged/act.csv: line 3: the act is missing"),
  )
  expect run(file, citation, currency: true) == refused(u8(exit_code), message)
}

test "the currency line shows an act as a step's line does, on either stream" {
  line = "Table current through An\u{fffd}[2J Act (1950-01-01)"
  (citation, outcome) = each(
    ("1 § 1", Outcome { output: "1 § 1\n1950-01-01  enacted by An\u{fffd}[2J Act\n\n{line}\n" }),
    ("1 § 2", Outcome { exit_code: 1, errors: ["derivation: 1 § 2 isn't in the table", line] }),
  )
  expect run("current_escape.csv", citation, currency: true) == outcome
}

test "rows after the as-of date don't change the currency line" {
  output = """
    26 § 30 [as of 1997-08-04]
    1984-07-18  enacted by Act of 1984

    Table current through Act of 1986 (1986-10-22) [as of 1997-08-04]

    """

  file = each("current.csv", "current_repeal.csv")
  expect run(file, "26 § 30", as_of: "1997-08-04", currency: true) == Outcome { output }
}

expect run("current.csv", "26 § 30", as_of: "1984-07-17", currency: true)
  == refused(1, "26 § 30 isn't in the table [as of 1984-07-17]")

const through_1984 = "Table current through Act of 1984 (1984-07-18) [as of 1985-01-01]"

expect run("current_reused.csv", "26 § 30", as_of: "1985-01-01", currency: true) == Outcome {
  output: "26 § 30 [as of 1985-01-01]\n1984-07-18  enacted by Act of 1984\n\n{through_1984}\n",
}

expect run("current_reused.csv", "26 § 41", as_of: "1985-01-01", currency: true) == Outcome {
  exit_code: 1,
  errors: ["derivation: 26 § 41 isn't in the table [as of 1985-01-01]", through_1984],
}

test "the currency line has an as-of date that's after every row, but a gap's message doesn't" {
  output = """
    26 § 45 [as of 2020-01-01]
    1992-10-24  from 26 § 29 [not in the table] by Act of 1992

    {through_1997} [as of 2020-01-01]

    """

  expect run("current_reused.csv", "26 § 45", as_of: "2020-01-01", currency: true) == Outcome {
    ..refused(1, "the chain stops short of an enactment, as the table lacks 26 § 29"),
    output,
  }
}
