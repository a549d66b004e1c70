// The option --as-of.
import ../main { Outcome, refused, run }

test "a lookup as of a date has that day's rows, and no later ones" {
  output = """
    9 § 14(b) [as of 1947-06-30]
    1947-06-30  from 4 § 2 by Laws 1947, ch. 112
    1909-02-17  enacted by Laws 1909, ch. 5

    """

  expect run("code.csv", "9 § 14(b) (2018)", as_of: "1947-06-30") == Outcome { output }
}

expect run("code.csv", "9 § 14(b)", as_of: "1947-06-29")
  == refused(1, "9 § 14(b) isn't in the table [as of 1947-06-29]")

test "the as-of date is the first mark, and only the first heading has it" {
  output = """
    8 § 1(c) [as of 9999-12-31] [part of 8 § 1] [see its subsections]
    1950-01-01  enacted by Act of 1950

    8 § 1(c)(2)
    1990-01-01  enacted by Act of 1990

    """

  expect run("subdivided.csv", "8 § 1(c)", as_of: "9999-12-31") == Outcome { output }
}

test "a later vacating doesn't count as of an earlier date" {
  output = """
    26 § 30(f) [as of 1984-07-18] [part of 26 § 30]
    1984-07-18  from 26 § 44F [until 1984-07-18] by Pub. L. 98-369
    1981-08-13  enacted by Pub. L. 97-34

    """

  expect run("reused.csv", "26 § 30(f)", as_of: "1984-07-18") == Outcome { output }
}

expect run("current_reused.csv", "26 § 30", as_of: "1990-01-01") == refused(
  1,
  "26 § 30 isn't in the table (earlier use ended 1986-10-22 by Act of 1986) [as of 1990-01-01]",
)

test "a malformed row refuses the table, even if it's after the as-of date" {
  expect run("damaged/act.csv", "1 1", as_of: "0001-01-01")
    == refused(2, "testdata/damaged/act.csv: line 3: the act is missing")
}

expect run("damaged/late_vacated.csv", "1 § 1", as_of: "1950-01-01") == refused(
  2,
  "testdata/damaged/late_vacated.csv: line 3: the source isn't in the form 42 § 1983(a)",
)

test "an as-of date that the table couldn't hold is refused" {
  date = each(
    "",
    "1985",
    "1985-1-1",
    "19850101",
    "1985-W01-1",
    "1985-02-29",
    "+985-01-01",
    "1985-+1-01",
    "1985-01-01 ",
    "1985-01-01T00:00",
  )
  expect run("code.csv", "4 § 2", as_of: date)
    == refused(2, "--as-of must be a date, such as 2026-01-02 (see --help)")
}

expect run("own_step.csv", "1 § 1", as_of: "1985-02-29")
  == refused(2, "--as-of must be a date, such as 2026-01-02 (see --help)")

expect run("code.csv", "4 § 2", as_of: "0000-01-01")
  == refused(2, "--as-of: must be in the year 0001 or later (see --help)")
