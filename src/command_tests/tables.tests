// How the command reads a table's fields, and refuses a damaged one.
import ../main { Outcome, refused, run }

test "rows may be in any order, repeated or blank, after a byte-order mark and with CR LF" {
  output = """
    12 § 301
    ├─ 1998-07-01  from 9 § 14 by Act of 1998
    │  ├─ 1975-01-01  from 7 § 12 by Act of 1975
    │  │  1923-05-02  enacted by Act of 1923
    │  └─ 1947-06-30  from 4 § 2 by Act of 1947
    │     1909-02-17  enacted by Act of 1909
    ├─ 1998-07-01  from 7 § 12 [traced above] by Act of 1998
    └─ 1990-01-01  enacted by Act of 1990

    """

  expect run("untidy.csv", "tit. 12, s. 301") == Outcome { output }
}

test "a quoted field may be padded, also in the header" {
  output = """
    1 § 1
    1960-01-01  from 2 § 2 [until 1960-01-01] by Laws 1960, ch. 7
    1950-01-01  enacted by Laws 1950, ch. 1

    Table current through Laws 1960, ch. 7 (1960-01-01)

    """

  expect run("padded.csv", "1 § 1", currency: true) == Outcome { output }
}

test "the text within a padded act stays as written" {
  output = """
    1 § 1
    1960-01-01  from 2 § 2 by Laws 1960, "Title A" , ch. 7
    1950-01-01  enacted by The "X" Act

    """

  expect run("padded_acts.csv", "1 § 1") == Outcome { output }
}

expect run("damaged/date.csv", "1 1")
  == refused(2, "testdata/damaged/date.csv: line 3: there's no such date as 1900-02-29")

expect run("damaged/after_quote.csv", "1 § 1") == refused(
  2,
  "testdata/damaged/after_quote.csv: line 3: the row isn't valid CSV: ',' expected after '\"'",
)
