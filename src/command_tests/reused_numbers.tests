// Which period of a vacated number a lookup shows, and what it says if that one is missing.
import ../main { Outcome, refused, run }

test "a renumbered section has the history and the parts of its old number's earlier use" {
  output = """
    26 § 41
    1986-10-22  from 26 § 30 [until 1986-10-22] [see its subsections] by Pub. L. 99-514
    1984-07-18  from 26 § 44F [until 1984-07-18] by Pub. L. 98-369
    1981-08-13  enacted by Pub. L. 97-34

    26 § 30(f) [until 1986-10-22]
    1985-06-01  enacted by Act of 1985

    """

  expect run("reused.csv", "26 § 41") == Outcome { output }
}

test "a reused number has only its last period's history and parts, whatever its date note" {
  output = """
    26 § 30 [earlier use ended 1986-10-22] [see its subsections]
    1992-10-24  enacted by Pub. L. 102-486

    26 § 30(b)
    1996-08-20  enacted by Pub. L. 104-188

    """

  expect run("reused.csv", "26 U.S.C. § 30 (1982)") == Outcome { output }
}

test "two sections can swap numbers without a cycle" {
  output = """
    1 § 3
    ├─ 1970-01-01  from 1 § 1 by Merger Act
    │  1950-01-01  from 1 § 2 [until 1950-01-01] by Swap Act
    │  1910-01-01  enacted by Second Act
    ├─ 1970-01-01  from 1 § 2 by Merger Act
    │  1950-01-01  from 1 § 1 [until 1950-01-01] by Swap Act
    │  1900-01-01  enacted by First Act
    └─ 1940-01-01  from 1 § 1 [until 1950-01-01] [traced above] by Act of 1940

    """

  expect run("swapped.csv", "1 § 3") == Outcome { output }
}

test "a source leaves out a repealed part, and may bring in another period of the citation" {
  output = """
    8 § 1(a) [as of 2000-01-01] [earlier use ended 1980-06-01]
    1980-06-01  from 8 § 1 [until 1980-06-01] [see its subsections] by Revision of 1980
    1930-01-01  enacted by Act of 1930

    8 § 1(b) [until 1980-06-01]
    1936-01-01  enacted by Act of 1936

    8 § 1(a) [until 1980-06-01]
    1932-01-01  enacted by Act of 1932

    """

  expect run("recast.csv", "8 § 1(a)", as_of: "2000-01-01") == Outcome { output }
}

test "a subsection passes over an enclosing provision that has no steps in its period" {
  output = """
    1 § 2
    1940-01-01  from 1 § 1(a)(1) [until 1950-01-01] [part of 1 § 1] by Act of 1940
    1900-01-01  enacted by Act of 1900

    """

  expect run("followers.csv", "1 § 2") == Outcome { output }
}

test "a subsection follows a section that was vacated on the same day" {
  output = """
    2 § 1(a) [as of 1950-01-01] [earlier use ended 1950-01-01] [part of 2 § 1]
    1950-01-01  enacted by Act of 1950

    """

  expect run("followers.csv", "2 § 1(a)", as_of: "1950-01-01") == Outcome { output }
}

test "a repealed subsection doesn't inherit its section's history" {
  output = """
    5 § 9
    ├─ 1960-01-01  from 5 § 7(a)(2) [until 1960-01-01] [part of 5 § 7] by Act of 1960
    │  1940-01-01  enacted by Act of 1940
    └─ 1958-01-01  from 5 § 7(b) [not in the table] by Act of 1958

    """

  lacked = "5 § 7(b) (earlier use ended 1955-01-01 by Repeal of 1955)"
  expect run("repealed.csv", "5 § 9") == Outcome {
    ..refused(1, "the chain stops short of an enactment, as the table lacks {lacked}"),
    output,
  }
}

expect run("repealed.csv", "5 § 7(a)(2)")
  == refused(1, "5 § 7(a)(2) isn't in the table (earlier use ended 1960-01-01 by Act of 1960)")

test "a vacating's own day is in the period after, which is missing until it has a step" {
  citation = each("26 § 30", "26 § 30(f)", "26 § 30(f)(1)")
  note = "(earlier use ended 1986-10-22 by Pub. L. 99-514)"
  expect run("reused.csv", citation, as_of: "1986-10-22")
    == refused(1, "{citation} isn't in the table {note} [as of 1986-10-22]")
}

test "a missing period is named with its end, and only with a vacating that began it" {
  output = """
    1 § 3 [earlier use ended 0001-01-01]
    0001-01-01  from 1 § 3 [until 0001-01-01] [not in the table] by First Act

    """

  lacked = "1 § 3 [until 0001-01-01]"
  expect run("vacatings.csv", "1 § 3") == Outcome {
    ..refused(1, "the chain stops short of an enactment, as the table lacks {lacked}"),
    output,
  }
}

expect run("followers.csv", "4 § 1")
  == refused(1, "4 § 1 isn't in the table (earlier use ended 1950-01-01 by An\\x1b[2J Act)")

expect run("late_in_period.csv", "3 § 1") == refused(
  1,
  "the dates are out of order: 3 § 1 came from 3 § 2 [until 1960-01-01] on 1950-01-01, "
    + "but 3 § 2 [until 1960-01-01] has a later step, on 1955-01-01",
)

expect run("followers.csv", "3 § 3") == refused(
  1,
  "the chain has a cycle: 3 § 1 [until 1950-01-01], from 3 § 2, from 3 § 1 [until 1950-01-01]",
)
