// Subsections that follow an enclosing provision, and parts that are brought in.
import ../main { Outcome, refused, run }

test "a subsection with no rows follows the nearest provision that has some" {
  expect run("code.csv", "50 7(c)(2)").output == """
    50 § 7(c)(2) [part of 50 § 7(c)]
    2004-01-01  from 4 § 2(a)(1) [part of 4 § 2] by Laws 2003, ch. 12
    1909-02-17  enacted by Laws 1909, ch. 5

    """
}

test "a section's steps are printed under each of its subsections that follows it" {
  output = """
    42 § 2000e-2
    ├─ 1964-07-02  from 8 § 43(a) [part of 8 § 43] by Act of 1964
    │  1871-04-20  enacted by Act of 1871
    └─ 1964-07-02  from 8 § 43(b) [part of 8 § 43] by Act of 1964
       1871-04-20  enacted by Act of 1871

    """

  expect run("rejoined.csv", "42 USC 2000e–2") == Outcome { output }
}

test "a subsection with a step of its own doesn't follow its section" {
  output = """
    1 § 1(a)
    1960-01-01  from 3 § 3 by Act of 1960
    1950-01-01  enacted by Act of 1950

    """

  expect run("own_step.csv", "1 § 1(a)") == Outcome { output }
}

test "any label with no rows follows its section, even if it's mistyped, a note or added later" {
  (citation, as_of, heading): (Str, Str?, Str) = each(
    ("1 § 1(A)", none, "1 § 1(A)"),
    ("1 § 1 (West)", none, "1 § 1(West)"),
    ("1 § 1(a)", "1955-01-01", "1 § 1(a) [as of 1955-01-01]"),
  )
  expect run("own_step.csv", citation, as_of)
    == Outcome { output: "{heading} [part of 1 § 1]\n1940-01-01  enacted by Act of 1940\n" }
}

test "a section can't come from a part of itself that has no rows" {
  part = "60 § 1(a) [part of 60 § 1]"
  expect run("code.csv", "60 1") == refused(1, "the chain has a cycle: {part}, from {part}")
}

test "a section that comes from its part with no rows is a cycle even if it has an older step" {
  part = "1 § 1(a) [part of 1 § 1]"
  expect run("promoted.csv", "1 § 1") == refused(1, "the chain has a cycle: {part}, from {part}")
}

test "a date out of order is traced to the provision whose row has it" {
  expect run("code.csv", "70 1(a)") == refused(
    1,
    "the dates are out of order: 70 § 1(a) [part of 70 § 1] came from 50 § 7(c)(2) on 2001-01-01, "
      + "but 50 § 7(c)(2) [part of 50 § 7(c)] has a later step, on 2004-01-01",
  )
}

test "a subsection with no rows brings in its own parts, and not its section's" {
  output = """
    8 § 1(c) [part of 8 § 1] [see its subsections]
    1950-01-01  enacted by Act of 1950

    8 § 1(c)(2)
    1990-01-01  enacted by Act of 1990

    """

  expect run("subdivided.csv", "8 § 1(c)") == Outcome { output }
}

test "parts come in the order that they're brought in, and then in the file's" {
  output = """
    49 § 101 [see its subsections]

    49 § 101(b)
    1978-10-17  from 7 § 12 [see its subsections] by Revision of 1978

    49 § 101(a)(2)
    1995-12-29  enacted by Act of 1995

    49 § 101(a)(1)
    1978-10-17  from 3 § 4 by Revision of 1978
    1887-02-04  enacted by Act of 1887

    49 § 101(c)
    1978-10-17  from 3 § 4 by Revision of 1978
    1887-02-04  enacted by Act of 1887

    7 § 12(a)
    1940-09-18  from 3 § 4 by Act of 1940
    1887-02-04  enacted by Act of 1887

    """

  expect run("revised.csv", "49 U.S.C. § 101 (2018)") == Outcome { output }
}

test "a subsection may come from its own section" {
  output = """
    8 § 1 [see its subsections]
    1950-01-01  enacted by Act of 1950

    8 § 1(a)
    1980-06-01  from 8 § 1 by Act of 1980
    1950-01-01  enacted by Act of 1950

    8 § 1(b)
    1980-06-01  enacted by Act of 1980

    8 § 1(c)(2)
    1990-01-01  enacted by Act of 1990

    """

  expect run("subdivided.csv", "8 § 1") == Outcome { output }
}

test "a source only brings in the parts that are older than the step" {
  output = """
    12 § 301
    ├─ 1999-07-01  from 9 § 14 by Act of 1999
    │  1961-03-15  from 7 § 12 by Act of 1961
    │  1923-05-02  enacted by Act of 1923
    └─ 1998-07-01  from 7 § 12 [traced above] [see its subsections] by Act of 1998

    7 § 12(c)
    1975-01-01  from 4 § 2 [not in the table] by Act of 1975

    """

  expect run("late_part.csv", "12 § 301") == Outcome {
    ..refused(1, "the chain stops short of an enactment, as the table lacks 4 § 2"),
    output,
  }
}

test "a source doesn't bring in a part that was made on the day of the step" {
  output = """
    1 § 1
    1960-01-01  from 2 § 2 by Act of 1960
    1940-01-01  enacted by Act of 1940

    """

  expect run("same_day_part.csv", "1 § 1") == Outcome { output }
}

test "the citation asked for can still be missing as a source" {
  output = """
    9 § 1 [see its subsections]

    9 § 1(a)
    1980-06-01  from 9 § 1 [not in the table] by Act of 1980

    """

  expect run("subdivided.csv", "9 § 1") == Outcome {
    ..refused(1, "the chain stops short of an enactment, as the table lacks 9 § 1"),
    output,
  }
}

test "the citation asked for doesn't get a second chain" {
  output = """
    10 § 1(a)
    ├─ 1980-06-01  from 10 § 1 [see its subsections] by Act of 1980
    └─ 1970-01-01  enacted by Act of 1970

    10 § 1(b)
    1960-01-01  enacted by Act of 1960

    """

  expect run("subdivided.csv", "10 § 1(a)") == Outcome { output }
}

expect run("faulty_parts.csv", "12 § 205") == refused(
  1,
  "the dates are out of order: 12 § 205 came from 7 § 12 on 1961-03-15, "
    + "but 7 § 12(c) has a later step, on 1980-01-01",
)

test "a cycle behind a part is named, even if another chain has a date out of order" {
  expect run("faulty_parts.csv", each("5 § 10", "6 § 1"))
    == refused(1, "the chain has a cycle: 20 § 1, from 20 § 2, from 20 § 1")
}
