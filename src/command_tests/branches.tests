// Following each branch back, and what a gap, a cycle or a date out of order does to a lookup.
import ../main { Outcome, refused, run }

const merged_chain = """
  12 § 301
  ├─ 1998-07-01  from 12 § 205 by Laws 1998, ch. 41
  │  1961-03-15  from 7 § 12 by Laws 1961, ch. 230
  │  1923-05-02  enacted by Laws 1923, ch. 88
  └─ 1998-07-01  from 9 § 14(b) by Laws 1998, ch. 41
     ├─ 1975-01-01  from 7 § 12 [traced above] by Laws 1974, ch. 9
     └─ 1947-06-30  from 4 § 2 by Laws 1947, ch. 112
        1909-02-17  enacted by Laws 1909, ch. 5

  """

expect run("code.csv", "Title 12, section 301") == Outcome { output: merged_chain }

test "a chain with a gap is printed, and reported as incomplete" {
  expect run("code.csv", "40 1") == Outcome {
    ..refused(1, "the chain stops short of an enactment, as the table lacks 39 § 8"),
    output: "40 § 1\n1988-04-04  from 39 § 8 [not in the table] by Laws 1988, ch. 2\n",
  }
}

expect run("code.csv", "99 1") == refused(1, "99 § 1 isn't in the table")

test "a cycle is named, wherever the lookup enters it" {
  (start, cycle) = each(
    ("20 1", "20 § 1, from 20 § 2, from 20 § 3, from 20 § 1"),
    ("20 3", "20 § 3, from 20 § 1, from 20 § 2, from 20 § 3"),
  )
  expect run("code.csv", start) == refused(1, "the chain has a cycle: {cycle}")
}

expect run("code.csv", "30 1") == refused(
  1,
  "the dates are out of order: 30 § 1 came from 12 § 205 on 1950-09-01, "
    + "but 12 § 205 has a later step, on 1961-03-15",
)
