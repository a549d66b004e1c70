// How the command reads the citation that it's given.
import ../main { Outcome, refused, run }

expect run("code.csv", "twelve") == refused(2, "\"twelve\" isn't a citation such as 42 § 1983(a)")

const enacted_1871 = "1871-04-20  enacted by Act of 1871\n"
const transferred = "1952-06-27  from 8 § 43 by Transfer of 1952\n{enacted_1871}"

test "a citation that ends in date notes gets the chain of the provision that it names" {
  (citation, output) = each(
    ("42 U.S.C. § 1983 (2018)", "42 § 1983\n{transferred}"),
    ("42 U.S.C. § 1983(b) (West 2020).", "42 § 1983(b) [part of 42 § 1983]\n{transferred}"),
    (
      "Title 42, sec. 2000e-2 (a) (12) (2018 & Supp. III 2021)",
      "42 § 2000e-2(a)(12)\n1964-07-02  from 8 § 43 by Act of 1964\n{enacted_1871}",
    ),
    ("8 U.S.C. § 43 (1946) (transferred 1952)", "8 § 43\n{enacted_1871}"),
  )
  expect run("years.csv", citation) == Outcome { output }
}

test "a space tells a year from a label" {
  labeled = "9 § 1(2018)\n1990-01-01  enacted by Act of 1990\n"
  (citation, output) = each(
    ("9 § 1(2018)", labeled),
    (
      "9 § 1 (2018)",
      "9 § 1 [see its subsections]\n1947-07-30  enacted by Act of 1947\n\n{labeled}",
    ),
  )
  expect run("years.csv", citation) == Outcome { output }
}

expect run("years.csv", "42 U.S.C. § 1999 (2018)") == refused(1, "42 § 1999 isn't in the table")

expect run("years.csv", "42 § 1983 (2018)(a)")
  == refused(2, "\"42 § 1983 (2018)(a)\" isn't a citation such as 42 § 1983(a)")
