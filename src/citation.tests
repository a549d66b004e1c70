fn canonical(text: Str) -> Text? { Citation.read(text).map(citation => citation.text()) }

test "a citation is read into title, section and subsection" {
  expect Citation.read("42 U.S.C. § 2000e-2(a)(1)")
    == Citation { title: "42", section: "2000e-2", subsection: "(a)(1)" }
  expect Citation.read("17-A § 10.04") == Citation { title: "17-A", section: "10.04" }
}

test "every spelling prints the same canonical form" {
  spelling = each(
    "42 § 2000e-2(a)(1)",
    "42 2000e-2(a)(1)",
    "42§2000e-2(a)(1)",
    "42 U.S.C. §2000e-2(a)(1)",
    "42 usc 2000e-2 (a) (1)",
    "  Title 42, Section 2000e-2(a)(1).\n",
    "tit. 42, sec. 2000e-2(a)(1)",
    "42\u{a0}U.S.C.\u{a0}§\u{202f}2000e–2(a)(1)",
  )
  expect canonical(spelling) == "42 § 2000e-2(a)(1)"
}

test "a letter keeps its case, since (a) and (A) are different provisions" {
  expect canonical("26 USC 45A(b)(1)(A)(i)") == "26 § 45A(b)(1)(A)(i)"
}

test "what isn't one citation is refused" {
  text = each(
    "",
    "42",
    "42 §",
    "§ 1983",
    "42 § (a)",
    "42 C.F.R. § 1983",
    "42 § 19 83",
    "42 § 1,983",
    "42 §§ 1983",
    "42 § 1983, 1985",
    "42 § 1983(a), (b)",
    "42 § 1983-",
    "42 § 1983(",
    "42 § 1983()",
    "42 § 1983(a",
    "42 § 1983(a)b",
    "42 § 1983(a))",
    "42 § 1983((a)",
    "42 § 1983(é)",
  )
  expect Citation.read(text) is none
}

test "a date note is whole, and only other notes and a period may follow it" {
  text = each(
    " (2018)",
    "42 § (2018)",
    "42 (2018) § 1983",
    "42 § 1983 (2018",
    "42 § 1983 2018)",
    "42 § 1983 (a) 2018)",
    "42 § 1983 ((2018)",
    "42 § 1983 (2018))",
    "42 § 1983 (2018)..",
    "42 § 1983 (2018) note",
    "42 § 1983 (2018)(2019)",
    "42 § 1983 (2018) (a) (2019)",
    "42 § 1983 (2018), (2019)",
    "42 § 1983 (２０１８)",
  )
  expect Citation.read(text) is none
}

expect canonical("42 § 1983 (1946). (transferred 1952) .") == "42 § 1983"

test "a subsection is part of the one before its last label" {
  expect Citation.read("1 § 2(a)(1)")?.enclosing() == Citation.read("1 § 2(a)")
  expect Citation.read("1 § 2(a)")?.enclosing() == Citation.read("1 § 2")
  expect Citation { title: "1", section: "2" }.enclosing() is none
}

table Numeral | text: Str {
  plain       | "7"
  lettered    | "280G"
  hyphenated  | "1395w-4"
  decimal     | "10.04"
}

table Label | text: Str {
  lower     | "(a)"
  upper     | "(A)"
  number    | "(12)"
  inserted  | "(b-1)"
}

test "a spelled-out citation keeps its parts" (title: Numeral, section: Numeral, labels: [Label]) {
  parts = labels.map(label => label.text)
  expect canonical("Title {title.text}, section {section.text} {parts.join(" ")}")
    == "{title.text} § {section.text}{parts.join("")}"
}

// The proofs assume that `enclosing` doesn't panic.
test "any subsection's labels can be dropped one at a time" (labels: [Label]) {
  parts = labels.map(label => label.text)
  var provision = Citation.read("1 § 2{parts.join("")}")
  for kept in reverse 0..=parts.size {
    expect provision?.text() == "1 § 2{parts[..kept].join("")}"
    provision = provision?.enclosing()
  }

  expect provision is none
}

test "any text is refused, or prints a form that's its own canonical form" (text: Text) {
  for candidate in [text[..], "1 § 2{text}", "1 usc 2({text})"] {
    if canonical(candidate) is some(printed) { expect canonical(printed) == printed }
  }
}

table Space       | text: Str {
  plain           | " "
  double          | "  "
  tab             | "\t"
  line_break      | "\r\n"
  no_break        | "\u{a0}"
  narrow_no_break | "\u{202f}"
}

// What a parenthesis may hold, and whether its last word is exactly four digits.
table Inside      | text: Str                       | ends_in_year: Bool | can_be_label: Bool {
  year            | "2018"                          | true               | true
  zeros           | "0000"                          | true               | true
  padded          | " 2018 "                        | true               | false
  publisher       | "West 2020"                     | true               | false
  supplement      | "2018 & Supp. III 2021"         | true               | false
  nested          | "enacted as § 1(a) (é) in 1871" | true               | false
  letter          | "a"                             | false              | true
  three_digits    | "201"                           | false              | true
  five_digits     | "20180"                         | false              | true
  four_characters | "201a"                          | false              | true
  joined          | "Supp.2018"                     | false              | true
  range           | "2018-2019"                     | false              | true
  signed          | "+201"                          | false              | false
  year_first      | "2018 ed."                      | false              | false
  nothing         | ""                              | false              | false
}

type DatedInside = Inside where it.ends_in_year

data Parenthesis { space: Space?, inside: Inside }

// Any spaces in the parenthesis are like the one before it.
fn Parenthesis.written(self) -> Text {
  space = @space else return "({@inside.text})"
  "{space.text}({@inside.text.replace(" ", space.text)})"
}

fn Parenthesis.is_date_note(self) -> Bool { @space is not none and @inside.ends_in_year }

// A citation's parentheses are its labels, and then its date notes. Anything else is refused.
fn expected_subsection(parentheses: [Parenthesis]) -> Text? {
  first_note = parentheses.find_where(one => one.is_date_note()) else parentheses.size
  (labels, notes) = (parentheses[..first_note], parentheses[first_note..])
  if not labels.all(label => label.inside.can_be_label) { return none }
  if not notes.all(note => note.is_date_note()) { return none }
  labels.map(label => "({label.inside.text})").join("")
}

test "each parenthesis is a label or a date note, or the citation is refused" (
  drawn: [Parenthesis],
  has_period: Bool,
) {
  // A long run is nearly always refused, so try each stretch of it.
  for start in 0..drawn.size {
    for end in start..=min(start + 4, drawn.size) {
      parentheses = drawn[start..end]
      written = parentheses.map(one => one.written()).join("")
      expect canonical("42 U.S.C. § 1983{written}{if has_period { "." } else { "" }}")
        == expected_subsection(parentheses).map(subsection => "42 § 1983{subsection}")
    }
  }
}

test "adding date notes never changes how a text is read" (
  text: Text,
  section: Numeral,
  labels: [Label],
  notes: [(Space, DatedInside)],
) {
  provision = "{section.text}{labels.map(label => label.text).join("")}"
  for start in [text[..], "1 § 2{text}", "1 § {provision}", "Title 1, sec. {provision}. "] {
    var noted = copy start
    for (space, inside) in notes {
      noted.add(Parenthesis { space, inside }.written())
      expect Citation.read(noted) == Citation.read(start)
      expect Citation.read("{noted}.") == Citation.read(start)
    }
  }
}
