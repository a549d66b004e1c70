fn canonical(text: Str) -> Text? { Citation.read(text).map(citation => citation.text()) }

test "a citation is read into title, section and subsection" {
  expect Citation.read("42 U.S.C. § 2000e-2(a)(1)")
    == Citation { title: "42", section: "2000e-2", subsection: "(a)(1)" }
  expect Citation.read("17-A § 10.04") == Citation { title: "17-A", section: "10.04" }
}

test "every spelling prints the same canonical form" {
  spelling = each(
    "42 § 2000e-2(a)(1)",
    "42 2000e-2(a)(1)",
    "42§2000e-2(a)(1)",
    "42 U.S.C. §2000e-2(a)(1)",
    "42 usc 2000e-2 (a) (1)",
    "  Title 42, Section 2000e-2(a)(1).\n",
    "tit. 42, sec. 2000e-2(a)(1)",
    "42\u{a0}U.S.C.\u{a0}§\u{202f}2000e–2(a)(1)",
  )
  expect canonical(spelling) == "42 § 2000e-2(a)(1)"
}

test "a letter keeps its case, since (a) and (A) are different provisions" {
  expect canonical("26 USC 45A(b)(1)(A)(i)") == "26 § 45A(b)(1)(A)(i)"
}

test "what isn't one citation is refused" {
  text = each(
    "",
    "42",
    "42 §",
    "§ 1983",
    "42 § (a)",
    "42 C.F.R. § 1983",
    "42 § 19 83",
    "42 § 1,983",
    "42 §§ 1983",
    "42 § 1983, 1985",
    "42 § 1983(a), (b)",
    "42 § 1983-",
    "42 § 1983(",
    "42 § 1983()",
    "42 § 1983(a",
    "42 § 1983(a)b",
    "42 § 1983(a))",
    "42 § 1983((a)",
    "42 § 1983(é)",
  )
  expect Citation.read(text) is none
}

test "a subsection is part of the one before its last label" {
  expect Citation.read("1 § 2(a)(1)")?.enclosing() == Citation.read("1 § 2(a)")
  expect Citation.read("1 § 2(a)")?.enclosing() == Citation.read("1 § 2")
  expect Citation { title: "1", section: "2" }.enclosing() is none
}

table Numeral | text: Str {
  plain       | "7"
  lettered    | "280G"
  hyphenated  | "1395w-4"
  decimal     | "10.04"
}

table Label | text: Str {
  lower     | "(a)"
  upper     | "(A)"
  number    | "(12)"
  inserted  | "(b-1)"
}

test "a spelled-out citation keeps its parts" (title: Numeral, section: Numeral, labels: [Label]) {
  parts = labels.map(label => label.text)
  expect canonical("Title {title.text}, section {section.text} {parts.join(" ")}")
    == "{title.text} § {section.text}{parts.join("")}"
}

test "any text is refused, or prints a form that's its own canonical form" (text: Text) {
  for candidate in [text[..], "1 § 2{text}", "1 usc 2({text})"] {
    if canonical(candidate) is some(printed) { expect canonical(printed) == printed }
  }
}
