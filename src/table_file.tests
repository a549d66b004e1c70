// These tests call the real Python module.
import ./samples { new_year }

fn open(file: Path) -> TableFile { TableFile.open(grants.readable(file), none) }

fn date(text: Str) -> Date { Date.parse(text) else panic("a test's dates are valid") }

fn listing(file: Path, citation: Str) -> Listing? {
  open(file).step_back(citation, Span {}).listing
}

test "a section's steps come newest first, and the newest dates it" {
  expect listing("testdata/code.csv", "9 § 14(b)") == Listing {
    dated: date("1975-01-01"),
    rows: [
      Row { source: "7 § 12", date: date("1975-01-01"), act: "Laws 1974, ch. 9" },
      Row { source: "4 § 2", date: date("1947-06-30"), act: "Laws 1947, ch. 112" },
    ],
  }
}

test "steps of one date keep the file's order" {
  expect listing("testdata/code.csv", "12 § 301")?.rows.map(row => row.source else "")
    == ["12 § 205", "9 § 14(b)"]
}

test "an original enactment has no source" {
  expect listing("testdata/code.csv", "4 § 2")?.rows
    == [Row { source: none, date: date("1909-02-17"), act: "Laws 1909, ch. 5" }]
}

expect listing("testdata/code.csv", "39 § 8") is none

fn parts(citation: Str) -> List<PartListing> {
  open("testdata/parts.csv").parts(citation, Span {}).parts
}

test "parts at any depth come oldest first, with the order of their first rows" {
  expect parts("1 § 1").map(one => (one.citation, one.position, "{one.oldest} to {one.newest}"))
    == [
      ("1 § 1(b)(2)", 4, "1940-01-01 to 1980-01-01"),
      ("1 § 1(bb)", 2, "1960-01-01 to 1960-01-01"),
      ("1 § 1(b)", 6, "1960-01-01 to 1960-01-01"),
    ]
}

test "a provision isn't its own part, and nor is one that only begins with the same text" {
  expect parts("1 § 1(b)").map(one => one.citation) == ["1 § 1(b)(2)"]
  expect parts("1 § 1(b)(2)").is_empty() and parts("1 § 2").is_empty()
}

test "an answer dates the oldest step in the section's parts" {
  file = open("testdata/parts.csv")
  expect file.step_back("1 § 1", Span {}).oldest_in_parts == date("1940-01-01")
  expect file.step_back("1 § 1(bb)", Span {}).oldest_in_parts is none
}

fn years(began: Int?, until: Int?) -> Span {
  Span { began: began.map(year => new_year(year)), until: until.map(year => new_year(year)) }
}

fn vacated(citation: Str, span: Span) -> StepsReply {
  open("testdata/vacatings.csv").step_back(citation, span)
}

test "a vacating isn't a step, and a step on its day is in the period after" {
  expect vacated("1 § 1", years(none, 1960)).listing?.rows.map(row => row.act) == ["Act of 1940"]
  expect vacated("1 § 1", years(1960, none)).listing?.rows.map(row => row.act)
    == ["Act of 1970", "Act of 1960"]
  expect vacated("1 § 1(a)", years(1980, none)).listing is none
}

test "a source's period is the one on the day before, and any provision around it may cut that" {
  expect vacated("1 § 2", Span {}).listing?.rows.map(row => row.source_span)
    == [years(1960, none), years(1950, 1960), years(none, 1950), years(none, none)]
}

expect vacated("1 § 3", years(1, none)).listing?.rows[0].source_span == years(none, 1)

test "the last period is the one after the last vacating, up to the as-of date" {
  (as_of, began): (Date?, Int?) = each(
    (none, 1980),
    (date("1980-01-01"), 1980),
    (date("1979-12-31"), 1960),
    (date("1949-12-31"), none),
  )
  file = TableFile.open(grants.readable("testdata/vacatings.csv"), as_of)
  expect file.last_span("1 § 1(a)(1)").span == years(began, none)
}

fn newest(file: Path, as_of: Date? = none) -> NewestRow? {
  TableFile.open(grants.readable(file), as_of).last_span("1 § 1").newest
}

test "the newest row is the first with the latest date, whether it's a step or a vacating" {
  (name, day, act) = each(
    ("current", "1997-08-05", "Act of 1997"),
    ("current_repeal", "2014-12-19", "Repeal of 2014"),
    ("current_tie", "2004-01-01", "Laws 2003, ch. 40"),
  )
  expect newest("testdata/{name}.csv") == NewestRow { date: date(day), act }
}

test "the newest row is never after the as-of date" {
  (as_of, act) =
    each(("1960-01-01", "Act of 1960"), ("1959-12-31", "Act of 1950"), ("1939-12-31", "First Act"))
  expect newest("testdata/vacatings.csv", date(as_of))?.act == act
}

expect newest("testdata/current.csv", date("1984-07-17")) is none
expect newest("testdata/no_rows.csv") is none

test "each period with steps is a part of its own, placed by its first step's row" {
  recast = date("1980-06-01")
  listed = [Span { until: recast }, Span { began: recast }].flat_map(
    span => open("testdata/recast.csv").parts("8 § 1", span).parts
  )
  expect listed.map(one => (one.citation, one.span, one.position)) == [
    ("8 § 1(a)", Span { until: recast }, 6),
    ("8 § 1(c)", years(none, 1945), 3),
    ("8 § 1(b)", Span { until: recast }, 5),
    ("8 § 1(a)", Span { began: recast }, 8),
    ("8 § 1(b)", Span { began: recast }, 9),
  ]
}

test "an answer only dates the parts' steps within its span" {
  file = open("testdata/recast.csv")
  recast = date("1980-06-01")
  expect file.step_back("8 § 1", Span { began: recast }).oldest_in_parts == recast
  expect file.step_back("8 § 1", years(none, 1932)).oldest_in_parts is none
}

test "a vacating is shared if any row vacates the enclosing provision that day" {
  (citation, span, act, is_shared) = each(
    ("1 § 1(a)", years(1950, 1960), "Act of 1950", false),
    ("1 § 1(a)(1)", years(1950, 1960), "Act of 1950", true),
    ("1 § 1(a)", years(1960, 1980), "Act of 1960", true),
    ("1 § 1", years(1960, 1980), "Act of 1960", false),
  )
  vacating = vacated(citation, span).vacating
  expect vacating?.act == act and vacating?.is_shared == is_shared
}

test "a byte-order mark, CR LF, padding, blank rows and a repeated row make no difference" {
  expect listing("testdata/spreadsheet.csv", "1 § 1")?.rows
    == [Row { source: "1 § 2", date: date("2000-02-29"), act: "An Act" }]
}

test "the digest depends on the file alone" {
  digest = open("testdata/code.csv").step_back("4 § 2", Span {}).digest
  expect open("testdata/code.csv").step_back("1 § 1", Span {}).digest == digest
  expect open("testdata/spreadsheet.csv").step_back("1 § 1", Span {}).digest != digest
}

test "a damaged table is refused, even if the damage is in another section's row" {
  (name, line, reason) = each(
    ("empty", 1, "expected the header section,source,date,act"),
    ("header", 1, "expected the header section,source,date,act"),
    ("fields", 3, "expected 4 fields, but found 5"),
    ("section", 3, "the section isn't in the form 42 § 1983(a)"),
    ("source", 3, "the source isn't in the form 42 § 1983(a)"),
    ("section_note", 3, "the section isn't in the form 42 § 1983(a)"),
    ("source_note", 3, "the source isn't in the form 42 § 1983(a)"),
    ("date_form", 3, "the date isn't in the form 1948-06-25"),
    ("date", 3, "there's no such date as 1900-02-29"),
    ("act", 3, "the act is missing"),
    ("vacated_case", 3, "the source isn't in the form 42 § 1983(a)"),
    ("vacated_act", 3, "the act is missing"),
    ("latin1", 3, "the text isn't UTF-8"),
    ("macintosh", 3, "the text isn't UTF-8"),
    ("stray_quote", 3, "a quoted field isn't closed on its line"),
    ("cut_off", 3, "the row isn't valid CSV: unexpected end of data"),
  )
  _ = listing("testdata/damaged/{name}.csv", "1 § 1") catch LoadError(e) {
    expect e == :damaged(line, reason)
    return
  }

  expect false
}

expect listing("testdata/damaged", "1 § 1") fails :unreadable("Is a directory")
