// Small tables for tests, in which section n is "1 § n" and a date is the first day of a year.
import time { Date }
import ./citation { Citation }
import ./derivations { Derivations, Entry, Search, Step }
import ./period { Period }

// Few sections and years, so that generated rows often share them.
pub type Section = Int where 1 <= it <= 6
pub type Year = Int where 1950 <= it <= 1953
pub data Row { section: Section, source: Section?, year: Year }

pub fn row(section: Section, source: Section?, year: Year) -> Row { Row { section, source, year } }

pub fn cite(section: Int) -> Period {
  Period { citation: Citation { title: "1", section: "{section}" } }
}

pub fn new_year(year: Int) -> Date { Date.of(year, 1, 1) else panic("a test's years are valid") }

pub fn entry_in(rows: [Row], section: Period) -> Entry? {
  steps = rows.filter(row => cite(row.section) == section).map(row => Step {
    source: row.source.map(source => cite(source)),
    date: new_year(row.year),
    act: "Act {row.section}",
  })

  Entry(section.citation, try steps.map(step => step.date).max(), steps)
}

// Gathers what's behind section 1.
pub fn gather(rows: [Row]) -> Derivations { gather_by(section => entry_in(rows, section)) }

pub fn gather_by(ask: fn(Period) -> Entry?) -> Derivations {
  var search = Search(cite(1))
  while search.next_question() is some(question) {
    :steps(section) = question else panic("these tables have no parts to ask for")
    search.take_answer(:steps(ask(section), none, none))
  }

  search.finish()
}
