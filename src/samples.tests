// Small tables for tests, in which section n is "1 § n" and a date is the first day of a year.
import time { Date }
import ./citation { Citation }
import ./derivations { Derivations, Entry, Search, Step }
import ./parts { Mention, Part }
import ./period { Period, Span }

// Few sections and years, so that generated rows often share them.
pub type Section = Int where 1 <= it <= 6
pub type Year = Int where 1950 <= it <= 1953
pub data Row { section: Section, source: Section?, year: Year }

pub fn row(section: Section, source: Section?, year: Year) -> Row { Row { section, source, year } }

pub fn cite(section: Int) -> Period {
  Period { citation: Citation { title: "1", section: "{section}" } }
}

pub fn new_year(year: Int) -> Date { Date.of(year, 1, 1) else panic("a test's years are valid") }

pub fn part_of_1(position: Int, first: Int, second: Int, until: Int? = none) -> Part {
  Part {
    period: Period {
      citation: Citation { ..cite(1).citation, subsection: "({position})" },
      span: Span { until: until.map(year => new_year(year)) },
    },
    position,
    oldest: new_year(min(first, second)),
    newest: new_year(max(first, second)),
  }
}

// The years of two steps, and of the eve of a vacating, which is moved up to the later step's.
pub data PartYears { first: Year, second: Year, last: Year? }

// The parts are oldest first.
pub fn parts_of_1(years: [PartYears]) -> List<Part> {
  List
    .filled_by(years.size, at => {
      one = years[at]
      until = one.last.map(last => max(last, max(one.first, one.second)) + 1)
      part_of_1(at, one.first, one.second, until)
    })
    .sorted_by(one => one.oldest)
}

pub fn source_in(year: Int) -> Mention { Mention { period: cite(1), date: new_year(year) } }

pub fn entry_in(rows: [Row], period: Period) -> Entry? {
  steps = rows.filter(row => cite(row.section) == period).map(row => Step {
    source: row.source.map(source => cite(source)),
    date: new_year(row.year),
    act: "Act {row.section}",
  })

  Entry(period.citation, try steps.map(step => step.date).max(), steps)
}

// Gathers what's behind section 1.
pub fn gather(rows: [Row]) -> Derivations { gather_by(period => entry_in(rows, period)) }

pub fn gather_by(ask: fn(Period) -> Entry?) -> Derivations {
  var search = Search(cite(1))
  while search.next_question() is some(question) {
    :steps(period) = question else panic("these tables have no parts to ask for")
    search.take_answer(:steps(ask(period), none, none))
  }

  search.finish()
}
