// Vacatings cut a provision's history into periods, and each counts as a provision of its own.
import time { Date }
import ./citation { Citation }

// The days from one vacating up to the next, whose own day is left out. An end is none if there's
// no vacating on that side.
pub data Span { began: Date? = none, until: Date? = none }

pub fn Span.has(self, date: Date) -> Bool {
  (@began is not some(began) or began <= date) and (@until is not some(until) or date < until)
}

pub fn Span.has_day_before(self, date: Date) -> Bool {
  (@began is not some(began) or began < date) and (@until is not some(until) or date <= until)
}

pub data Period { citation: Citation, span: Span = Span {} }

Period is Shown {
  fn text(self) -> Text {
    until = @span.until else return @citation.text()
    "{@citation} [until {until}]"
  }
}

// The same days of the provision that this one is directly part of, or none for a whole section.
pub fn Period.widened(self) -> Period? {
  Period { citation: try @citation.enclosing(), span: @span }
}

// The vacating that began a period. It's shared if the enclosing provision's period began that day
// too.
pub data Vacating { date: Date, act: Text, is_shared: Bool }
