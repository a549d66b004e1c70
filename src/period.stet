// Vacatings cut a provision's history into periods, and each counts as a provision of its own.
import time { Date }

// The days from one vacating up to the next, whose own day is left out. An end is none if there's
// no vacating on that side.
pub data Span { began: Date? = none, until: Date? = none }

pub fn Span.has(self, date: Date) -> Bool {
  (@began is not some(began) or began <= date) and (@until is not some(until) or date < until)
}

pub fn Span.has_day_before(self, date: Date) -> Bool {
  (@began is not some(began) or began < date) and (@until is not some(until) or date <= until)
}

// The vacating that began a period. It's shared if the enclosing provision's period began that day
// too.
pub data Vacating { date: Date, act: Text, is_shared: Bool }
