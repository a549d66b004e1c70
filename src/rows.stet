// Says what periods a table's rows make. Like whole_table.stet, this is only for claims.
import time { Date }
import ./citation { Citation }
import ./derivations { Step }
import ./period { Period }

// A row whose source is `vacated`.
pub data VacatingRow { citation: Citation, date: Date }

// Each citation's steps are in the order that the module gives them.
pub data Rows { steps: Map<Citation, List<Step>>, vacatings: List<VacatingRow> }

pub spec fn Rows.is_vacated(self, citation: Citation, date: Date) -> Bool {
  opaque

  any row in @vacatings {
    row.date == date and (citation == row.citation or citation.is_inside(row.citation))
  }
}

// Each end of the period is a vacating, and there's none between them.
pub spec fn Rows.is_period(self, period: Period) -> Bool {
  opaque

  (period.span.began is not some(began) or @is_vacated(period.citation, began))
    and (period.span.until is not some(until) or @is_vacated(period.citation, until))
    and every date: Date {
      if @is_vacated(period.citation, date) {
        not (period.span.has(date) and period.span.has_day_before(date))
      }
    }
}

pub spec fn Rows.is_last_period(self, period: Period) -> Bool {
  @is_period(period) and period.span.until is none
}

// The steps in the citation's own rows that are dated within the span.
pub spec fn Rows.own_steps(self, period: Period) -> [Step] {
  opaque

  (@steps.get(period.citation) else []).filter(step => period.span.has(step.date))
}

pub spec fn Rows.has_steps(self, period: Period) -> Bool { not @own_steps(period).is_empty() }

// The enclosing provision's own period didn't begin earlier than this one.
pub spec fn Rows.may_follow(self, period: Period, outer: Citation) -> Bool {
  period.span.began is not some(began) or @is_vacated(outer, began)
}

pub proof fn Rows.has_one_last_period(self, a: Period, b: Period) {
  require @is_last_period(a) and @is_last_period(b) and a.citation == b.citation
  claim a == b
}

pub proof fn Rows.vacates_inside(self, outer: Citation, inner: Citation, date: Date) {
  require @is_vacated(outer, date) and inner.is_inside(outer)
  claim @is_vacated(inner, date)
}
