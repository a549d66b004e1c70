// Says what a lookup should find, given all of a table's rows. The program never holds those, so
// this is only for claims.
part proofs/whole_table

import time { Date }
import ./chains { Chains, Cycle, OutOfOrder, is_cycle, is_out_of_order }
import ./citation { Citation }
import ./derivations { Answer, Derivations, Entry, Name, Question, Route, Step }
import ./parts { Mention, Part, Parts }
import ./period { Period, Vacating }
import ./rows { Rows }
import ./table_file { NewestRow }

// The rows up to the as-of date, each citation's parts in the order that the module gives them, and
// the row that it names as the newest.
pub type WholeTable {
  pub readonly rows: Rows,
  pub readonly parts: Map<Citation, List<Part>>,
  pub readonly newest: NewestRow?,
}
  claim lists_each_part(@rows, @parts) and dates_each_source(@rows)

// A step's source is the period that it was in on the day before the step.
spec fn dates_each_source(rows: Rows) -> Bool {
  opaque

  every _, steps in rows.steps {
    every step in steps {
      if step.source is some(source) {
        rows.is_period(source) and source.span.has_day_before(step.date)
      }
    }
  }
}

// A provision's parts are the periods inside it that have steps, with the dates of those steps.
spec fn lists_each_part(rows: Rows, parts: Map<Citation, List<Part>>) -> Bool {
  opaque

  every outer, listed in parts {
    every one in listed {
      one.period.citation.is_inside(outer)
        and rows.is_period(one.period)
        and spans(one, rows.own_steps(one.period))
    }
  }
    and every outer: Citation {
      every inner: Period {
        if inner.citation.is_inside(outer) and rows.is_period(inner) and rows.has_steps(inner) {
          parts.get(outer) is some(listed) and any one in listed { one.period == inner }
        }
      }
    }
}

spec fn spans(one: Part, steps: [Step]) -> Bool {
  every step in steps { one.oldest <= step.date <= one.newest }
    and any step in steps { step.date == one.oldest }
    and any step in steps { step.date == one.newest }
}

// The period if it has steps, or else the same span of the nearest provision that encloses it and
// has some then. If there isn't one that it may follow, it's the widest that it could have.
pub spec fn WholeTable.nearest(self, period: Period) -> Period {
  claim result.span == period.span
  decreases period.citation.subsection.size

  if @rows.has_steps(period) { return period }
  outer = period.widened() else return period
  if @rows.may_follow(period, outer.citation) { @nearest(outer) } else { period }
}

pub spec fn WholeTable.lacks(self, period: Period) -> Bool { not @rows.has_steps(@nearest(period)) }

pub spec fn WholeTable.steps(self, period: Period) -> [Step] { @rows.own_steps(@nearest(period)) }

// Each period in the route came directly from the next.
pub spec fn WholeTable.is_route(self, route: [Period]) -> Bool {
  every at in 1..route.size {
    any step in @steps(route[at - 1]) { step.source == route[at] }
  }
}

pub spec fn WholeTable.parts_of(self, period: Period) -> [Part] {
  opaque

  (@parts.get(period.citation) else []).filter(one => period.span.has(one.oldest))
}

pub spec fn WholeTable.older_parts(self, mention: Mention) -> [Part] {
  @parts_of(mention.period).filter(one => mention.is_after(one.oldest))
}

pub spec fn WholeTable.brought_in(self, mention: Mention) -> [Part] {
  @older_parts(mention).filter(one => mention.brings_in(one))
}

pub spec fn WholeTable.brings_in(self, mention: Mention, period: Period) -> Bool {
  any one in @brought_in(mention) { one.period == period }
}

// The mention is the citation that was asked for, or the source of one of the period's steps.
pub spec fn WholeTable.has_mention(self, start: Period, period: Period, mention: Mention) -> Bool {
  (period == start and mention == Mention { period: start })
    or any step in @steps(period) { step.mention() == mention }
}

// The next period is one of this one's sources, or a part that's brought in at this one.
pub spec fn WholeTable.leads_to(self, start: Period, period: Period, next: Period) -> Bool {
  any mention: Mention {
    @has_mention(start, period, mention) and (next == mention.period or @brings_in(mention, next))
  }
}

// A lookup of the start comes to the period, in one of its chains.
pub spec fn WholeTable.reaches(self, start: Period, period: Period) -> Bool {
  opaque

  any route: Route { route.joins(start, period) and @is_way(start, route.periods) }
}

pub spec fn WholeTable.is_way(self, start: Period, way: [Period]) -> Bool {
  every at in 1..way.size { @leads_to(start, way[at - 1], way[at]) }
}

pub spec fn WholeTable.is_mentioned(self, start: Period, mention: Mention) -> Bool {
  any period: Period {
    @reaches(start, period) and @has_mention(start, period, mention)
  }
}

// The name says which provision's rows hold the period's steps, so a reader can find them.
pub spec fn WholeTable.lists(self, name: Name) -> Bool {
  name.listed_as == @nearest(name.period).citation
}

pub spec fn WholeTable.has_cycle(self, start: Period, cycle: Cycle) -> Bool {
  periods = cycle.periods()
  periods.size > 1
    and periods.first() == periods.last()
    and @is_route(periods)
    and @reaches(start, periods[0])
    and every name in cycle.names { @lists(name) }
}

pub spec fn WholeTable.is_out_of_order(self, start: Period, fault: OutOfOrder) -> Bool {
  fault.date < fault.later_date
    and @lists(fault.derived)
    and @lists(fault.later)
    and (fault.later.period == fault.source
      or @brings_in(Mention { period: fault.source, date: fault.date }, fault.later.period))
    and @reaches(start, fault.derived.period)
    and any later in @steps(fault.later.period) { later.date == fault.later_date }
    and any step in @steps(fault.derived.period) {
      step.source == fault.source and step.date == fault.date
    }
}

// The entry has the citation's own steps in the span, or is none if there aren't any.
pub spec fn WholeTable.gives(self, period: Period, given: Entry?) -> Bool {
  entry = given else return not @rows.has_steps(period)
  entry.listed_as == period.citation and @rows.own_steps(period) == entry.steps
}

// The vacating says rightly whether the enclosing provision was vacated on the span's first day.
pub spec fn WholeTable.begins(self, period: Period, given: Vacating?) -> Bool {
  vacating = given else return period.span.began is none
  outer = period.citation.enclosing() else return true
  period.span.began == vacating.date
    and vacating.is_shared == @rows.is_vacated(outer, vacating.date)
}

pub spec fn WholeTable.answers(self, question: Question, answer: Answer) -> Bool {
  match question {
    :steps(period) => answer is :steps(entry, oldest, vacating)
      and @gives(period, entry)
      and @begins(period, vacating)
      and @has_no_older_part(period, oldest)
    :parts(asked) =>
      answer is :parts(period, parts) and period == asked and parts.all == @parts_of(asked)
  }
}

// If there's no date, the period has no parts at all.
pub spec fn WholeTable.has_no_older_part(self, period: Period, oldest: Date?) -> Bool {
  every one in @parts_of(period) { oldest is some(date) and date <= one.oldest }
}

pub spec fn WholeTable.agrees_with(
  self,
  entries: Map<Period, Entry>,
  rowless: [Period],
  parts: Map<Period, Parts>,
) -> Bool {
  every period, entry in entries { @gives(@nearest(period), entry) }
    and every period in rowless { @lacks(period) }
    and every period, held in parts { held.all == @parts_of(period) }
}

// The lookup has the table's rows for just the periods that it reaches, and the parts that they
// bring in.
pub spec fn WholeTable.is_source_of(self, derivations: Derivations) -> Bool {
  opaque

  @rows.is_last_period(derivations.start)
    and @agrees_with(derivations.entries, derivations.rowless, derivations.parts)
    and every period: Period {
      if derivations.has(period) { @reaches(derivations.start, period) }
    }
    and every mention: Mention {
      if derivations.has_mention(mention) {
        derivations.older_parts(mention) == @older_parts(mention)
          and derivations.brought_in(mention) == @brought_in(mention)
          and every one in @brought_in(mention) { derivations.has(one.period) }
      }
    }
}

// The mention has the period that its provision was in on the day before, or else its last.
pub spec fn WholeTable.is_dated(self, mention: Mention) -> Bool {
  date = mention.date else return @rows.is_last_period(mention.period)
  @rows.is_period(mention.period) and mention.period.span.has_day_before(date)
}

// The citation asked for brings in the last period of each of its parts. A source brings in the
// period that each was in on the day before, if that has an older step.
pub proof fn the_right_parts_are_brought_in(whole: WholeTable, mention: Mention, period: Period) {
  require whole.is_dated(mention)
  claim whole.brings_in(mention, period)
    == (period.citation.is_inside(mention.period.citation)
      and whole.rows.is_period(period)
      and whole.rows.has_steps(period)
      and if mention.date is some(date) {
        period.span.has_day_before(date)
          and any step in whole.rows.own_steps(period) { step.date < date }
      } else {
        period.span.until is none
      })

  prove if whole.brings_in(mention, period) { is_due(whole.rows, mention, period) } by {
    prove every one in whole.brought_in(mention) { is_due(whole.rows, mention, one.period) } by {
      part_is_due(whole, mention, one)
    }
  }

  if is_due(whole.rows, mention, period) { due_part_is_brought_in(whole, mention, period) }
}

// Every period that the lookup reaches has been gathered, with all of the table's steps.
pub proof fn every_branch_is_gathered(whole: WholeTable, derivations: Derivations, period: Period) {
  require whole.is_source_of(derivations)
  claim derivations.has(period) == whole.reaches(derivations.start, period)
  claim if derivations.has(period) { derivations.steps(period) == whole.steps(period) }

  prove every route: Route {
    if route.joins(derivations.start, period) and whole.is_way(derivations.start, route.periods) {
      derivations.has(period)
    }
  } by {
    way_is_gathered(whole, derivations, route.periods, route.periods.size - 1)
  }
}

// The periods that are reported as not in the table are exactly those that have no rows to follow,
// and that are mentioned somewhere without bringing in a part.
pub proof fn missing_is_exact(whole: WholeTable, chains: Chains, period: Period) {
  require whole.is_source_of(chains.derivations)
  claim chains.missing.has(period)
    == (whole.lacks(period) and any mention: Mention {
      mention.period == period
        and whole.is_mentioned(chains.derivations.start, mention)
        and whole.brought_in(mention).is_empty()
    })

  spec derivations = chains.derivations
  prove every mention: Mention {
    derivations.has_mention(mention) == whole.is_mentioned(derivations.start, mention)
  } by {
    mentions_are_gathered(whole, derivations, mention)
  }
}

// Going back from a source into a part that it brings in, no step is later than the one before it.
pub proof fn dates_never_advance_into_parts(
  whole: WholeTable,
  chains: Chains,
  period: Period,
  step: Step,
  inner: Period,
  next: Step,
) {
  require whole.is_source_of(chains.derivations) and whole.reaches(chains.derivations.start, period)
  require whole.steps(period).has(step) and whole.steps(inner).has(next)
  require step.mention() is some(mention) and whole.brings_in(mention, inner)
  claim next.date <= step.date

  every_branch_is_gathered(whole, chains.derivations, period)
  chains.parts_are_no_later(period, step)
  prove every mention: Mention {
    every one in whole.brought_in(mention) {
      if one.period == inner { next.date <= one.newest }
    }
  } by {
    part_is_listed(whole, mention, one)
  }
}
