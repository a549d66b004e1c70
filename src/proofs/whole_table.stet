// The lemmas behind the claims about a whole table.
part of whole_table

pub proof fn WholeTable.reaches_start(self, start: Period) {
  claim @reaches(start, start)

  reaches_by(self, start, Route { periods: [start] })
}

// A lookup that comes to a mention also comes to its period, and to the parts that it brings in.
pub proof fn WholeTable.reaches_further(self, start: Period, period: Period, mention: Mention) {
  require @reaches(start, period) and @has_mention(start, period, mention)
  claim @reaches(start, mention.period) by { reaches_next(self, start, period, mention.period) }

  claim every one in @brought_in(mention) { @reaches(start, one.period) }
}

proof fn reaches_next(whole: WholeTable, start: Period, period: Period, next: Period) {
  require whole.reaches(start, period) and whole.leads_to(start, period, next)
  claim whole.reaches(start, next)

  prove every route: Route {
    if route.joins(start, period) and whole.is_way(start, route.periods) {
      whole.reaches(start, next)
    }
  } by {
    reaches_by(whole, start, Route { periods: route.periods + [next] })
  }
}

proof fn reaches_by(whole: WholeTable, start: Period, route: Route) {
  require route.periods.first() == start and whole.is_way(start, route.periods)
  claim whole.reaches(start, route.periods[route.periods.size - 1])
}

proof fn way_is_gathered(whole: WholeTable, derivations: Derivations, way: [Period], at: Int) {
  require whole.is_source_of(derivations)
    and whole.is_way(derivations.start, way)
    and way.first() == derivations.start
  require 0 <= at < way.size
  claim derivations.has(way[at])

  if at > 0 {
    way_is_gathered(whole, derivations, way, at - 1)
    prove every mention: Mention {
      if whole.has_mention(derivations.start, way[at - 1], mention) {
        derivations.has_mention(mention) and derivations.has(mention.period)
      }
    }
  }
}

proof fn mentions_are_gathered(whole: WholeTable, derivations: Derivations, mention: Mention) {
  require whole.is_source_of(derivations)
  claim derivations.has_mention(mention) == whole.is_mentioned(derivations.start, mention)

  prove every period: Period {
    derivations.has(period) == whole.reaches(derivations.start, period)
      and if derivations.has(period) {
        derivations.steps(period) == whole.steps(period)
      } else {
        true
      }
  } by {
    every_branch_is_gathered(whole, derivations, period)
  }

  prove whole.reaches(derivations.start, derivations.start)
}

proof fn part_is_listed(whole: WholeTable, mention: Mention, one: Part) {
  require whole.brought_in(mention).has(one)
  claim whole.rows.has_steps(one.period) and whole.nearest(one.period) == one.period
  claim spans(one, whole.steps(one.period))
  claim one.period.citation.is_inside(mention.period.citation) and whole.rows.is_period(one.period)

  prove whole.parts.get(mention.period.citation) is some(listed) and listed.has(one)
}

pub proof fn faults_are_in_table(derivations: Derivations) {
  claim every whole: WholeTable {
    every cycle: Cycle {
      if whole.is_source_of(derivations) and is_cycle(derivations, cycle) {
        whole.has_cycle(derivations.start, cycle)
      }
    }
  }

  claim every whole: WholeTable {
    every fault: OutOfOrder {
      if whole.is_source_of(derivations) and is_out_of_order(derivations, fault) {
        whole.is_out_of_order(derivations.start, fault)
      }
    }
  } by {
    if whole.is_source_of(derivations) and is_out_of_order(derivations, fault) {
      dates_are_in_table(whole, derivations, fault)
    }
  }
}

proof fn dates_are_in_table(whole: WholeTable, derivations: Derivations, fault: OutOfOrder) {
  require whole.is_source_of(derivations) and is_out_of_order(derivations, fault)
  claim whole.is_out_of_order(derivations.start, fault)

  spec mention = Mention { period: fault.source, date: fault.date }
  every_branch_is_gathered(whole, derivations, fault.derived.period)
  prove derivations.has_mention(mention)
  prove every one in whole.brought_in(mention) {
    whole.nearest(one.period) == one.period
      and any later in whole.steps(one.period) { later.date == one.newest }
  } by {
    part_is_listed(whole, mention, one)
  }
}

pub proof fn WholeTable.steps_are_within(self, period: Period) {
  claim every step in @steps(period) { period.span.has(step.date) }
}

pub proof fn WholeTable.mention_is_dated(self, derivations: Derivations, mention: Mention) {
  require @is_source_of(derivations) and derivations.has_mention(mention)
  claim @is_dated(mention)
}

spec fn is_due(rows: Rows, mention: Mention, period: Period) -> Bool {
  period.citation.is_inside(mention.period.citation)
    and rows.is_period(period)
    and rows.has_steps(period)
    and if mention.date is some(date) {
      period.span.has_day_before(date) and any step in rows.own_steps(period) { step.date < date }
    } else {
      period.span.until is none
    }
}

proof fn part_is_due(whole: WholeTable, mention: Mention, one: Part) {
  require whole.brought_in(mention).has(one)
  claim is_due(whole.rows, mention, one.period)

  part_is_listed(whole, mention, one)
}

proof fn due_part_is_brought_in(whole: WholeTable, mention: Mention, period: Period) {
  require whole.is_dated(mention) and is_due(whole.rows, mention, period)
  claim whole.brings_in(mention, period)

  spec listed = whole.parts.get(mention.period.citation) else []
  prove any one in listed { one.period == period }
  prove every one in listed {
    if one.period == period { whole.brought_in(mention).has(one) }
  } by {
    prove spans(one, whole.rows.own_steps(period))
    prove period.span.has(one.oldest)
    mention.brings_in_by_date(one)
    if mention.period.span.began is some(began) {
      whole.rows.vacates_inside(mention.period.citation, period.citation, began)
    }

    prove mention.period.span.has(one.oldest)
    prove whole.parts_of(mention.period).has(one)
  }
}
