// The lemmas behind the claims about a whole table.
part of whole_table

pub proof fn WholeTable.reaches_start(self, start: Period) {
  claim @reaches(start, start)

  reaches_by(self, start, Route { sections: [start] })
}

// A lookup that comes to a mention also comes to its provision, and to the parts that it brings in.
pub proof fn WholeTable.reaches_further(self, start: Period, section: Period, mention: Mention) {
  require @reaches(start, section) and @has_mention(start, section, mention)
  claim @reaches(start, mention.provision) by {
    reaches_next(self, start, section, mention.provision)
  }

  claim every one in @brought_in(mention) { @reaches(start, one.section) }
}

proof fn reaches_next(whole: WholeTable, start: Period, section: Period, next: Period) {
  require whole.reaches(start, section) and whole.leads_to(start, section, next)
  claim whole.reaches(start, next)

  prove every route: Route {
    if route.joins(start, section) and whole.is_way(start, route.sections) {
      whole.reaches(start, next)
    }
  } by {
    reaches_by(whole, start, Route { sections: route.sections + [next] })
  }
}

proof fn reaches_by(whole: WholeTable, start: Period, route: Route) {
  require route.sections.first() == start and whole.is_way(start, route.sections)
  claim whole.reaches(start, route.sections[route.sections.size - 1])
}

proof fn way_is_gathered(whole: WholeTable, found: Derivations, way: [Period], at: Int) {
  require whole.is_source_of(found)
    and whole.is_way(found.start, way)
    and way.first() == found.start
  require 0 <= at < way.size
  claim found.has(way[at])

  if at > 0 {
    way_is_gathered(whole, found, way, at - 1)
    prove every mention: Mention {
      if whole.has_mention(found.start, way[at - 1], mention) {
        found.has_mention(mention) and found.has(mention.provision)
      }
    }
  }
}

proof fn mentions_are_gathered(whole: WholeTable, found: Derivations, mention: Mention) {
  require whole.is_source_of(found)
  claim found.has_mention(mention) == whole.is_mentioned(found.start, mention)

  prove every section: Period {
    found.has(section) == whole.reaches(found.start, section)
      and if found.has(section) { found.steps(section) == whole.steps(section) } else { true }
  } by {
    every_branch_is_gathered(whole, found, section)
  }

  prove whole.reaches(found.start, found.start)
}

proof fn part_is_listed(whole: WholeTable, mention: Mention, one: Part) {
  require whole.brought_in(mention).has(one)
  claim whole.rows.has_steps(one.section) and whole.nearest(one.section) == one.section
  claim spans(one, whole.steps(one.section))
  claim one.section.citation.is_inside(mention.provision.citation)
    and whole.rows.is_period(one.section)

  prove whole.parts.get(mention.provision.citation) is some(listed) and listed.has(one)
}

pub proof fn faults_are_in_table(found: Derivations) {
  claim every whole: WholeTable {
    every cycle: Cycle {
      if whole.is_source_of(found) and is_cycle(found, cycle) {
        whole.has_cycle(found.start, cycle)
      }
    }
  }

  claim every whole: WholeTable {
    every fault: OutOfOrder {
      if whole.is_source_of(found) and is_out_of_order(found, fault) {
        whole.is_out_of_order(found.start, fault)
      }
    }
  } by {
    if whole.is_source_of(found) and is_out_of_order(found, fault) {
      dates_are_in_table(whole, found, fault)
    }
  }
}

proof fn dates_are_in_table(whole: WholeTable, found: Derivations, fault: OutOfOrder) {
  require whole.is_source_of(found) and is_out_of_order(found, fault)
  claim whole.is_out_of_order(found.start, fault)

  spec mention = Mention { provision: fault.source, date: fault.date }
  every_branch_is_gathered(whole, found, fault.section.section)
  prove found.has_mention(mention)
  prove every one in whole.brought_in(mention) {
    whole.nearest(one.section) == one.section
      and any later in whole.steps(one.section) { later.date == one.newest }
  } by {
    part_is_listed(whole, mention, one)
  }
}

pub proof fn WholeTable.steps_are_within(self, section: Period) {
  claim every step in @steps(section) { section.span.has(step.date) }
}

pub proof fn WholeTable.mention_is_dated(self, found: Derivations, mention: Mention) {
  require @is_source_of(found) and found.has_mention(mention)
  claim @is_dated(mention)
}

spec fn is_due(rows: Rows, mention: Mention, section: Period) -> Bool {
  section.citation.is_inside(mention.provision.citation)
    and rows.is_period(section)
    and rows.has_steps(section)
    and if mention.date is some(date) {
      section.span.has_day_before(date) and any step in rows.own_steps(section) { step.date < date }
    } else {
      section.span.until is none
    }
}

proof fn part_is_due(whole: WholeTable, mention: Mention, one: Part) {
  require whole.brought_in(mention).has(one)
  claim is_due(whole.rows, mention, one.section)

  part_is_listed(whole, mention, one)
}

proof fn due_part_is_brought_in(whole: WholeTable, mention: Mention, section: Period) {
  require whole.is_dated(mention) and is_due(whole.rows, mention, section)
  claim whole.brings_in(mention, section)

  spec listed = whole.parts.get(mention.provision.citation) else []
  prove any one in listed { one.section == section }
  prove every one in listed {
    if one.section == section { whole.brought_in(mention).has(one) }
  } by {
    prove spans(one, whole.rows.own_steps(section))
    prove section.span.has(one.oldest)
    mention.brings_in_by_date(one)
    if mention.provision.span.began is some(began) {
      whole.rows.vacates_inside(mention.provision.citation, section.citation, began)
    }

    prove mention.provision.span.has(one.oldest)
    prove whole.parts_of(mention.provision).has(one)
  }
}
