// Says what a lookup should find, given all of a table's rows. The program never holds those, so
// this is only for claims.
import ./chain { Cycle, OutOfOrder, is_cycle, is_out_of_order }
import ./citation { Citation }
import ./derivations { Derivations, Entry, Name, Route, Step }

// The steps in each citation's rows, in the order that the module gives them.
pub data WholeTable { rows: Map<Citation, List<Step>> }

// The citation if it has rows, or else the nearest provision that encloses it and has some. If
// there isn't one, it's the whole section.
pub spec fn WholeTable.nearest(self, citation: Citation) -> Citation {
  decreases citation.subsection.size

  if @rows.has(citation) { return citation }
  outer = citation.enclosing() else return citation
  @nearest(outer)
}

pub spec fn WholeTable.lacks(self, section: Citation) -> Bool { not @rows.has(@nearest(section)) }

pub spec fn WholeTable.steps(self, section: Citation) -> [Step] {
  @rows.get(@nearest(section)) else []
}

// Each section in the route came directly from the next.
pub spec fn WholeTable.is_route(self, route: [Citation]) -> Bool {
  every at in 1..route.size {
    any step in @steps(route[at - 1]) { step.source == route[at] }
  }
}

pub spec fn WholeTable.leads_back(self, start: Citation, section: Citation) -> Bool {
  any route: Route { route.joins(start, section) and @is_route(route.sections) }
}

// The name says which provision's rows hold the section's steps, so a reader can find them.
pub spec fn WholeTable.lists(self, name: Name) -> Bool { name.listed_as == @nearest(name.section) }

pub spec fn WholeTable.has_cycle(self, start: Citation, cycle: Cycle) -> Bool {
  sections = cycle.sections()
  sections.size > 1
    and sections.first() == sections.last()
    and @is_route(sections)
    and @leads_back(start, sections[0])
    and every name in cycle.names { @lists(name) }
}

pub spec fn WholeTable.is_out_of_order(self, start: Citation, fault: OutOfOrder) -> Bool {
  fault.date < fault.later_date
    and @lists(fault.section)
    and @lists(fault.later)
    and @leads_back(start, fault.section.section)
    and any later in @steps(fault.later.section) { later.date == fault.later_date }
    and any step in @steps(fault.section.section) {
      step.source == fault.source and step.date == fault.date
    }
}

// The answer has the citation's own rows, or is none if it has no rows.
pub spec fn WholeTable.gives(self, citation: Citation, answer: Entry?) -> Bool {
  entry = answer else return not @rows.has(citation)
  entry.listed_as == citation and @rows.get(citation) == entry.steps
}

pub spec fn WholeTable.agrees_with(
  self,
  entries: Map<Citation, Entry>,
  rowless: [Citation],
) -> Bool {
  every section, entry in entries { @gives(@nearest(section), entry) }
    and every section in rowless { @lacks(section) }
}

pub spec fn WholeTable.is_source_of(self, found: Derivations) -> Bool {
  @agrees_with(found.entries, found.rowless)
}

// Every section that the table leads back to has been gathered, with all of the table's steps.
pub proof fn every_branch_is_gathered(whole: WholeTable, found: Derivations, section: Citation) {
  require whole.is_source_of(found)
  claim found.has(section) == whole.leads_back(found.start, section)
  claim if found.has(section) { found.steps(section) == whole.steps(section) }

  prove every route: Route {
    if route.joins(found.start, section) and whole.is_route(route.sections) { found.has(section) }
  } by {
    route_is_gathered(whole, found, route.sections, route.sections.size - 1)
  }

  prove every route: Route {
    if found.is_route(route.sections) { whole.is_route(route.sections) }
  }
}

// The sections that are reported as not in the table are exactly those that it leads back to, and
// has no rows for.
pub proof fn missing_is_exact(whole: WholeTable, found: Derivations, section: Citation) {
  require whole.is_source_of(found)
  claim found.rowless.has(section)
    == (whole.leads_back(found.start, section) and whole.lacks(section))

  every_branch_is_gathered(whole, found, section)
}

pub proof fn faults_are_in_table(found: Derivations) {
  claim every whole: WholeTable {
    every cycle: Cycle {
      if whole.is_source_of(found) and is_cycle(found, cycle) {
        whole.has_cycle(found.start, cycle)
      }
    }
  } by {
    if whole.is_source_of(found) { every_branch_is_gathered(whole, found, cycle.sections()[0]) }
  }

  claim every whole: WholeTable {
    every fault: OutOfOrder {
      if whole.is_source_of(found) and is_out_of_order(found, fault) {
        whole.is_out_of_order(found.start, fault)
      }
    }
  } by {
    if whole.is_source_of(found) {
      every_branch_is_gathered(whole, found, fault.section.section)
    }
  }
}

proof fn route_is_gathered(whole: WholeTable, found: Derivations, route: [Citation], at: Int) {
  require whole.is_source_of(found) and whole.is_route(route) and route.first() == found.start
  require 0 <= at < route.size
  claim found.has(route[at])

  if at > 0 { route_is_gathered(whole, found, route, at - 1) }
}
