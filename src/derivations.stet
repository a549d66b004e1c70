// The part of the derivation table that one lookup has read.
part search

import time { Date }
import ./citation { Citation }
import ./parts { Mention, Part, Parts, Tally }
import ./whole_table { WholeTable }

// An act made a section from the source. A step with no source is an original enactment.
pub data Step { source: Citation?, date: Date, act: Text }

pub fn Step.mention(self) -> Mention? { Mention { provision: try @source, date: @date } }

// The steps that made one section, which is dated by the newest of them. For a subsection with no
// rows of its own, `listed_as` is the enclosing provision that they're taken from.
pub type Entry {
  pub readonly listed_as: Citation,
  pub readonly dated: Date,
  pub readonly steps: List<Step>,
}
  claim every step in @steps { step.date <= @dated }
  claim any step in @steps { step.date == @dated }

pub fn Entry.new(listed_as: Citation, dated: Date, take steps: List<Step>) -> Entry {
  proved require every step in steps { step.date <= dated }
  proved require any step in steps { step.date == dated }

  Entry { listed_as, dated, steps }
}

// `rowless` has the sections that the lookup reached, but that have no rows to follow. `parts` only
// has the provisions that bring some in.
pub type Derivations {
  pub readonly start: Citation,
  pub readonly entries: Map<Citation, Entry>,
  pub readonly rowless: List<Citation>,
  pub readonly parts: Map<Citation, Parts>,
}
  // No branch is dropped.
  claim @entries.has(@start) or @rowless.has(@start)
  claim every _, entry in @entries {
    every step in entry.steps {
      if step.source is some(source) { @entries.has(source) or @rowless.has(source) }
    }
  }

  // Each section is here once, and only if the start leads back to it.
  claim every section in @rowless {
    not @entries.has(section) and @rowless.count_of(section) == 1
  }
  claim every section: Citation {
    if @entries.has(section) or @rowless.has(section) { leads_back(@entries, @start, section) }
  }

// A section that isn't in the table has no steps.
pub fn Derivations.steps(self, section: Citation) -> [Step] {
  from self
  claim if @entries.get(section) is some(entry) { result == entry.steps } else { result.is_empty() }

  if @entries.get(section) is some(entry) { entry.steps } else { [] }
}

pub fn Derivations.brought_in(self, mention: Mention) -> [Part] {
  from self

  if @parts.get(mention.provision) is some(parts) { parts.brought_in(mention) } else { [] }
}

pub fn Derivations.brings_in_parts(self, mention: Mention) -> Bool {
  not @brought_in(mention).is_empty()
}

// The mention leads nowhere, so it's marked as not in the table.
pub fn Derivations.is_gap(self, mention: Mention) -> Bool {
  not @entries.has(mention.provision) and not @brings_in_parts(mention)
}

// A section with no rows may bring in parts at one step, and still be missing at an older one.
pub fn Derivations.missing(self) -> List<Citation> {
  var gaps = Set<Citation>()
  if @is_gap(Mention { provision: @start }) { gaps.add(@start) }
  for _, entry in @entries {
    for step in entry.steps {
      if step.mention() is some(mention) and @is_gap(mention) { gaps.add(mention.provision) }
    }
  }

  @rowless.filter(section => gaps.has(section))
}

// `listed_as` has the provision whose rows the section takes, or none if it isn't in the table.
pub data Name { section: Citation, listed_as: Citation? }

Name is Shown {
  fn text(self) -> Text {
    listed_as = @listed_as else return "{@section} [not in the table]"
    if listed_as == @section { "{listed_as}" } else { "{@section} [part of {listed_as}]" }
  }
}

pub fn Derivations.name(self, section: Citation) -> Name {
  Name { section, listed_as: @entries.get(section)?.listed_as }
}

pub spec fn Derivations.has(self, section: Citation) -> Bool {
  @entries.has(section) or @rowless.has(section)
}

pub spec fn Derivations.derives(self, section: Citation, source: Citation) -> Bool {
  derives_in(@entries, section, source)
}

// Each section in the route came directly from the next.
pub spec fn Derivations.is_route(self, route: [Citation]) -> Bool { is_route_in(@entries, route) }

spec fn derives_in(entries: Map<Citation, Entry>, section: Citation, source: Citation) -> Bool {
  entries.get(section) is some(entry) and any step in entry.steps { step.source == source }
}

spec fn is_route_in(entries: Map<Citation, Entry>, route: [Citation]) -> Bool {
  every at in 1..route.size { derives_in(entries, route[at - 1], route[at]) }
}

// Unlike a list in code, this may be of any length.
pub spec data Route { sections: List<Citation> }

pub spec fn Route.joins(self, first: Citation, last: Citation) -> Bool {
  @sections.first() == first and @sections.last() == last
}

spec fn leads_back(entries: Map<Citation, Entry>, start: Citation, section: Citation) -> Bool {
  any route: Route {
    route.joins(start, section) and is_route_in(entries, route.sections)
  }
}

proof fn leads_back_by(entries: Map<Citation, Entry>, start: Citation, route: Route) {
  require route.sections.first() == start and is_route_in(entries, route.sections)
  claim leads_back(entries, start, route.sections[route.sections.size - 1])
}

proof fn leads_back_further(
  entries: Map<Citation, Entry>,
  start: Citation,
  section: Citation,
  source: Citation,
) {
  require leads_back(entries, start, section) and derives_in(entries, section, source)
  claim leads_back(entries, start, source)

  prove every route: Route {
    if route.joins(start, section) and is_route_in(entries, route.sections) {
      leads_back(entries, start, source)
    }
  } by {
    leads_back_by(entries, start, Route { sections: route.sections + [source] })
  }
}

// A set that has the start, and follows each step from its own sections, has every entry.
pub proof fn Derivations.closed_set_has(self, sections: Set<Citation>, section: Citation) {
  require sections.has(@start) and @entries.has(section)
  require every one in sections {
    every step in @steps(one) {
      if step.source is some(source) and @entries.has(source) { sections.has(source) }
    }
  }

  claim sections.has(section)

  prove every route: Route {
    if route.joins(@start, section) and @is_route(route.sections) { sections.has(section) }
  } by {
    prove every at in 0..route.sections.size { sections.has(route.sections[at]) }
  }
}
