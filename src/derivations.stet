// The part of the derivation table that one lookup has read.
import time { Date }
import ./citation { Citation }

// An act made a section from the source. A step with no source is an original enactment.
pub data Step { source: Citation?, date: Date, act: Text }

// The steps that made one section, which is dated by the newest of them. For a subsection with no
// rows of its own, `listed_as` is the enclosing provision that they're taken from.
pub type Entry {
  pub readonly listed_as: Citation,
  pub readonly dated: Date,
  pub readonly steps: List<Step>,
}
  claim every step in @steps { step.date <= @dated }
  claim any step in @steps { step.date == @dated }

pub fn Entry.new(listed_as: Citation, dated: Date, take steps: List<Step>) -> Entry {
  proved require every step in steps { step.date <= dated }
  proved require any step in steps { step.date == dated }

  Entry { listed_as, dated, steps }
}

// `missing` has the sections that the lookup reached, but that aren't in the table.
pub type Derivations {
  pub readonly start: Citation,
  pub readonly entries: Map<Citation, Entry>,
  pub readonly missing: List<Citation>,
}
  // No branch is dropped.
  claim @entries.has(@start) or @missing.has(@start)
  claim every _, entry in @entries {
    every step in entry.steps {
      if step.source is some(source) { @entries.has(source) or @missing.has(source) }
    }
  }

  // Each section is here once, and only if the start leads back to it.
  claim every section in @missing {
    not @entries.has(section) and @missing.count_of(section) == 1
  }
  claim every section: Citation {
    if @entries.has(section) or @missing.has(section) { leads_back(@entries, @start, section) }
  }

// Looks up `start` and each section behind it once, so it ends even if they form a cycle. `ask`
// returns none for a citation that has no rows.
pub fn Derivations.gather<E>(start: Citation, ask: fn(Citation) -> Entry? fails E) -> Derivations {
  claim if succeeds { result.start == start }

  var entries = Map<Citation, Entry>(), found = Set.of([start]), waiting: List<Citation> = [start]
  var missing = List<Citation>()
  proof leads_back_by(entries, start, Route { sections: [start] })
  while waiting.pop() is some(section) {
    invariant found.has(start) and is_split_among(found, waiting, entries, missing)
    invariant every one in found { leads_back(entries, start, one) }
    invariant every _, done in entries { has_sources(found, done.steps) }

    entry = nearest_entry(section, ask) else {
      missing.push(section)
      continue
    }

    entries[section] = entry
    for at, step in entries[section].steps {
      invariant found.has(start) and is_split_among(found, waiting, entries, missing)
      invariant every one in found { leads_back(entries, start, one) }
      invariant every key, done in entries {
        has_sources(found, if key == section { done.steps[..at] } else { done.steps })
      }

      if step.source is some(source) and not found.has(source) {
        proof leads_back_further(entries, start, section, source)
        found.add(source)
        waiting.push(source)
      }
    }
  }

  Derivations { start, entries, missing }
}

// Each section that's been found is in just one of the other three, and they have no others.
spec fn is_split_among(
  found: Set<Citation>,
  waiting: [Citation],
  entries: Map<Citation, Entry>,
  missing: [Citation],
) -> Bool {
  every one: Citation {
    waiting.count_of(one) + missing.count_of(one) + (if entries.has(one) { 1 } else { 0 })
      == if found.has(one) { 1 } else { 0 }
  }
}

spec fn has_sources(found: Set<Citation>, steps: [Step]) -> Bool {
  every step in steps {
    if step.source is some(source) { found.has(source) }
  }
}

// A split often takes a subsection from a section that the table only lists whole.
fn nearest_entry<E>(citation: Citation, ask: fn(Citation) -> Entry? fails E) -> Entry? {
  var provision = citation
  loop {
    if ask(provision) is some(entry) { return entry }
    provision = try provision.enclosing()
  }
}

// A section that isn't in the table has no steps.
pub fn Derivations.steps(self, section: Citation) -> [Step] {
  from self
  claim if @entries.get(section) is some(entry) { result == entry.steps } else { result.is_empty() }

  if @entries.get(section) is some(entry) { entry.steps } else { [] }
}

pub spec fn Derivations.derives(self, section: Citation, source: Citation) -> Bool {
  derives_in(@entries, section, source)
}

// Each section in the route came directly from the next.
pub spec fn Derivations.is_route(self, route: [Citation]) -> Bool { is_route_in(@entries, route) }

spec fn derives_in(entries: Map<Citation, Entry>, section: Citation, source: Citation) -> Bool {
  entries.get(section) is some(entry) and any step in entry.steps { step.source == source }
}

spec fn is_route_in(entries: Map<Citation, Entry>, route: [Citation]) -> Bool {
  every at in 1..route.size { derives_in(entries, route[at - 1], route[at]) }
}

// Unlike a list in code, this may be of any length.
pub spec data Route { sections: List<Citation> }

pub spec fn Route.joins(self, first: Citation, last: Citation) -> Bool {
  @sections.first() == first and @sections.last() == last
}

spec fn leads_back(entries: Map<Citation, Entry>, start: Citation, section: Citation) -> Bool {
  any route: Route {
    route.joins(start, section) and is_route_in(entries, route.sections)
  }
}

proof fn leads_back_by(entries: Map<Citation, Entry>, start: Citation, route: Route) {
  require route.sections.first() == start and is_route_in(entries, route.sections)
  claim leads_back(entries, start, route.sections[route.sections.size - 1])
}

proof fn leads_back_further(
  entries: Map<Citation, Entry>,
  start: Citation,
  section: Citation,
  source: Citation,
) {
  require leads_back(entries, start, section) and derives_in(entries, section, source)
  claim leads_back(entries, start, source)

  prove every route: Route {
    if route.joins(start, section) and is_route_in(entries, route.sections) {
      leads_back(entries, start, source)
    }
  } by {
    leads_back_by(entries, start, Route { sections: route.sections + [source] })
  }
}
