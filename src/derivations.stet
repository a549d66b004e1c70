// The part of the derivation table that one lookup has read.
import time { Date }
import ./citation { Citation }

// An act made a section from the source. A step with no source is an original enactment.
pub data Step { source: Citation?, date: Date, act: Text }

// The steps that made one section, which is dated by the newest of them. For a subsection with no
// rows of its own, `listed_as` is the enclosing provision that they're taken from.
pub type Entry {
  pub readonly listed_as: Citation,
  pub readonly dated: Date,
  pub readonly steps: List<Step>,
}
  claim every step in @steps { step.date <= @dated }
  claim any step in @steps { step.date == @dated }

pub fn Entry.new(listed_as: Citation, dated: Date, take steps: List<Step>) -> Entry {
  proved require every step in steps { step.date <= dated }
  proved require any step in steps { step.date == dated }

  Entry { listed_as, dated, steps }
}

// `missing` has the sections that the lookup reached, but that aren't in the table.
pub data Derivations { entries: Map<Citation, Entry>, missing: List<Citation> }

// Looks up `start` and each section behind it once, so it ends even if they form a cycle. `ask`
// returns none for a citation that has no rows.
pub fn Derivations.gather<E>(start: Citation, ask: fn(Citation) -> Entry? fails E) -> Derivations {
  var entries = Map<Citation, Entry>(), found = Set.of([start]), waiting: List<Citation> = [start]
  var missing = List<Citation>()
  while waiting.pop() is some(section) {
    entry = nearest_entry(section, ask) else {
      missing.push(section)
      continue
    }

    for step in entry.steps {
      if step.source is some(source) and not found.has(source) {
        found.add(source)
        waiting.push(source)
      }
    }

    entries[section] = entry
  }

  Derivations { entries, missing }
}

// A split often takes a subsection from a section that the table only lists whole.
fn nearest_entry<E>(citation: Citation, ask: fn(Citation) -> Entry? fails E) -> Entry? {
  var provision = citation
  loop {
    if ask(provision) is some(entry) { return entry }
    provision = try provision.enclosing()
  }
}

// A section that isn't in the table has no steps.
pub fn Derivations.steps(self, section: Citation) -> [Step] {
  from self
  claim if @entries.get(section) is some(entry) { result == entry.steps } else { result.is_empty() }

  if @entries.get(section) is some(entry) { entry.steps } else { [] }
}

pub spec fn Derivations.derives(self, section: Citation, source: Citation) -> Bool {
  any step in @steps(section) { step.source == source }
}

// Each section in the route came directly from the next.
pub spec fn Derivations.is_route(self, route: [Citation]) -> Bool {
  every at in 1..route.size { @derives(route[at - 1], route[at]) }
}
