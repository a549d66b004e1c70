// The part of the derivation table that one lookup has read.
import time { Date }
import ./citation { Citation }

// An act made a section from the source. A step with no source is an original enactment.
pub data Step { source: Citation?, date: Date, act: Text }

// The steps that made one section, which is dated by the newest of them.
pub type Entry { pub readonly dated: Date, pub readonly steps: List<Step> }
  claim every step in @steps { step.date <= @dated }

pub fn Entry.new(dated: Date, take steps: List<Step>) -> Entry {
  proved require every step in steps { step.date <= dated }

  Entry { dated, steps }
}

// `missing` has the sections that the lookup reached, but that aren't in the table.
pub data Derivations { entries: Map<Citation, Entry>, missing: List<Citation> }

// Asks once about `start` and each section behind it, so it ends even if they form a cycle. `ask`
// returns none for a section that isn't in the table.
pub fn Derivations.gather<E>(start: Citation, ask: fn(Citation) -> Entry? fails E) -> Derivations {
  var entries = Map<Citation, Entry>(), found = Set.of([start]), waiting: List<Citation> = [start]
  var missing = List<Citation>()
  while waiting.pop() is some(section) {
    entry = ask(section) else {
      missing.push(section)
      continue
    }

    for step in entry.steps {
      if step.source is some(source) and not found.has(source) {
        found.add(source)
        waiting.push(source)
      }
    }

    entries[section] = entry
  }

  Derivations { entries, missing }
}

// A section that isn't in the table has no steps.
pub fn Derivations.steps(self, section: Citation) -> [Step] {
  from self

  if @entries.get(section) is some(entry) { entry.steps } else { [] }
}

pub spec fn Derivations.derives(self, section: Citation, source: Citation) -> Bool {
  any step in @steps(section) { step.source == source }
}

// Each section in the route came directly from the next.
pub spec fn Derivations.is_route(self, route: [Citation]) -> Bool {
  every at in 1..route.size { @derives(route[at - 1], route[at]) }
}
