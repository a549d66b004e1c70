// Lays a chain out as a tree, with a line for each step.
import ./chain { Chain }
import ./citation { Citation }
import ./derivations { Derivations, Step }

// Where a step stands among those that made its section.
pub type Place = only | not_last | last

// `listed_as` has the provision whose rows the section takes, or none if it isn't in the table.
pub data Name { section: Citation, listed_as: Citation? }

// The line for the section's step at position `at`. `fork` is the position of the nearest line
// above it in the tree that isn't its section's only step.
pub data Line {
  section: Citation,
  at: Size,
  step: Step,
  source: Name?,
  place: Place,
  fork: Size?,
  is_traced_above: Bool = false,
}

// All that's printed of a chain.
pub data Outline { heading: Name, lines: List<Line> }

pub fn Outline.of(chain: Chain) -> Outline {
  found = chain.derivations
  Outline { heading: name(found, found.start), lines: lay_out(found) }
}

fn lay_out(found: Derivations) -> List<Line> {
  // A section that several branches share is traced once. Repeating it would double the output
  // each time that a section was split and merged again.
  var traced = Set.of([found.start]), pending = List<Line>(), lines = List<Line>()
  schedule(edit pending, found, found.start, none)
  while pending.pop() is some(next) {
    var line = next
    if line.step.source is some(source) and found.entries.has(source) {
      if traced.has(source) {
        line.is_traced_above = true
      } else {
        traced.add(source)
        schedule(
          edit pending,
          found,
          source,
          if line.place is :only { line.fork } else { lines.size },
        )
      }
    }

    lines.push(line)
  }

  lines
}

// Pushes the section's lines so that the first is the next to be popped.
fn schedule(edit pending: List<Line>, found: Derivations, section: Citation, fork: Size?) {
  steps = found.steps(section)
  for at, step in reverse steps {
    place: Place = if steps.size == 1 {
      :only
    } else if at == steps.size - 1 {
      :last
    } else {
      :not_last
    }

    source = step.source.map(cited => name(found, cited))
    pending.push(Line { section, at, step, source, place, fork })
  }
}

fn name(found: Derivations, section: Citation) -> Name {
  Name { section, listed_as: found.entries.get(section)?.listed_as }
}
