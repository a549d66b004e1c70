// Draws a chain as a tree, with a line for each step. Only a fork indents, so a long run of
// renumberings stays in one column.
import printf
import ./chain { Chain }
import ./citation { Citation }
import ./derivations { Step }

// Where a step stands among those that made its section. `below` indents the steps behind it.
table Place | mark: Str | below: Str {
  only      | ""        | ""
  not_last  | "├─ "     | "│  "
  last      | "└─ "     | "   "
}

data Pending { step: Step, place: Place, indent_size: Size }

// Passes the chain to `add`, a line at a time.
pub fn write<E>(chain: Chain, add: fn([u8]) fails E) {
  add("{name(chain, chain.derivations.start)}\n")

  // A section that several branches share is traced once. Repeating it would double the output
  // each time that a section was split and merged again.
  var traced = Set<Citation>(), pending = List<Pending>(), indent = ""
  schedule(edit pending, chain.derivations.steps(chain.derivations.start), 0)
  while pending.pop() is some(next) {
    step = next.step
    indent.truncate(next.indent_size)
    add("{indent}{next.place.mark}{step.date}  {origin(chain, step, traced)} by {act(step)}\n")

    indent.add(next.place.below)
    if step.source is some(source) and not traced.has(source) {
      traced.add(source)
      schedule(edit pending, chain.derivations.steps(source), indent.size)
    }
  }
}

// Pushes the steps so that the first is the next to be popped.
fn schedule(edit pending: List<Pending>, steps: [Step], indent_size: Size) {
  for at, step in reverse steps {
    place: Place = if steps.size == 1 {
      :only
    } else if at == steps.size - 1 {
      :last
    } else {
      :not_last
    }

    pending.push(Pending { step, place, indent_size })
  }
}

fn origin(chain: Chain, step: Step, traced: Set<Citation>) -> Text {
  source = step.source else return "enacted"
  is_repeat = traced.has(source) and chain.derivations.entries.has(source)
  "from {name(chain, source)}" + if is_repeat { " [traced above]" } else { "" }
}

fn name(chain: Chain, section: Citation) -> Text {
  entry = chain.derivations.entries.get(section) else return "{section} [not in the table]"
  if entry.listed_as == section { section.text() } else { "{section} [part of {entry.listed_as}]" }
}

// The table's text mustn't be able to move a terminal's cursor and redraw the chain.
fn act(step: Step) -> Text { printf.replace_control_chars(step.act) }
