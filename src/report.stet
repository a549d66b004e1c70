// Draws a chain's outline as text. Only a fork indents, so a long run of renumberings stays in one
// column.
import io
import printf
import ./derivations { Step }
import ./outline { Line, Outline, Place }

pub fn print(outline: Outline) {
  claim if succeeds { was_printed(outline) }

  io.with_stdout(add => write(outline, add))
}

// Standard output has had the heading and each line, once and in order, and nothing else.
pub spec fn was_printed(outline: Outline) -> Bool {
  io.printed() == heading(outline).bytes + outline.lines.flat_map(line => draw(outline, line).bytes)
}

// Passes the outline to `add`, a line at a time.
fn write<E>(outline: Outline, add: fn([u8]) fails E) {
  add(heading(outline))
  for line in outline.lines { add(draw(outline, line)) }
}

fn heading(outline: Outline) -> Text { "{outline.heading}\n" }

fn draw(outline: Outline, line: Line) -> Text {
  "{indent(outline, line)}{mark(line.place)}{line.step.date}  {origin(line)} by {act(line.step)}\n"
}

table mark(place: Place) -> Str {
  :only     => ""
  :not_last => "├─ "
  :last     => "└─ "
}

// Each fork above the line adds a column, with a bar if more of its branches are to come.
fn indent(outline: Outline, line: Line) -> Text {
  var places = List<Place>(), fork = line.fork
  while fork is some(at) {
    places.push(outline.lines[at].place)
    fork = outline.lines[at].fork
  }

  var columns = ""
  for place in reverse places {
    columns.add(if place is :last { "   " } else { "│  " })
  }

  columns
}

fn origin(line: Line) -> Text {
  source = line.source else return "enacted"
  "from {source}" + if line.is_traced_above { " [traced above]" } else { "" }
}

// The table's text mustn't be able to move a terminal's cursor and redraw the chain.
fn act(step: Step) -> Text { printf.replace_control_chars(step.act) }
