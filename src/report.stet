// Draws each chain's outline as text. Only a fork indents, so a long run of renumberings stays in
// one column.
import io
import printf
import time { Date }
import ./derivations { Name }
import ./outline { Line, Outline, Place }
import ./table_file { NewestRow }

// `currency` is the row to name below the chains, if there's one to name.
pub fn print(outlines: [Outline], as_of: Date?, currency: NewestRow?) {
  claim if succeeds { was_printed(outlines, as_of, currency) }

  // This fails if any output was lost. The footer shares the chains' flush, since a second one
  // would find the pipe closed after `| head`, and change the exit code.
  io.with_stdout(add => {
    write(outlines, as_of)
    add(footer(currency, as_of))
  })
}

// Standard output has had each heading and each line, once and in order, then any footer, and
// nothing else.
pub spec fn was_printed(outlines: [Outline], as_of: Date?, currency: NewestRow?) -> Bool {
  io.printed() == text_of(outlines, as_of) + footer(currency, as_of).bytes
}

spec fn text_of(outlines: [Outline], as_of: Date?) -> [u8] {
  opaque

  outlines.flat_map(outline => {
    heading(outline, as_of).bytes + outline.lines.flat_map(line => draw(outline, line).bytes)
  })
}

fn write(outlines: [Outline], as_of: Date?) {
  claim io.printed() == text_of(outlines, as_of)

  for outline in outlines {
    Stdout.write(heading(outline, as_of))
    for line in outline.lines { Stdout.write(draw(outline, line)) }
  }
}

fn heading(outline: Outline, as_of: Date?) -> Text {
  if outline.is_part { return "\n{outline.heading}\n" }

  start = outline.heading.period
  var text = "{start}{as_of_mark(as_of)}"
  if start.span.began is some(date) { text.add(" [earlier use ended {date}]") }
  "{text}{marks(outline.heading, outline.brings_in_parts)}\n"
}

fn draw(outline: Outline, line: Line) -> Text {
  step = line.step
  "{indent(outline, line)}{mark(line.place)}{step.date}  {origin(line)} by {act(step.act)}\n"
}

fn footer(currency: NewestRow?, as_of: Date?) -> Text {
  claim result.is_empty() == (currency is none)

  newest = currency else return ""
  "\n{currency_line(newest, as_of)}\n"
}

pub fn currency_line(newest: NewestRow, as_of: Date?) -> Text {
  "Table current through {act(newest.act)} ({newest.date}){as_of_mark(as_of)}"
}

// Without this, what's said of the rows up to the as-of date would seem to be about the whole file.
pub fn as_of_mark(as_of: Date?) -> Text {
  date = as_of else return ""
  " [as of {date}]"
}

table mark(place: Place) -> Str {
  :only     => ""
  :not_last => "├─ "
  :last     => "└─ "
}

// Each fork above the line adds a column, with a bar if more of its branches are to come.
fn indent(outline: Outline, line: Line) -> Text {
  var places = List<Place>(), fork = line.fork
  while fork is some(at) {
    places.push(outline.lines[at].place)
    fork = outline.lines[at].fork
  }

  var columns = ""
  for place in reverse places {
    columns.add(if place is :last { "   " } else { "│  " })
  }

  columns
}

fn origin(line: Line) -> Text {
  source = line.source else return "enacted"
  "from {source.period}{marks(source, line.brings_in_parts, line.is_traced_above)}"
}

// A provision that brings in parts isn't missing, even if it has no rows to follow.
fn marks(name: Name, brings_in_parts: Bool, is_traced_above: Bool = false) -> Text {
  var text = if brings_in_parts and name.listed_as is none { "" } else { name.listing_mark() }
  if is_traced_above { text.add(" [traced above]") }
  if brings_in_parts { text.add(" [see its subsections]") }
  text
}

// The table's text mustn't be able to move a terminal's cursor and redraw the chain.
fn act(name: Str) -> Text { printf.replace_control_chars(name) }
