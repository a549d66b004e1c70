// Words what the command says: the chains on standard output, and its complaints on standard error.
// In a chain, only a fork indents, so a long run of renumberings stays in one column.
import io
import printf
import system
import time { Date }
import ./chains { Chains }
import ./derivations { Name }
import ./outline { Line, Outline, Place }
import ./period { Period }
import ./table_file { NewestRow }

// `newest` is the row for the currency line, or none to leave that line out.
pub fn print(outlines: [Outline], as_of: Date?, newest: NewestRow?) {
  claim if succeeds { was_printed(outlines, as_of, newest) }

  // This fails if any output was lost. The footer shares the chains' flush, since a second one
  // would find the pipe closed after `| head`, and change the exit code. All of it goes straight to
  // the buffer, since a proof can't follow nested loops that call with_stdout's function.
  io.with_stdout(_ => {
    write_chains(outlines, as_of)
    Stdout.write(footer(newest, as_of))
  })
}

// Standard output has had each heading and each line, once and in order, then any footer, and
// nothing else.
pub spec fn was_printed(outlines: [Outline], as_of: Date?, newest: NewestRow?) -> Bool {
  io.printed() == text_of(outlines, as_of) + footer(newest, as_of).bytes
}

spec fn text_of(outlines: [Outline], as_of: Date?) -> [u8] {
  opaque

  outlines.flat_map(outline => {
    heading(outline, as_of).bytes + outline.lines.flat_map(line => draw(outline, line).bytes)
  })
}

fn write_chains(outlines: [Outline], as_of: Date?) {
  claim io.printed() == text_of(outlines, as_of)

  for outline in outlines {
    Stdout.write(heading(outline, as_of))
    for line in outline.lines { Stdout.write(draw(outline, line)) }
  }
}

fn heading(outline: Outline, as_of: Date?) -> Text {
  if outline.is_part { return "\n{outline.heading}\n" }

  start = outline.heading.period
  var text = "{start}{as_of_mark(as_of)}"
  if start.span.began is some(date) { text.add(" [{earlier_use(date)}]") }
  "{text}{marks(outline.heading, outline.brings_in_parts)}\n"
}

fn draw(outline: Outline, line: Line) -> Text {
  step = line.step
  "{indent(outline, line)}{mark(line.place)}{step.date}  {origin(line)} by {act(step.act)}\n"
}

fn footer(newest: NewestRow?, as_of: Date?) -> Text {
  claim result.is_empty() == (newest is none)

  row = newest else return ""
  "\n{currency_line(row, as_of)}\n"
}

fn currency_line(newest: NewestRow, as_of: Date?) -> Text {
  "Table current through {act(newest.act)} ({newest.date}){as_of_mark(as_of)}"
}

// Without this, what's said of the rows up to the as-of date would seem to be about the whole file.
fn as_of_mark(as_of: Date?) -> Text {
  date = as_of else return ""
  " [as of {date}]"
}

fn earlier_use(ended: Date) -> Text { "earlier use ended {ended}" }

table mark(place: Place) -> Str {
  :only     => ""
  :not_last => "├─ "
  :last     => "└─ "
}

// Each fork above the line adds a column, with a bar if more of its branches are to come.
fn indent(outline: Outline, line: Line) -> Text {
  var places = List<Place>(), fork = line.fork
  while fork is some(at) {
    places.push(outline.lines[at].place)
    fork = outline.lines[at].fork
  }

  var columns = ""
  for place in reverse places {
    columns.add(if place is :last { "   " } else { "│  " })
  }

  columns
}

fn origin(line: Line) -> Text {
  source = line.source else return "enacted"
  "from {source.period}{marks(source, line.brings_in_parts, line.is_traced_above)}"
}

// A provision that brings in parts isn't missing, even if it has no rows to follow.
fn marks(name: Name, brings_in_parts: Bool, is_traced_above: Bool = false) -> Text {
  var text = if brings_in_parts and name.listed_as is none { "" } else { name.listing_mark() }
  if is_traced_above { text.add(" [traced above]") }
  if brings_in_parts { text.add(" [see its subsections]") }
  text
}

// The table's text mustn't be able to move a terminal's cursor and redraw the chain.
fn act(name: Str) -> Text { printf.replace_control_chars(name) }

pub fn complain(message: Str) { Log.line("derivation: {system.unquoted_line(message)}") }

// There's no chain for the currency line to follow, so it follows the complaint.
pub fn complain_of_missing_start(chains: Chains, as_of: Date?, newest: NewestRow?) {
  start = chains.derivations.start
  complain("{start} isn't in the table{vacating_note(chains, start)}{as_of_mark(as_of)}")
  if newest is some(row) { Log.line(system.unquoted_line(currency_line(row, as_of))) }
}

pub fn gaps_message(chains: Chains) -> Text {
  names = chains.missing.map(period => "{period}{vacating_note(chains, period)}").join(", ")
  "the chain stops short of an enactment, as the table lacks {names}"
}

// A missing period that a vacating began was probably repealed or renumbered, so say by what.
fn vacating_note(chains: Chains, missing: Period) -> Text {
  vacating = chains.derivations.vacatings.get(missing) else return ""
  " ({earlier_use(vacating.date)} by {vacating.act})"
}

pub fn bad_citation_message(given: Str) -> Text {
  "\"{given}\" isn't a citation such as 42 § 1983(a)"
}

pub fn lost_output_message(error: io.Error) -> Text { "the output is incomplete: {error}" }
