// A test can't kill the module's process, so these make its calls panic, as a crash does.
// test/crash.py kills the real one.
import sim
import system { FakeDisk }
import ./period { Span }
import ./samples { new_year }
import ./table_file {
  Listing, LoadError, ModuleError, PartListing, PartsReply, Row, StepsReply, TableFiles,
}

// The module reads the real testdata/. A fake disk has no pipes, so test/pipes.py tries those.
with Fs, Disk, FileInfo, FileControl = FakeDisk.new()

// The count has its own provider, since a panic while a shared value is being edited is fatal.
port Calls {
  next_number() -> Int
}

shared type CallCount { calls: Int = 0 }

CallCount is Calls {
  fn next_number(edit self) -> Int {
    @calls += 1
    @calls
  }
}

// Passes calls on to the real module, apart from those whose numbers are in `crashes`. From the
// call `edited_from` on, the answers seem to come from a different file.
type Flaky { crashes: List<Int>, edited_from: Int? = none }

Flaky is TableFiles {
  forward open

  fn last_span(self, file: TableFile, citation: Str) -> SpanReply fails LoadError | FileChanged {
    edited = @begin_call()
    reply = file.last_span(citation)
    SpanReply { ..reply, digest: edited else reply.digest }
  }

  fn step_back(self, file: TableFile, citation: Str, span: Span) -> StepsReply
      fails LoadError | FileChanged {
    edited = @begin_call()
    reply = file.step_back(citation, span)
    StepsReply { ..reply, digest: edited else reply.digest }
  }

  fn parts(self, file: TableFile, citation: Str, span: Span) -> PartsReply
      fails LoadError | FileChanged {
    edited = @begin_call()
    reply = file.parts(citation, span)
    PartsReply { ..reply, digest: edited else reply.digest }
  }
}

// Returns the edited file's digest, if this call's answer is to come from that.
fn Flaky.begin_call(self) -> Text? {
  call = Calls.next_number()
  if @crashes.has(call) { panic("the module crashed") }
  if call >= try @edited_from { "edited" } else { none }
}

// This chain has five sections, so it takes five calls after the one for the last period.
fn look_up() -> Findings {
  trace_back("testdata/code.csv", Citation { title: "12", section: "301" })
}

fn look_up_with(flaky: Flaky) -> Findings {
  sim.allow_panics(flaky.crashes.size)
  with Calls = CallCount {}, TableFiles = flaky { look_up() }
}

test "whichever of the first eight calls crash, the chain is the same unless five do in a row" {
  pattern = each(0..256).to_radix(2, 8)
  flaky = Flaky {
    crashes: List.filled_by(8, at => at + 1).filter(call => pattern[call - 1] == '1'),
  }

  if pattern.contains("11111") {
    expect look_up_with(flaky) fails ModuleError.keeps_crashing
  } else {
    expect look_up_with(flaky) == look_up()
  }
}

test "a lookup survives four crashes at every step" {
  crashes = List.filled_by(30, at => at + 1).filter(call => call % 5 != 0)
  expect look_up_with(Flaky { crashes }) == look_up()
}

test "a rebuild from an edited file is refused" {
  call = each(2..=6)
  expect look_up_with(Flaky { crashes: [call], edited_from: call }) fails FileChanged {}
}

test "an edit doesn't matter if it comes before the first answer" {
  expect look_up_with(Flaky { crashes: [1], edited_from: 1 }) == look_up()
}

// Gives the same answer to every question.
type Wrong { row: Row }

Wrong is TableFiles {
  forward open, last_span, parts

  fn step_back(self, file: TableFile, citation: Str, span: Span) -> StepsReply
      fails LoadError | FileChanged {
    listing = Listing { dated: new_year(1950), rows: [@row] }
    StepsReply { ..file.step_back(citation, span), listing }
  }
}

test "a step that's dated later than the section it derives is refused, and not asked for again" {
  sim.allow_panics(1)
  with TableFiles = Wrong { row: Row { source: none, date: new_year(1951), act: "An Act" } } {
    expect look_up() fails ModuleError.wrong_answer
  }
}

test "a section that's dated later than all of its steps is refused" {
  sim.allow_panics(1)
  with TableFiles = Wrong { row: Row { source: none, date: new_year(1949), act: "An Act" } } {
    expect look_up() fails ModuleError.wrong_answer
  }
}

test "a source that isn't a canonical citation is refused" {
  with TableFiles = Wrong { row: Row { source: "1 2", date: new_year(1950), act: "An Act" } } {
    expect look_up() fails ModuleError.wrong_answer
  }
}

test "a step or a source that's on the wrong side of a vacating is refused" {
  sim.allow_panics(1)
  date = new_year(1950)

  // The last period of 26 § 30 began in 1986.
  (section, source_span) = each(("30", Span {}), ("41", Span { began: date }))
  with TableFiles = Wrong { row: Row { source: "1 § 2", date, act: "An Act", source_span } } {
    expect trace_back("testdata/reused.csv", Citation {
      title: "26",
      section,
    }) fails ModuleError.wrong_answer
  }
}

// This takes eleven calls. Two of them ask for parts.
fn look_up_parts_with(flaky: Flaky) -> Findings {
  sim.allow_panics(flaky.crashes.size)
  with Calls = CallCount {}, TableFiles = flaky {
    trace_back("testdata/revised.csv", Citation { title: "49", section: "101" })
  }
}

test "whichever call crashes, the same parts are brought in" {
  call = each(1..=11)
  expect look_up_parts_with(Flaky { crashes: [call, call + 1] })
    == look_up_parts_with(Flaky { crashes: [] })
}

test "parts never come from an edited file" {
  call = each(2..=11)
  expect look_up_parts_with(Flaky { crashes: [call], edited_from: call }) fails FileChanged {}
}

// Gives the same parts for every provision.
type WrongParts { listings: List<PartListing> }

WrongParts is TableFiles {
  forward open, last_span, step_back

  fn parts(self, file: TableFile, citation: Str, span: Span) -> PartsReply
      fails LoadError | FileChanged {
    PartsReply { ..file.parts(citation, span), parts: @listings }
  }
}

fn listed(citation: Str, year: Int, span: Span = Span {}) -> PartListing {
  PartListing { citation, span, position: 0, oldest: new_year(year), newest: new_year(year) }
}

test "parts that aren't oldest first, canonical citations or within their spans are refused" {
  sim.allow_panics(1)
  listings: List<PartListing> = each(
    [listed("1 § 1(a)", 1951), listed("1 § 1(b)", 1950)],
    [listed("1 1(a)", 1950)],
    [listed("1 § 1(a)", 1950, Span { until: new_year(1950) })],
  )
  with TableFiles = WrongParts { listings } {
    expect trace_back("testdata/parts.csv", samples.cite(1).citation) fails ModuleError.wrong_answer
  }
}
