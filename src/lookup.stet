// Follows a citation back through the Python module, one step at a time, and carries on if the
// module crashes.
import grants
import io
import reopen
import runtime
import system
import tasks
import ./chains { Chains, Cycle, OutOfOrder }
import ./citation { Citation }
import ./derivations { Answer, Entry, Question, Search, Step }
import ./parts { Part, Parts }
import ./period { Period }
import ./table_file {
  FileChanged, Listing, LoadError, NewestRow, PartListing, Row, SpanReply, TableDate, TableFile,
}
import ./whole_table { WholeTable, faults_are_in_table }

// This counts tries at one question, so a lookup can survive any number of crashes in all.
const max_tries = 5

pub table ModuleError | message: Str {
  wrong_answer        | "the table's module gave an answer that can't be right"
  keeps_crashing      | "the table's module crashes again each time that it's rebuilt"
}

data AnswerWithDigest { digest: Text, answer: Answer }

// `newest` is none if the table has no rows.
pub data Findings { chains: Chains, newest: NewestRow? }

pub spec fn Findings.come_from(self, whole: WholeTable) -> Bool {
  whole.is_source_of(@chains.derivations) and @newest == whole.newest
}

// Only main's own task may call this, since it opens the handle.
pub fn trace_back(table_path: Path, citation: Citation, as_of: TableDate? = none) -> Findings {
  claim if succeeds { result.chains.derivations.start.citation == citation }

  // However often the module is rebuilt, the chains and the newest row are those of one file that
  // it loaded, and never a mixture of two. If a chain is rejected, the fault is in such a file.
  claim every files: Files {
    if succeeds and module_answers_from(files) {
      any _, whole in files { result.come_from(whole) }
    }
  }

  claim every files: Files {
    if fails Cycle(cycle) and module_answers_from(files) {
      any _, whole in files {
        any start: Period {
          is_start(whole, citation, start) and whole.has_cycle(start, cycle)
        }
      }
    }
  }

  claim every files: Files {
    if fails OutOfOrder(fault) and module_answers_from(files) {
      any _, whole in files {
        any start: Period {
          is_start(whole, citation, start) and whole.is_out_of_order(start, fault)
        }
      }
    }
  }

  claim before TableFile.open(_, given) { given == as_of }

  // A table that has already answered is never blamed for being unreadable or damaged.
  claim if fails LoadError(_) {
    ask_for_start never returned _ and ask_despite_crashes never called
  }

  if not is_usable_name(table_path.display()) { fail LoadError.unusable_name }
  if is_stream(table_path) { fail LoadError.not_a_file }
  file = reopen.after_crash(() => TableFile.open(grants.readable(table_path), as_of))
  first = ask_for_start(file, citation)
  start = Period { citation, span: first.span }
  var search = Search(start)
  while search.next_question() is some(question) {
    invariant every files: Files {
      if module_answers_from(files) {
        files.get(first.digest) is some(whole) and search.agrees_with(whole)
      }
    }

    // A file that has loaded once would load again if it hadn't changed.
    next = ask_despite_crashes(file, question) catch LoadError(_) { fail FileChanged {} }

    // A rebuild reads the file again. If it's been edited, the chain would mix two tables.
    if next.digest != first.digest { fail FileChanged {} }
    search.take_answer(next.answer)
  }

  derivations = search.finish()
  proof faults_are_in_table(derivations)
  Findings { chains: Chains.of(derivations), newest: first.newest }
}

spec fn is_start(whole: WholeTable, citation: Citation, start: Period) -> Bool {
  start.citation == citation and whole.rows.is_last_period(start)
}

// The sandbox doesn't let the module open a name with a line feed. And the module gets the name as
// text, in which any byte that isn't UTF-8 has been replaced by an escape.
fn is_usable_name(name: Str) -> Bool {
  not name.has('\n') and system.raw_name_bytes(name) == name.bytes
}

// A rebuild couldn't read a stream again, and might wait for it forever.
fn is_stream(path: Path) -> Bool {
  // If the path can't be looked at, the module says why when it fails to load it.
  stat = io.stat(path) catch io.Error(_) { none }
  stat?.kind is some(:pipe | :socket | :char_device)
}

fn ask_for_start(file: TableFile, citation: Citation) -> SpanReply {
  claim every files: Files {
    if succeeds and module_answers_from(files) {
      files.get(result.digest) is some(whole)
        and whole.rows.is_last_period(Period { citation, span: result.span })
        and result.newest == whole.newest
    }
  }

  despite_crashes(() => file.last_span(citation.text()))
}

fn ask_despite_crashes(file: TableFile, question: Question) -> AnswerWithDigest {
  claim every files: Files {
    if succeeds and module_answers_from(files) {
      files.get(result.digest) is some(whole) and whole.answers(question, result.answer)
    }
  }

  despite_crashes(() => ask(file, question))
}

// A crash is a panic in the call that it interrupts, and the next call rebuilds the table.
fn despite_crashes<R: Copy + Owned, E: Copy>(call: fn() -> R fails E) -> R {
  for _ in 0..max_tries {
    return tasks.isolated(() => call()) catch tasks.StopReport(_) {
      // This kind of stop means that an answer broke the port's guarded claim.
      if runtime.last_stop()?.kind == "Ensures" { fail ModuleError.wrong_answer }
      continue
    }
  }

  fail ModuleError.keeps_crashing
}

fn ask(file: TableFile, question: Question) -> AnswerWithDigest {
  claim every files: Files {
    if succeeds and module_answers_from(files) {
      files.get(result.digest) is some(whole) and whole.answers(question, result.answer)
    }
  }

  match question {
    :steps(period) => ask_for_steps(file, period)
    :parts(period) => ask_for_parts(file, period)
  }
}

fn ask_for_steps(file: TableFile, period: Period) -> AnswerWithDigest {
  claim every files: Files {
    if succeeds and module_answers_from(files) {
      files.get(result.digest) is some(whole) and whole.answers(:steps(period), result.answer)
    }
  }

  reply = file.step_back(period.citation.text(), period.span)
  (digest, oldest, vacating) = (reply.digest, reply.oldest_in_parts, reply.vacating)
  listing = reply.listing
    else return AnswerWithDigest { digest, answer: :steps(none, oldest, vacating) }
  var steps = List<Step>()
  for at, row in listing.rows {
    invariant steps.size == at and every i in 0..at { is_row_of(listing.rows[i], steps[i]) }

    source = row.source.map(text => Period { citation: read_citation(text), span: row.source_span })
    steps.push(Step { source, date: row.date, act: row.act })
  }

  entry = Entry(period.citation, listing.dated, steps)
  AnswerWithDigest { digest, answer: :steps(entry, oldest, vacating) }
}

fn ask_for_parts(file: TableFile, period: Period) -> AnswerWithDigest {
  claim every files: Files {
    if succeeds and module_answers_from(files) {
      files.get(result.digest) is some(whole) and whole.answers(:parts(period), result.answer)
    }
  }

  reply = file.parts(period.citation.text(), period.span)
  var all = List<Part>()
  for at, listing in reply.parts {
    invariant lists_parts(reply.parts[..at], all)

    all.push(Part {
      period: Period { citation: read_citation(listing.citation), span: listing.span },
      position: listing.position,
      oldest: listing.oldest,
      newest: listing.newest,
    })
  }

  AnswerWithDigest { digest: reply.digest, answer: :parts(period, Parts(all)) }
}

fn read_citation(text: Str) -> Citation {
  Citation.read_canonical(text) else fail ModuleError.wrong_answer
}

// The table in each version of the file, by its digest.
pub type Files = Map<Text, WholeTable>

// This is all that the proofs assume of the module: each answer has the period, the rows or the
// parts that the file with its digest has for the citation, up to the as-of date, and the first has
// that file's newest row. They assume nothing about when it crashes.
pub spec fn module_answers_from(files: Files) -> Bool {
  every TableFile.last_span(_, text) returned reply {
    if Citation.read_canonical(text) is some(asked) {
      files.get(reply.digest) is some(whole)
        and whole.rows.is_last_period(Period { citation: asked, span: reply.span })
        and reply.newest == whole.newest
    }
  }
    and every TableFile.step_back(_, text, span) returned reply {
      if Citation.read_canonical(text) is some(asked) {
        files.get(reply.digest) is some(whole)
          and lists(reply.listing, whole.rows.own_steps(Period { citation: asked, span }))
          and whole.begins(Period { citation: asked, span }, reply.vacating)
          and whole.has_no_older_part(Period { citation: asked, span }, reply.oldest_in_parts)
      }
    }
    and every TableFile.parts(_, text, span) returned reply {
      if Citation.read_canonical(text) is some(asked) {
        files.get(reply.digest) is some(whole)
          and lists_parts(reply.parts, whole.parts_of(Period { citation: asked, span }))
      }
    }
}

spec fn lists_parts(given: [PartListing], held: [Part]) -> Bool {
  given.size == held.size and every at, listing in given {
    Citation.read_canonical(listing.citation) == held[at].period.citation
      and listing.span == held[at].period.span
      and listing.position == held[at].position
      and listing.oldest == held[at].oldest
      and listing.newest == held[at].newest
  }
}

spec fn lists(listing: Listing?, held: [Step]) -> Bool {
  given = listing else return held.is_empty()
  given.rows.size == held.size and every at, row in given.rows { is_row_of(row, held[at]) }
}

spec fn is_row_of(row: Row, step: Step) -> Bool {
  row.date == step.date and row.act == step.act and match row.source {
    some(text) => Citation.read_canonical(text) is some(citation)
      and step.source == Period { citation, span: row.source_span }
    none => step.source is none
  }
}
