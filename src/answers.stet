// Puts a search's question to the Python module, and converts its reply into an answer.
import ./assumptions { Files, is_row_of, lists_parts, module_answers_from }
import ./citation { Citation }
import ./derivations { Answer, Entry, Question, Step }
import ./parts { Part, Parts }
import ./period { Period }
import ./table_file { ModuleError, TableFile }

pub data AnswerWithDigest { digest: Text, answer: Answer }

pub fn ask(file: TableFile, question: Question) -> AnswerWithDigest {
  claim every files: Files {
    if succeeds and module_answers_from(files) {
      files.get(result.digest) is some(whole) and whole.answers(question, result.answer)
    }
  }

  match question {
    :steps(period) => ask_for_steps(file, period)
    :parts(period) => ask_for_parts(file, period)
  }
}

fn ask_for_steps(file: TableFile, period: Period) -> AnswerWithDigest {
  claim every files: Files {
    if succeeds and module_answers_from(files) {
      files.get(result.digest) is some(whole) and whole.answers(:steps(period), result.answer)
    }
  }

  reply = file.step_back(period.citation.text(), period.span)
  (digest, oldest, vacating) = (reply.digest, reply.oldest_in_parts, reply.vacating)
  listing = reply.listing
    else return AnswerWithDigest { digest, answer: :steps(none, oldest, vacating) }
  var steps = List<Step>()
  for at, row in listing.rows {
    invariant steps.size == at and every i in 0..at { is_row_of(listing.rows[i], steps[i]) }

    source = row.source.map(text => Period { citation: read_citation(text), span: row.source_span })
    steps.push(Step { source, date: row.date, act: row.act })
  }

  entry = Entry(period.citation, listing.dated, steps)
  AnswerWithDigest { digest, answer: :steps(entry, oldest, vacating) }
}

fn ask_for_parts(file: TableFile, period: Period) -> AnswerWithDigest {
  claim every files: Files {
    if succeeds and module_answers_from(files) {
      files.get(result.digest) is some(whole) and whole.answers(:parts(period), result.answer)
    }
  }

  reply = file.parts(period.citation.text(), period.span)
  var all = List<Part>()
  for at, listing in reply.parts {
    invariant lists_parts(reply.parts[..at], all)

    all.push(Part {
      period: Period { citation: read_citation(listing.citation), span: listing.span },
      position: listing.position,
      oldest: listing.oldest,
      newest: listing.newest,
    })
  }

  AnswerWithDigest { digest: reply.digest, answer: :parts(period, Parts(all)) }
}

fn read_citation(text: Str) -> Citation {
  Citation.read_canonical(text) else fail ModuleError.wrong_answer
}
