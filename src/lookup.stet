// Follows a citation back through the Python module, one step at a time. assumptions.stet says what
// the claims here trust that module to do.
import grants
import reopen
import ./answers { AnswerWithDigest }
import ./assumptions { Files, module_answers_from }
import ./chains { Chains, Cycle, OutOfOrder }
import ./citation { Citation }
import ./derivations { Question, Search }
import ./period { Period }
import ./retry
import ./table_file { FileChanged, LoadError, NewestRow, SpanReply, TableDate, TableFile }
import ./table_path
import ./whole_table { WholeTable, faults_are_in_table }

// `newest` is none if the table has no rows.
pub data Findings { chains: Chains, newest: NewestRow? }

pub spec fn Findings.come_from(self, whole: WholeTable) -> Bool {
  whole.is_source_of(@chains.derivations) and @newest == whole.newest
}

// Only main's own task may call this, since it opens the handle.
pub fn trace_back(path: Path, citation: Citation, as_of: TableDate? = none) -> Findings {
  claim if succeeds { result.chains.derivations.start.citation == citation }

  // However often the module is rebuilt, the chains and the newest row are those of one file that
  // it loaded, and never a mixture of two. If a chain is rejected, the fault is in such a file.
  claim every files: Files {
    if succeeds and module_answers_from(files) {
      any _, whole in files { result.come_from(whole) }
    }
  }

  claim every files: Files {
    if fails Cycle(cycle) and module_answers_from(files) {
      any _, whole in files {
        any start: Period {
          is_start(whole, citation, start) and whole.has_cycle(start, cycle)
        }
      }
    }
  }

  claim every files: Files {
    if fails OutOfOrder(fault) and module_answers_from(files) {
      any _, whole in files {
        any start: Period {
          is_start(whole, citation, start) and whole.is_out_of_order(start, fault)
        }
      }
    }
  }

  claim before TableFile.open(_, given) { given == as_of }

  // A table that has already answered is never blamed for being unreadable or damaged.
  claim if fails LoadError(_) {
    ask_for_start never returned _ and ask_despite_crashes never called
  }

  table_path.vet(path)
  file = reopen.after_crash(() => TableFile.open(grants.readable(path), as_of))
  first = ask_for_start(file, citation)
  start = Period { citation, span: first.span }
  var search = Search(start)
  while search.next_question() is some(question) {
    invariant every files: Files {
      if module_answers_from(files) {
        files.get(first.digest) is some(whole) and search.agrees_with(whole)
      }
    }

    // A file that has loaded once would load again if it hadn't changed.
    next = ask_despite_crashes(file, question) catch LoadError(_) { fail FileChanged {} }

    // A rebuild reads the file again. If it's been edited, the chain would mix two tables.
    if next.digest != first.digest { fail FileChanged {} }
    search.take_answer(next.answer)
  }

  derivations = search.finish()
  proof faults_are_in_table(derivations)
  Findings { chains: Chains.of(derivations), newest: first.newest }
}

spec fn is_start(whole: WholeTable, citation: Citation, start: Period) -> Bool {
  start.citation == citation and whole.rows.is_last_period(start)
}

fn ask_for_start(file: TableFile, citation: Citation) -> SpanReply {
  claim every files: Files {
    if succeeds and module_answers_from(files) {
      files.get(result.digest) is some(whole)
        and whole.rows.is_last_period(Period { citation, span: result.span })
        and result.newest == whole.newest
    }
  }

  retry.despite_crashes(() => file.last_span(citation.text()))
}

fn ask_despite_crashes(file: TableFile, question: Question) -> AnswerWithDigest {
  claim every files: Files {
    if succeeds and module_answers_from(files) {
      files.get(result.digest) is some(whole) and whole.answers(question, result.answer)
    }
  }

  retry.despite_crashes(() => answers.ask(file, question))
}
