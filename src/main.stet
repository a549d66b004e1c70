// derivation TABLE CITATION [--as-of DATE] [--currency]
//
// Prints where a section of a code came from, back to its original enactment.
import cli
import io
import system
import tasks
import time { Date }
import ./assumptions { Files, module_answers_from }
import ./chains { Chains }
import ./citation { Citation }
import ./history
import ./lookup
import ./period { Period }
import ./report
import ./table_file { FileChanged, LoadError, ModuleError, NewestRow, TableDate }

// Prints where a section came from, with the date and the act behind each step.
data Options {
  table_file: cli.File,  // a CSV file with the columns section, source, date and act
  citation: Text,        // such as "42 U.S.C. § 1983(a)" or "42 1983(a)"
  as_of: TableDate?,     // leave out the rows dated after this day, such as 1985-01-01
  currency: Bool,        // end with the act and the date of the table's newest row
}

Options is cli.Cli {
  table_file as "TABLE", citation as "CITATION", as_of as "--as-of DATE", currency as "--currency"
}

table Failure   | exit_code: u8 {
  no_full_chain | 1
  bad_input     | 2
  breakdown     | 3
}

fn complain(failure: Failure, message: Str) -> u8 {
  claim result == failure.exit_code

  io.report(failure.exit_code, "derivation: {system.unquoted_line(message)}")
}

// Returning would wait for Python to shut down, and a crash then would replace the exit code with
// 101. The module only reads, so quitting loses nothing.
fn main() { tasks.quit(run_command()) }

fn run_command() -> u8 {
  options = cli.read<Options>("derivation") catch e { return cli.report(e) }
  answer(options)
}

fn answer(options: Options) -> u8 {
  // Exit code 0 means that each of the citation's chains was printed whole, as a file that the
  // module loaded has it, and that `--currency` only added that file's newest row.
  claim every files: Files {
    if result == 0 and module_answers_from(files) {
      any lookup.trace_back(_, _, as_of) returned findings {
        Citation.read(options.citation) == findings.chains.derivations.start.citation
          and as_of == options.as_of
          and any _, whole in files { findings.come_from(whole) }
          and findings.chains.missing.is_empty()
          and report.was_printed(
            history.outlines(findings.chains),
            options.as_of,
            if options.currency { findings.newest } else { none },
          )
      }
    }
  }

  // With `--currency` or without, the chains that were found go on to decide the exit code.
  claim after lookup.trace_back(_, _, _) returned findings {
    any print_chains(printed, as_of, _) returned exit_code {
      identical(printed, findings.chains) and as_of == options.as_of and result == exit_code
    }
  }

  // Whatever the exit code, the currency line is about the same file as the chains.
  claim before print_chains(findings, _, currency) {
    every files: Files {
      if module_answers_from(files) {
        any _, whole in files {
          whole.is_source_of(findings.derivations)
            and currency == if options.currency { whole.newest } else { none }
        }
      }
    }
  }

  start = Citation.read(options.citation)
    else return complain(:bad_input, "\"{options.citation}\" isn't a citation such as 42 § 1983(a)")

  findings = lookup.trace_back(options.table_file.path(), start, options.as_of) catch e {
    return match e {
      chains.Cycle(cycle) => complain(:no_full_chain, cycle.text())
      chains.OutOfOrder(fault) => complain(:no_full_chain, fault.text())
      LoadError(error) => complain(:bad_input, "{options.table_file}: {error}")
      FileChanged(error) => complain(:breakdown, error.text())
      ModuleError(error) => complain(:breakdown, error.message)
    }
  }

  print_chains(
    findings.chains,
    options.as_of,
    if options.currency { findings.newest } else { none },
  )
}

fn print_chains(chains: Chains, as_of: Date?, currency: NewestRow?) -> u8 {
  // Unless output is lost, the chains are printed, and the exit code says whether one has a gap.
  claim if report.print never failed {
    result == if chains.missing.is_empty() { 0 } else { 1 }
  } else {
    result == 3
  }

  claim if result != 3 and not chains.derivations.lacks_start() {
    report.was_printed(history.outlines(chains), as_of, currency)
  }

  claim if result == 0 {
    chains.missing.is_empty() and report.was_printed(history.outlines(chains), as_of, currency)
  }

  if chains.derivations.lacks_start() {
    start = chains.derivations.start
    notes = "{vacating_note(chains, start)}{report.as_of_mark(as_of)}"
    exit_code = complain(:no_full_chain, "{start} isn't in the table{notes}")
    if currency is some(newest) {
      Log.line(system.unquoted_line(report.currency_line(newest, as_of)))
    }

    return exit_code
  }

  report.print(history.outlines(chains), as_of, currency) catch e {
    return complain(:breakdown, "the output is incomplete: {e}")
  }

  if chains.missing.is_empty() { return 0 }
  names = chains.missing.map(period => "{period}{vacating_note(chains, period)}").join(", ")
  complain(:no_full_chain, "the chain stops short of an enactment, as the table lacks {names}")
}

// A missing period that a vacating began was probably repealed or renumbered, so say by what.
fn vacating_note(chains: Chains, missing: Period) -> Text {
  vacating = chains.derivations.vacatings.get(missing) else return ""
  " (earlier use ended {vacating.date} by {vacating.act})"
}
