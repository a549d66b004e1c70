// derivation TABLE CITATION [--as-of DATE] [--currency]
//
// Prints where a section of a code came from, back to its original enactment.
import cli
import tasks
import time { Date }
import ./assumptions { Files, module_answers_from }
import ./chains { Chains, Cycle, OutOfOrder }
import ./citation { Citation }
import ./history
import ./lookup
import ./report
import ./table_file { FileChanged, LoadError, ModuleError, NewestRow, TableDate }

// Prints where a section came from, with the date and the act behind each step.
data Options {
  table_file: cli.File,  // a CSV file with the columns section, source, date and act
  citation: Text,        // such as "42 U.S.C. § 1983(a)" or "42 1983(a)"
  as_of: TableDate?,     // leave out the rows dated after this day, such as 1985-01-01
  currency: Bool,        // end with the act and the date of the table's newest row
}

Options is cli.Cli {
  table_file as "TABLE", citation as "CITATION", as_of as "--as-of DATE", currency as "--currency"
}

table Failure   | exit_code: u8 {
  no_full_chain | 1
  bad_input     | 2
  breakdown     | 3
}

fn give_up(failure: Failure, message: Str) -> u8 {
  claim result == failure.exit_code

  report.complain(message)
  failure.exit_code
}

// Returning would wait for Python to shut down, and a crash then would replace the exit code with
// 101. The module only reads, so quitting loses nothing.
fn main() { tasks.quit(run_command()) }

fn run_command() -> u8 {
  options = cli.read<Options>("derivation") catch e { return cli.report(e) }
  answer(options)
}

fn answer(options: Options) -> u8 {
  // Exit code 0 means that each of the citation's chains was printed whole, as a file that the
  // module loaded has it, and that `--currency` only added that file's newest row.
  claim every files: Files {
    if result == 0 and module_answers_from(files) {
      any lookup.trace_back(_, _, as_of) returned findings {
        Citation.read(options.citation) == findings.chains.derivations.start.citation
          and as_of == options.as_of
          and any _, whole in files { findings.come_from(whole) }
          and findings.chains.missing.is_empty()
          and report.was_printed(
            history.outlines(findings.chains),
            options.as_of,
            if options.currency { findings.newest } else { none },
          )
      }
    }
  }

  // With `--currency` or without, the chains that were found go on to decide the exit code.
  claim after lookup.trace_back(_, _, _) returned findings {
    any print_chains(printed, as_of, _) returned exit_code {
      identical(printed, findings.chains) and as_of == options.as_of and result == exit_code
    }
  }

  // Whatever the exit code, the currency line is about the same file as the chains.
  claim before print_chains(printed, _, newest) {
    every files: Files {
      if module_answers_from(files) {
        any _, whole in files {
          whole.is_source_of(printed.derivations)
            and newest == if options.currency { whole.newest } else { none }
        }
      }
    }
  }

  start = Citation.read(options.citation)
    else return give_up(:bad_input, report.bad_citation_message(options.citation))

  findings = lookup.trace_back(options.table_file.path(), start, options.as_of) catch e {
    return match e {
      Cycle(cycle) => give_up(:no_full_chain, cycle.text())
      OutOfOrder(fault) => give_up(:no_full_chain, fault.text())
      LoadError(error) => give_up(:bad_input, "{options.table_file}: {error}")
      FileChanged(error) => give_up(:breakdown, error.text())
      ModuleError(error) => give_up(:breakdown, error.message)
    }
  }

  newest = if options.currency { findings.newest } else { none }
  print_chains(findings.chains, options.as_of, newest)
}

fn print_chains(chains: Chains, as_of: Date?, newest: NewestRow?) -> u8 {
  // Unless output is lost, the chains are printed, and the exit code says whether one has a gap.
  claim if report.print never failed {
    result == if chains.missing.is_empty() { 0 } else { 1 }
  } else {
    result == 3
  }

  claim if result != 3 and not chains.derivations.lacks_start() {
    report.was_printed(history.outlines(chains), as_of, newest)
  }

  claim if result == 0 {
    chains.missing.is_empty() and report.was_printed(history.outlines(chains), as_of, newest)
  }

  if chains.derivations.lacks_start() {
    report.complain_of_missing_start(chains, as_of, newest)
    return Failure.no_full_chain.exit_code
  }

  report.print(history.outlines(chains), as_of, newest) catch e {
    return give_up(:breakdown, report.lost_output_message(e))
  }

  if chains.missing.is_empty() { 0 } else { give_up(:no_full_chain, report.gaps_message(chains)) }
}
