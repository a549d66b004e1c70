// Follows a citation back through the Python module, one step at a time.
import ./chain { Chain }
import ./citation { Citation }
import ./derivations { Derivations, Entry, Step }
import ./table_file { Listing, TableFile }

pub table ModuleError | message: Str {
  wrong_answer        | "the table's module gave an answer that can't be right"
}

pub fn trace_back(file: TableFile, start: Citation) -> Chain {
  derivations = Derivations.gather(start, section => ask(file, section))
  Chain.of(start, derivations)
}

fn ask(file: TableFile, section: Citation) -> Entry? {
  listing = try file.step_back(section.text()).listing
  var steps = List<Step>()
  for row in listing.rows {
    source =
      row.source.map(text => Citation.read_canonical(text) else fail ModuleError.wrong_answer)
    steps.push(Step { source, date: row.date, act: row.act })
  }

  Entry(listing.dated, steps)
}
