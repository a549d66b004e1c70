// The Python module that holds the derivation table. table_file.py answers the port, by calling
// legacy/derivation_table.py.
import grants
import time { Date }

pub foreign type TableFile

// The source is a canonical citation, or none for an original enactment.
pub data Row { source: Text?, date: Date, act: Text }

// A section is dated by its newest step, which gave it its present form.
pub data Listing { dated: Date, rows: List<Row> } where rows.size > 0

// The digest identifies the contents of the file that the answer came from.
pub data Answer { digest: Text, listing: Listing? }

pub type LoadError =
  | unusable_name
  | not_a_file
  | replaced
  | unreadable(reason: Text)
  | damaged(line: Int, reason: Text)

LoadError is Shown {
  fn text(self) -> Text {
    match self {
      :unusable_name => "the file's name can't be used, as it has a line break or isn't UTF-8"
      :not_a_file =>
        "the table has to be an ordinary file, so that it can be read again after a crash"
      :replaced => "the file was replaced while the module was starting"
      :unreadable(reason) => reason
      :damaged(line, reason) => "line {line}: {reason}"
    }
  }
}

pub port TableFiles {
  // This doesn't read the file. The first `step_back` does, because a handle has to be made in
  // main's own task, where a crash during the long load would end the program.
  TableFile.open(file: grants.Readable) -> TableFile

  TableFile.step_back(self, section: Str) readonly -> Answer fails LoadError
    // No step is dated later than the section that it derives.
    guarded claim if succeeds and result.listing is some(listing) {
      every row in listing.rows { row.date <= listing.dated }
    }
    // The section's date is that of one of its steps.
    guarded claim if succeeds and result.listing is some(listing) {
      any row in listing.rows { row.date == listing.dated }
    }
}
