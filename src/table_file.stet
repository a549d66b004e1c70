// The Python module that holds the derivation table. table_file.py answers the port, by calling
// legacy/derivation_table.py.
import grants
import time { Date }
import ./period { Span, Vacating }

pub foreign type TableFile

// The source is a canonical citation, or none for an original enactment. The span is that of the
// period that the source was in on the day before.
pub data Row { source: Text?, date: Date, act: Text, source_span: Span = Span {} }

// A section is dated by its newest step, which gave it its present form.
pub data Listing { dated: Date, rows: List<Row> } where rows.size > 0

// The digest identifies the contents of the file that the reply came from. `oldest_in_parts` is
// the date of the oldest step within the span in any of the section's parts, if there is one.
// `vacating` is one of the section's on the span's first day.
pub data StepsReply {
  digest: Text,
  listing: Listing?,
  oldest_in_parts: Date?,
  vacating: Vacating? = none,
}

// The first row with the table's latest date, whether it's a step or a vacating.
pub data NewestRow { date: Date, act: Text }

// Every lookup begins with this reply, so `newest` comes with it. A question of its own would be
// one more that could crash. It's none if the table has no rows.
pub data SpanReply { digest: Text, span: Span, newest: NewestRow? }

// A period of a provision inside another, that has steps of its own. Positions are in the order of
// their first rows, and the dates are those of the oldest and newest.
pub data PartListing { citation: Text, span: Span, position: Int, oldest: Date, newest: Date }

pub data PartsReply { digest: Text, parts: List<PartListing> }

pub type LoadError =
  | unusable_name
  | not_a_file
  | unreadable(reason: Text)
  | damaged(line: Int, reason: Text)

LoadError is Shown {
  fn text(self) -> Text {
    match self {
      :unusable_name => "the file's name can't be used, as it has a line break or isn't UTF-8"
      :not_a_file =>
        "the table has to be an ordinary file, so that it can be read again after a crash"
      :unreadable(reason) => reason
      :damaged(line, reason) => "line {line}: {reason}"
    }
  }
}

// The file was replaced while the module was starting, or written to during a load or between two.
pub data FileChanged {}

FileChanged is Shown {
  fn text(self) -> Text {
    "the table's file changed during the lookup, so please try again"
  }
}

pub table ModuleError | message: Str {
  wrong_answer        | "the table's module gave an answer that can't be right"
  keeps_crashing      | "the table's module crashes again each time that it's rebuilt"
}

// Python has no year 0, so the table doesn't either.
pub type TableDate = Date where it.year > 0, "must be in the year 0001 or later"

pub port TableFiles {
  // This doesn't read the file. The first question does, because a handle has to be made in
  // main's own task, where a crash during the long load would end the program. Every reply leaves
  // out the rows that are dated after `as_of`.
  TableFile.open(file: grants.Readable, as_of: TableDate?) -> TableFile

  TableFile.last_span(self, citation: Str) readonly -> SpanReply fails LoadError | FileChanged
    guarded claim if succeeds { result.span.until is none }

  // Lists the section's own steps within the span.
  TableFile.step_back(self, citation: Str, span: Span) readonly -> StepsReply
    fails LoadError | FileChanged
    // No step is from outside the span, and each source's period has the day before its step.
    guarded claim if succeeds and result.listing is some(listing) {
      every row in listing.rows {
        span.has(row.date) and row.source_span.has_day_before(row.date)
      }
    }
    // A vacating began the span, unless it has no beginning.
    guarded claim if succeeds { result.vacating?.date == span.began }
    // No step is dated later than the section that it derives.
    guarded claim if succeeds and result.listing is some(listing) {
      every row in listing.rows { row.date <= listing.dated }
    }
    // The section's date is that of one of its steps.
    guarded claim if succeeds and result.listing is some(listing) {
      any row in listing.rows { row.date == listing.dated }
    }

  // Lists the parts in one of the provision's periods. Some may have been vacated before it ended.
  TableFile.parts(self, citation: Str, span: Span) readonly -> PartsReply
    fails LoadError | FileChanged
    // No part has a step from outside its span.
    guarded claim if succeeds {
      every one in result.parts { one.span.has(one.oldest) and one.span.has(one.newest) }
    }
    // The oldest come first.
    guarded claim if succeeds {
      every at in 1..result.parts.size { result.parts[at - 1].oldest <= result.parts[at].oldest }
    }
}
