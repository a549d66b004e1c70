// All that the proofs assume of the Python module. Like whole_table.stet, this is only for claims.
import ./citation { Citation }
import ./derivations { Step }
import ./parts { Part }
import ./period { Period }
import ./table_file { Listing, PartListing, Row, TableFile }
import ./whole_table { WholeTable }

// The table in each version of the file, by its digest.
pub type Files = Map<Text, WholeTable>

// Each reply has the period, the rows or the parts that the file with its digest has for the
// citation, up to the as-of date, and the first has that file's newest row. Nothing is assumed
// about when the module crashes.
pub spec fn module_answers_from(files: Files) -> Bool {
  every TableFile.last_span(_, text) returned reply {
    if Citation.read_canonical(text) is some(asked) {
      files.get(reply.digest) is some(whole)
        and whole.rows.is_last_period(Period { citation: asked, span: reply.span })
        and reply.newest == whole.newest
    }
  }
    and every TableFile.step_back(_, text, span) returned reply {
      if Citation.read_canonical(text) is some(asked) {
        files.get(reply.digest) is some(whole)
          and lists(reply.listing, whole.rows.own_steps(Period { citation: asked, span }))
          and whole.begins(Period { citation: asked, span }, reply.vacating)
          and whole.has_no_older_part(Period { citation: asked, span }, reply.oldest_in_parts)
      }
    }
    and every TableFile.parts(_, text, span) returned reply {
      if Citation.read_canonical(text) is some(asked) {
        files.get(reply.digest) is some(whole)
          and lists_parts(reply.parts, whole.parts_of(Period { citation: asked, span }))
      }
    }
}

pub spec fn lists_parts(given: [PartListing], held: [Part]) -> Bool {
  given.size == held.size and every at, listing in given {
    Citation.read_canonical(listing.citation) == held[at].period.citation
      and listing.span == held[at].period.span
      and listing.position == held[at].position
      and listing.oldest == held[at].oldest
      and listing.newest == held[at].newest
  }
}

spec fn lists(listing: Listing?, held: [Step]) -> Bool {
  given = listing else return held.is_empty()
  given.rows.size == held.size and every at, row in given.rows { is_row_of(row, held[at]) }
}

pub spec fn is_row_of(row: Row, step: Step) -> Bool {
  row.date == step.date and row.act == step.act and match row.source {
    some(text) => Citation.read_canonical(text) is some(citation)
      and step.source == Period { citation, span: row.source_span }
    none => step.source is none
  }
}
