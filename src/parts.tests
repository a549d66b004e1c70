import ./samples { Year, cite, new_year }

fn part_of_1(position: Int, first: Year, second: Year) -> Part {
  Part {
    section: Period { citation: Citation { ..cite(1).citation, subsection: "({position})" } },
    position,
    oldest: new_year(min(first, second)),
    newest: new_year(max(first, second)),
  }
}

fn source_in(year: Year) -> Mention { Mention { provision: cite(1), date: new_year(year) } }

test "a source brings in the parts that are strictly older, and the citation asked for has all" {
  parts = Parts([part_of_1(0, 1950, 1950), part_of_1(1, 1951, 1951), part_of_1(2, 1952, 1952)])
  expect parts.brought_in(source_in(1950)).is_empty()
  expect parts.brought_in(source_in(1951)) == parts.all[..1]
  expect parts.brought_in(Mention { provision: cite(1) }) == parts.all
}

test "a part is too late only if it has steps on both sides of the date" {
  parts = Parts([part_of_1(0, 1950, 1952), part_of_1(1, 1950, 1950)])
  expect parts.find_too_late(source_in(1951)) == parts.all[0]
  expect parts.find_too_late(source_in(each(1950, 1952))) is none
}

test "each part is new just once, whatever the order of mentions" (
  spans: [(Year, Year)],
  years: [Year],
) {
  all = List.filled_by(spans.size, at => part_of_1(at, spans[at].0, spans[at].1))
  parts = Parts(all.sorted_by(one => one.oldest))
  var tally = Tally(), new = List<Part>()
  for year in years {
    new.extend(tally.add(cite(1).citation, parts.brought_in(source_in(year))))
  }

  expect new.sorted_by(one => one.position)
    == all.filter(one => years.any(year => one.oldest < new_year(year)))
}
