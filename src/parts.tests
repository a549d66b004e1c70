import ./samples { PartYears, cite, new_year, part_of_1, parts_of_1, source_in }

test "a source is after the parts that are strictly older, and the citation asked for is after all" {
  parts = Parts([part_of_1(0, 1950, 1950), part_of_1(1, 1951, 1951), part_of_1(2, 1952, 1952)])
  expect parts.older_than(source_in(1950)).is_empty()
  expect parts.older_than(source_in(1951)) == parts.all[..1]
  expect parts.older_than(Mention { period: cite(1) }) == parts.all
}

test "a part is too late only if it has steps on both sides of the date" {
  parts = Parts([part_of_1(0, 1950, 1952), part_of_1(1, 1950, 1950)])
  expect parts.find_too_late(source_in(1951)) == parts.all[0]
  expect parts.find_too_late(source_in(each(1950, 1952))) is none
}

test "a part can be taken from on the day that it's vacated, but not later" {
  parts = Parts([part_of_1(0, 1950, 1950, until: 1952)])
  expect parts.any_brought_in(source_in(each(1951, 1952)))
  expect not parts.any_brought_in(each(source_in(1950), source_in(1953), Mention {
    period: cite(1),
  }))
}

test "a mention is marked exactly when it brings in a part" (
  years: [PartYears],
  year: samples.Year?,
) {
  parts = Parts(parts_of_1(years))
  mention = Mention { period: cite(1), date: year.map(given => new_year(given)) }
  expect parts.any_brought_in(mention) == parts.all.any(one => mention.brings_in(one))
}
