import ./samples { Row, cite, entry_in, row }

test "each section behind the start is asked about once, and no other" (rows: [Row]) {
  var reachable = Set.of([1])
  for _ in rows {
    for each_row in rows {
      if reachable.has(each_row.section) and each_row.source is some(source) {
        reachable.add(source)
      }
    }
  }

  var asked = List<Period>()
  derivations = samples.gather_by(period => {
    asked.push(period)
    entry_in(rows, period)
  })

  expect asked.size == reachable.size and Set.of(asked) == Set.of(reachable.map(n => cite(n)))
  for period in asked {
    expect derivations.entries.get(period) == entry_in(rows, period)
  }
}

test "a section that isn't in the table has no steps" {
  derivations = samples.gather([row(1, 2, 1950)])
  expect derivations.steps(cite(1)).size == 1 and derivations.steps(cite(2)).is_empty()
}
