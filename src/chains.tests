import ./samples { Row, cite, gather, new_year, row }

fn chains_of(rows: [Row]) -> Chains { Chains.of(gather(rows)) }

fn named(section: Int) -> Name {
  Name { period: cite(section), listed_as: cite(section).citation }
}

fn cycle(sections: [Int]) -> Cycle { Cycle { names: sections.map(section => named(section)) } }

// The verdict on a table, as a value that can be compared.
type Verdict = accepted | cycle(Cycle) | out_of_order(OutOfOrder)

fn verdict(rows: [Row]) -> Verdict {
  _ = chains_of(rows) catch e {
    return match e {
      Cycle(fault) => :cycle(fault)
      OutOfOrder(fault) => :out_of_order(fault)
    }
  }

  :accepted
}

expect verdict([row(1, 1, 1950)]) == :cycle(cycle([1, 1]))

test "a cycle names its own sections, and not those that lead to it" {
  rows = [row(1, 5, 1953), row(1, 2, 1953), row(2, 3, 1952), row(3, 4, 1951), row(4, 2, 1950)]
  expect verdict(rows) == :cycle(cycle([2, 3, 4, 2]))
}

test "a cycle is named even if a date is out of order before it closes" {
  expect verdict([row(1, 2, 1950), row(2, 3, 1953), row(3, 1, 1952)]) == :cycle(cycle([1, 2, 3, 1]))
}

test "branches that meet again aren't a cycle, and steps may share a date" {
  rows = [row(1, 2, 1950), row(1, 3, 1950), row(2, 4, 1950), row(3, 4, 1950), row(4, none, 1950)]
  expect verdict(rows) == :accepted
}

test "a fault elsewhere in the table doesn't matter" {
  expect verdict([row(1, none, 1950), row(2, 2, 1950), row(3, 4, 1950), row(4, none, 1953)])
    == :accepted
}

test "a shared source is checked against each branch that reaches it" {
  rows = [row(1, 2, 1953), row(1, 3, 1953), row(2, 4, 1952), row(3, 4, 1950), row(4, none, 1951)]
  expect verdict(rows) == :out_of_order(OutOfOrder {
    derived: named(3),
    date: new_year(1950),
    source: cite(4),
    later: named(4),
    later_date: new_year(1951),
  })
}

// Lists every way back from section 1, up to the step that first revisits a section.
fn ways_back(rows: [Row]) -> List<List<Row>> {
  var ways: List<List<Row>> = Set.of(rows).filter(row => row.section == 1).map(row => [row])
  var at = 0
  while ways.get(at) is some(listed) {
    way = copy listed
    at += 1
    if revisits(way) { continue }
    for next in Set.of(rows) {
      if way[way.size - 1].source == next.section { ways.push(way + [next]) }
    }
  }

  ways
}

fn revisits(way: [Row]) -> Bool { way.any(row => way[way.size - 1].source == row.section) }

type FewRows = List<Row> where it.size <= 14  // The model takes exponential time.

test "the verdict matches a model that tries every way back" (rows: FewRows) {
  ways = ways_back(rows)
  has_cycle = ways.any(way => revisits(way))
  is_in_order = ways.all(way => way.map(row => -row.year).is_sorted())
  match verdict(rows) {
    :accepted => expect not has_cycle and is_in_order
    :out_of_order(_) => expect not has_cycle and not is_in_order
    :cycle(fault) => expect ways.any(way => revisits(way) and fault == cycle_at_end(way))
  }
}

fn cycle_at_end(way: [Row]) -> Cycle {
  again = way[way.size - 1].source else panic("the way revisits a section")
  sections = way.map(row => Int(row.section))
  cycle(sections[(sections.find(again) else panic("it was visited"))..] + [again])
}
