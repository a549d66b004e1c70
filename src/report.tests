import system { FakeStdout }
import ./chains { Chains }
import ./derivations { Derivations, Entry, Step }
import ./history
import ./samples { Row, cite, gather, new_year, row }

with Stdout, Console = FakeStdout.new()

fn drawn(derivations: Derivations) -> Text {
  print(history.outlines(Chains.of(derivations)), none, none)
  Stdout.out.utf8() else panic("the report is text")
}

test "a chain with no fork stays in one column" {
  expect drawn(gather([row(1, 2, 1953), row(2, 3, 1952), row(3, none, 1950)])) == """
    1 § 1
    1953-01-01  from 1 § 2 by Act 1
    1952-01-01  from 1 § 3 by Act 2
    1950-01-01  enacted by Act 3

    """
}

test "every branch is drawn, and ends at an enactment, a gap or a section that's traced above" {
  rows = [
    row(1, 2, 1953),
    row(1, 3, 1953),
    row(1, none, 1951),
    row(2, 4, 1952),
    row(2, 5, 1952),
    row(3, 4, 1951),
    row(4, none, 1950),
  ]
  expect drawn(gather(rows)) == """
    1 § 1
    ├─ 1953-01-01  from 1 § 2 by Act 1
    │  ├─ 1952-01-01  from 1 § 4 by Act 2
    │  │  1950-01-01  enacted by Act 4
    │  └─ 1952-01-01  from 1 § 5 [not in the table] by Act 2
    ├─ 1953-01-01  from 1 § 3 by Act 1
    │  1951-01-01  from 1 § 4 [traced above] by Act 3
    └─ 1951-01-01  enacted by Act 1

    """
}

test "an act's control characters aren't printed" {
  step = Step { source: none, date: new_year(1950), act: "An\u{1b}[2J Act" }
  derivations = samples.gather_by(period => Entry(period.citation, step.date, [step]))
  expect drawn(derivations) == "1 § 1\n1950-01-01  enacted by An\u{fffd}[2J Act\n"
}

// Draws the tree by recursion, straight from the rows.
fn model(rows: [Row], section: Int, indent: Str, edit traced: List<Int>) -> Text {
  own = rows.filter(row => row.section == section)
  var output = ""
  for at, each_row in own {
    (mark, below) = if own.size == 1 {
      ("", "")
    } else if at + 1 < own.size {
      ("├─ ", "│  ")
    } else {
      ("└─ ", "   ")
    }

    output += "{indent}{mark}{each_row.year}-01-01  "
    output += match each_row.source {
      none => "enacted by Act {section}\n"
      some(source) if not rows.any(row => row.section == source) =>
        "from 1 § {source} [not in the table] by Act {section}\n"
      some(source) if traced.has(source) => "from 1 § {source} [traced above] by Act {section}\n"
      some(source) => {
        traced.push(source)
        "from 1 § {source} by Act {section}\n" + model(rows, source, indent + below, edit traced)
      }
    }
  }

  output
}

test "the tree matches a recursive model" (links: [(samples.Section, samples.Section)]) {
  // Each source has a higher number and is no newer, so the chain is always accepted.
  rows = links.map(((a, b)) => {
    section = min(a, b)
    row(section, if a == b { none } else { max(a, b) }, 1953 - section / 2)
  })

  var traced = List<Int>()
  heading = if rows.any(row => row.section == 1) { "1 § 1\n" } else { "1 § 1 [not in the table]\n" }
  expect drawn(gather(rows)) == heading + model(rows, 1, "", edit traced)
}
