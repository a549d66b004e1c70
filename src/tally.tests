import random
import ./parts { Parts }
import ./samples { PartYears, Year, part_of_1, parts_of_1, source_in }

fn check_mentions(parts: Parts, years: [Int]) {
  var tally = Tally(), earlier = List<Mention>()
  for year in years {
    mention = source_in(year)
    expect tally.add(mention, parts.older_than(mention)) == parts.all.filter(
      one => mention.brings_in(one) and not earlier.any(done => done.brings_in(one))
    )
    earlier.push(mention)
  }
}

test "each part is new just once, whatever the order of mentions" (
  spans: [PartYears],
  years: [Year],
) {
  check_mentions(Parts(parts_of_1(spans)), years.map(year => Int(year)))
}

test "no part is lost in a block that's skipped" {
  var rng = random.new(each(0..10))
  all = List.filled_by(4 * block_size, at => {
    year = 1900 + at / 100
    part_of_1(at, year, year, if rng.below(500) == 0 { none } else { year + 1 + rng.below(3) })
  })

  check_mentions(Parts(all), List.filled_by(30, _ => 1900 + rng.below(26)))
}
