// Decides which of a provision's parts are brought in when the output names it.
import time { Date }
import ./citation { Citation }
import ./period { Period }

// A provision inside another, that has rows of its own. Positions are in the order of first rows,
// and the dates are those of its oldest and newest steps.
pub data Part { section: Period, position: Int, oldest: Date, newest: Date }

// The source of a step, with that step's date, or else the citation that was asked for.
pub data Mention { provision: Period, date: Date? = none }

// A source only brings in a part that was already there to be taken.
pub fn Mention.brings_in(self, oldest: Date) -> Bool {
  date = @date else return true
  oldest < date
}

// One provision's parts. They're oldest first, so any mention brings in the first few, and many
// steps from a section with many parts don't each have to go through them all.
pub type Parts { pub readonly all: List<Part>, newest_so_far: List<Date> }
  claim is_oldest_first(@all) and is_bounded_by(@all, @newest_so_far)

pub fn Parts.new(take all: List<Part>) -> Parts {
  proved require is_oldest_first(all)
  claim result.all == old all

  var newest_so_far = List<Date>()
  for at, one in all {
    invariant is_bounded_by(all[..at], newest_so_far)

    newest_so_far.push(max(newest_so_far.last() else one.newest, one.newest))
  }

  Parts { all, newest_so_far }
}

pub fn Parts.brought_in(self, mention: Mention) -> [Part] {
  from self
  claim result == @all.filter(one => mention.brings_in(one.oldest))
  claim result.is_prefix_of(@all)

  @all[..@all.partition_point(one => mention.brings_in(one.oldest))]
}

// Finds a part that the mention brings in, but that also has a step after the mention's date.
pub fn Parts.find_too_late(self, mention: Mention) -> Part? {
  claim if mention.date is some(date) {
    match result {
      some(late) => @brought_in(mention).has(late) and late.newest > date
      none => every one in @brought_in(mention) { one.newest <= date }
    }
  }

  date = try mention.date
  brought = @brought_in(mention)
  if brought.is_empty() or @newest_so_far[brought.size - 1] <= date { return none }
  try brought.first_where(one => one.newest > date)
}

// How many of each provision's parts have been brought in so far.
pub type Tally { counts: Map<Citation, Size> = Map() }

pub fn Tally.new() -> Tally { Tally {} }

pub fn Tally.count(self, provision: Citation) -> Size { @counts.get(provision) else 0 }

// Counts what a mention of the provision brings in, and returns the parts that no earlier one did.
pub fn Tally.add(edit self, provision: Citation, brought: [Part]) -> [Part] {
  from brought
  claim result == brought[min((old self).count(provision), brought.size)..]
  claim every other: Citation {
    @count(other) == max((old self).count(other), if other == provision { brought.size } else { 0 })
  }

  earlier = @count(provision)
  if brought.size <= earlier { return [] }
  @counts[provision] = brought.size
  brought[earlier..]
}

pub spec fn is_oldest_first(parts: [Part]) -> Bool {
  every at in 1..parts.size { parts[at - 1].oldest <= parts[at].oldest }
}

spec fn is_bounded_by(parts: [Part], newest_so_far: [Date]) -> Bool {
  newest_so_far.size == parts.size and every at, bound in newest_so_far {
    every before in 0..=at { parts[before].newest <= bound }
  }
}
