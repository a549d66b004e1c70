// Keeps track of the parts that have been brought in, so that each is only dealt with once.
import ./parts { Mention, Part }
import ./period { Period }

// A mention skips whole blocks of parts that are already in, or were vacated too soon. So among a
// million parts, it looks at about 2,000 blocks, and into just the last and those with a new part.
const block_size = 512

pub type Tally { checklists: Map<Period, Checklist> = Map() }

pub fn Tally.new() -> Tally {
  claim every period: Period {
    every at: Size {
      every one: Part { not result.skips(period, at, one) }
    }
  }

  claim every period: Period { result.handed_over(period).is_empty() }

  Tally {}
}

// The position among the period's parts of each one that's been returned so far, in order.
pub spec fn Tally.handed_over(self, period: Period) -> [Int] {
  if @checklists.get(period) is some(checklist) { checklist.handed_over } else { [] }
}

pub spec fn Tally.remembers(self, earlier: Tally) -> Bool {
  opaque

  every period: Period {
    earlier.handed_over(period).is_prefix_of(@handed_over(period))
  }
}

// No part is handed over twice, however many mentions name its period.
pub proof fn Tally.hands_over_once(self, period: Period, at: Int) {
  claim @handed_over(period).count_of(at) <= 1
}

// The record has kept all that it had, and gained the position in `older` of each returned part.
spec fn records(before: [Int], after: [Int], older: [Part], returned: [Part]) -> Bool {
  before.is_prefix_of(after)
    and after.size == before.size + returned.size
    and every n, one in returned { older.get(after[before.size + n]) == one }
}

// No later mention will return this part, if it has this position among the period's.
pub spec fn Tally.skips(self, period: Period, at: Int, one: Part) -> Bool {
  @checklists.get(period) is some(checklist) and checklist.skips(at, one)
}

// Returns the parts that the mention brings in, but that no earlier one of its period did.
// `older` is the first few of that period's parts.
pub fn Tally.add(edit self, mention: Mention, older: [Part]) -> List<Part> {
  claim every one in result { older.has(one) and mention.brings_in(one) }
  claim every at, one in older {
    if mention.brings_in(one) { (old self).skips(mention.period, at, one) or result.has(one) }
  }

  // A part is only skipped once it's been returned.
  claim every period: Period {
    every at: Size {
      every one: Part {
        if @skips(period, at, one) and not (old self).skips(period, at, one) {
          period == mention.period and at < older.size and (older[at] != one or result.has(one))
        }
      }
    }
  }

  // All that's returned goes on the record, and nothing ever comes off it.
  claim every period: Period {
    returned = if period == mention.period { result[..] } else { [] }
    records((old self).handed_over(period), @handed_over(period), older, returned)
  }

  if older.is_empty() { return [] }
  edit checklist = @checklists.get_or_insert(mention.period, Checklist {})
  checklist.add(mention, older)
}

// Which of one period's parts are in. No part that's left in a block has a later last day than
// the block's.
type Checklist {
  is_in: List<Bool> = [],
  last_days: List<Int> = [],
  handed_over: ProofOnly<List<Int>> = proof_only([]),
}
  claim every at: Int {
    @handed_over.count_of(at) == if @is_in.get(at) == true { 1 } else { 0 }
  }

spec fn Checklist.skips(self, at: Int, one: Part) -> Bool {
  at >= 0
    and (@is_in.get(at) == true
      or (@last_days.get(at / block_size) is some(last) and last < one.last_day()))
}

// What's skipped now was skipped before, or has been returned, unless it isn't the part that has
// that position.
spec fn Checklist.only_skips(self, before: Checklist, older: [Part], returned: [Part]) -> Bool {
  every at: Size {
    every one: Part {
      if @skips(at, one) and not before.skips(at, one) {
        at < older.size and (older[at] != one or returned.has(one))
      }
    }
  }
}

fn Checklist.add(edit self, mention: Mention, older: [Part]) -> List<Part> {
  claim every one in result { older.has(one) and mention.brings_in(one) }
  claim every at, one in older {
    if mention.brings_in(one) { (old self).skips(at, one) or result.has(one) }
  }

  claim @only_skips(old self, older, result)
  claim records(old @handed_over, @handed_over, older, result)

  blocks = older.size.ceil_div(block_size)
  @is_in.grow_to(older.size, false)
  @last_days.grow_to(blocks, Int.max_value())

  var new = List<Part>()
  day = mention.day()
  for block in 0..blocks {
    invariant @only_skips(old self, older, new)
    invariant every at, one in older {
      if at < block * block_size and mention.brings_in(one) {
        (old self).skips(at, one) or new.has(one)
      }
    }

    if day <= @last_days[block] { new.append(@add_block(mention, older, block)) }
  }

  new
}

fn Checklist.add_block(edit self, mention: Mention, older: [Part], block: Size) -> List<Part> {
  require block * block_size < older.size <= @is_in.size and block < @last_days.size
  claim @is_in.size == (old @is_in).size and @last_days.size == (old @last_days).size
  claim every one in result { older.has(one) and mention.brings_in(one) }
  claim every at, one in older {
    if at / block_size == block and mention.brings_in(one) {
      (old self).skips(at, one) or result.has(one)
    }
  }

  claim @only_skips(old self, older, result)
  claim records(old @handed_over, @handed_over, older, result)

  (first, end) = (block * block_size, (block + 1) * block_size)
  var new = List<Part>(), last_day = Int.min_value()
  for at in first..min(end, older.size) {
    invariant every i in first..at {
      (old @is_in)[i]
        or if mention.brings_in(older[i]) {
          new.has(older[i])
        } else {
          older[i].last_day() <= last_day
        }
    }

    if @is_in[at] { continue }
    if mention.brings_in(older[at]) {
      @is_in[at] = true
      @handed_over = proof_only(@handed_over + [at])
      new.push(older[at])
    } else {
      last_day = max(last_day, older[at].last_day())
    }
  }

  // Otherwise the block may have parts that weren't looked at.
  if end <= older.size { @last_days[block] = last_day }
  new
}
