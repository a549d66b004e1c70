// Decides which of a period's parts are brought in when the output names it.
import time { Date }
import ./period { Period }

// A period of a provision inside another, that has steps of its own. Positions are in the order of
// their first rows, and the dates are those of the oldest and newest.
pub data Part { period: Period, position: Int, oldest: Date, newest: Date }

// The source of a step, with that step's date, or else the citation that was asked for.
pub data Mention { period: Period, date: Date? = none }

pub fn Mention.is_after(self, oldest: Date) -> Bool {
  date = @date else return true
  oldest < date
}

// A source only brings in a part that was there to be taken: one that already had a step, and that
// wasn't vacated before that day. The citation asked for brings in those that haven't been vacated.
pub fn Mention.brings_in(self, one: Part) -> Bool {
  @is_after(one.oldest) and @day() <= one.last_day()
}

// Days are numbers here, so that "no date" can come after them all.
pub fn Mention.day(self) -> Int { day_or_last(@date) }

// The last day on which a step can take from the part.
pub fn Part.last_day(self) -> Int { day_or_last(@period.span.until) }

fn day_or_last(date: Date?) -> Int { date?.day_number() else Int.max_value() }

pub proof fn Mention.brings_in_by_date(self, one: Part) {
  claim @brings_in(one) == match @date {
    some(date) => one.oldest < date and (one.period.span.until is not some(until) or date <= until)
    none => one.period.span.until is none
  }
}

// One period's parts. They're oldest first, so any mention is after the first few, and many
// steps from a period with many parts don't each have to go through them all.
pub type Parts {
  pub readonly all: List<Part>,
  newest_so_far: List<Date>,
  last_day_so_far: List<Int>,
}
  claim is_oldest_first(@all) and is_bounded_by(@all, @newest_so_far)
  claim has_last_days(@all, @last_day_so_far)

pub fn Parts.new(take all: List<Part>) -> Parts {
  proved require is_oldest_first(all)
  claim result.all == old all

  var newest_so_far = List<Date>(), last_day_so_far = List<Int>()
  for one in all {
    newest_so_far.push(max(newest_so_far.last() else one.newest, one.newest))
    last_day_so_far.push(max(last_day_so_far.last() else one.last_day(), one.last_day()))
  }

  Parts { all, newest_so_far, last_day_so_far }
}

// The mention brings in those of these that haven't been vacated by then.
pub fn Parts.older_than(self, mention: Mention) -> [Part] {
  from self
  claim result == @all.filter(one => mention.is_after(one.oldest))
  claim result.is_prefix_of(@all)

  @all[..@all.partition_point(one => mention.is_after(one.oldest))]
}

pub spec fn Parts.brought_in(self, mention: Mention) -> [Part] {
  @older_than(mention).filter(one => mention.brings_in(one))
}

pub fn Parts.any_brought_in(self, mention: Mention) -> Bool {
  claim result == not @brought_in(mention).is_empty()

  older = @older_than(mention).size
  older > 0 and mention.day() <= @last_day_so_far[older - 1]
}

// Finds a part that the mention brings in, but that also has a step after the mention's date.
pub fn Parts.find_too_late(self, mention: Mention) -> Part? {
  claim if mention.date is some(date) {
    match result {
      some(late) => @brought_in(mention).has(late) and late.newest > date
      none => every one in @brought_in(mention) { one.newest <= date }
    }
  }

  date = try mention.date
  older = @older_than(mention)
  if older.is_empty() or @newest_so_far[older.size - 1] <= date { return none }
  try older.first_where(one => one.newest > date and mention.brings_in(one))
}

pub spec fn is_oldest_first(parts: [Part]) -> Bool {
  every at in 1..parts.size { parts[at - 1].oldest <= parts[at].oldest }
}

spec fn is_bounded_by(parts: [Part], newest_so_far: [Date]) -> Bool {
  newest_so_far.size == parts.size and every at, bound in newest_so_far {
    every before in 0..=at { parts[before].newest <= bound }
  }
}

spec fn has_last_days(parts: [Part], last_day_so_far: [Int]) -> Bool {
  last_day_so_far.size == parts.size and every at, last in last_day_so_far {
    every before in 0..=at { parts[before].last_day() <= last }
      and any before in 0..=at { parts[before].last_day() == last }
  }
}
