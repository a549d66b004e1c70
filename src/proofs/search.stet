// The lemmas behind the claims in search.stet.
part of derivations

proof fn start_is_reachable(start: Period) {
  claim every whole: WholeTable { reaches_all_of(whole, start, Mention { period: start }) } by {
    whole.reaches_start(start)
    whole.reaches_further(start, start, Mention { period: start })
  }
}

proof fn sources_are_reachable(search: Search, entry: Entry) {
  claim every whole: WholeTable {
    every step in entry.steps {
      if search.agrees_with(whole)
          and search.asked is some(asked)
          and whole.gives(asked, entry)
          and step.mention() is some(mention) {
        reaches_all_of(whole, search.start, mention)
      }
    }
  } by {
    if search.agrees_with(whole)
        and search.asked is some(asked)
        and whole.gives(asked, entry)
        and step.mention() is some(mention)
        and search.waiting.last() is some(period) {
      // The entry is the last waiting period's, even if an enclosing provision was asked about.
      prove whole.reaches(search.start, period) and whole.steps(period) == entry.steps
      whole.reaches_further(search.start, period, mention)
    }
  }
}

// The search has the table's parts for a mention, unless it has yet to ask or there are none.
proof fn older_parts_are_known(search: Search, mention: Mention) {
  claim every whole: WholeTable {
    if search.agrees_with(whole) {
      if search.parts.get(mention.period) is some(held) {
        held.older_than(mention) == whole.older_parts(mention)
          and whole.older_parts(mention).is_prefix_of(whole.parts_of(mention.period))
      } else {
        search.may_bring_in(mention) or whole.older_parts(mention).is_empty()
      }
    }
  }
}

// `new` is what the tally returned for the mention, out of the `older` parts.
proof fn the_right_parts_are_reached(
  before: Search,
  after: Search,
  mention: Mention,
  older: [Part],
  new: [Part],
) {
  require before.pending.has(mention) and after.start == before.start
  require before.parts.get(mention.period) is some(held) and older == held.older_than(mention)
  require after.parts.has(mention.period)
  require every one in new { older.has(one) and mention.brings_in(one) }
  require every at, one in older {
    if mention.brings_in(one) { before.tally.skips(mention.period, at, one) or new.has(one) }
  }

  require every period: Period {
    every at: Size {
      every one: Part {
        if after.tally.skips(period, at, one) and not before.tally.skips(period, at, one) {
          period == mention.period and at < older.size and (older[at] != one or new.has(one))
        }
      }
    }
  }

  require every period: Period {
    after.reached.has(period)
      == (before.reached.has(period) or any one in new { one.period == period })
  }

  claim every whole: WholeTable {
    if before.agrees_with(whole) {
      after.reached_periods_are_reachable(whole)
        and after.has_brought_in(whole, mention)
        and after.skips_only_reached_parts(whole)
    }
  }

  older_parts_are_known(before, mention)
  prove every whole: WholeTable {
    every one in new {
      if before.agrees_with(whole) {
        whole.brought_in(mention).has(one) and whole.reaches(before.start, one.period)
      }
    }
  }

  prove every whole: WholeTable {
    every at, one in whole.older_parts(mention) {
      if before.agrees_with(whole) and mention.brings_in(one) { after.reached.has(one.period) }
    }
  } by {
    prove whole.parts_of(mention.period).get(at) == one
    prove older.get(at) == one
    prove before.tally.skips(mention.period, at, one) or new.has(one)
  }

  prove every whole: WholeTable {
    every period: Period {
      every at, one in whole.parts_of(period) {
        if before.agrees_with(whole) and after.tally.skips(period, at, one) {
          after.reached.has(one.period)
        }
      }
    }
  } by {
    if not before.tally.skips(period, at, one) {
      prove period == mention.period and older.get(at) == one
      prove new.has(one)
    }
  }
}
