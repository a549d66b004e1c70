// Decides whether a lookup's derivations make chains that can be printed.
import time { Date }
import ./derivations { Derivations, Name, Step }
import ./parts { Mention }
import ./period { Period }

// Each period came from the next, and the last is the first again.
pub data Cycle { names: List<Name> }

Cycle is Shown {
  fn text(self) -> Text {
    "the chain has a cycle: " + @names.map(name => name.text()).join(", from ")
  }
}

pub spec fn Cycle.periods(self) -> List<Period> { @names.map(name => name.period) }

// `derived` was made from the source on `date`, but `later` has a step after that. It's the
// source itself, or a part that the source brings in.
pub data OutOfOrder { derived: Name, date: Date, source: Period, later: Name, later_date: Date }

OutOfOrder is Shown {
  fn text(self) -> Text {
    "the dates are out of order: {@derived} came from {@source} on {@date}, "
      + "but {@later} has a later step, on {@later_date}"
  }
}

// Numbers periods so that each is above all of its sources, which a cycle would make impossible.
type Ranks = Map<Period, Int>

// The start's chain, and that of each part that's brought in. `missing` has the periods that
// are reported as not in the table.
pub type Chains {
  pub readonly derivations: Derivations,
  pub readonly missing: List<Period>,
  ranks: Ranks,
}
  claim @derivations.are_missing(@missing)
  claim if @derivations.lacks_start() { not @missing.is_empty() }
  claim is_ranked(@derivations, @ranks)
    and every period, _ in @derivations.entries { @ranks.has(period) }
  claim every period, _ in @ranks { goes_back_in_time(@derivations, period) }

// A cycle nearly always has a date out of order too, so it's looked for first.
pub fn Chains.of(take derivations: Derivations) -> Chains {
  claim if succeeds { identical(result.derivations, old derivations) }

  // A chain is only rejected for a fault that it really has.
  claim if fails Cycle(cycle) { is_cycle(old derivations, cycle) }
  claim if fails OutOfOrder(fault) { is_out_of_order(old derivations, fault) }

  var ranks = Ranks()
  for period, _ in derivations.entries {
    if not ranks.has(period) { rank_periods(period, derivations, edit ranks) }
  }

  for period, _ in ranks { check_dates(derivations, period) }

  missing = derivations.find_missing()
  Chains { derivations, missing, ranks }
}

// A period on the way back, and how many of its steps have been followed to their ends.
data Visit { period: Period, followed: Size = 0 }

// Searches depth first. It keeps its own stack, since the table decides how deep a chain goes.
fn rank_periods(start: Period, derivations: Derivations, edit ranks: Ranks) {
  proved require not ranks.has(start)
  proved require is_ranked(derivations, ranks) and every _, rank in ranks { rank < ranks.size }
  claim if succeeds {
    is_ranked(derivations, ranks) and every _, rank in ranks { rank < ranks.size }
  }

  claim if succeeds {
    ranks.has(start) and every period, _ in old ranks { ranks.has(period) }
  }

  claim if fails Cycle(cycle) { is_cycle(derivations, cycle) }

  var path: List<Visit> = [Visit { period: start }]
  var depths = Map.of_pairs([(start, 0)])  // This has the position of each period in `path`.
  while not path.is_empty() {
    invariant is_ranked(derivations, ranks) and every _, rank in ranks { rank < ranks.size }
    invariant if path.is_empty() { ranks.has(start) } else { path[0].period == start }
    invariant every at, visit in path {
      depths.get(visit.period) == at and not ranks.has(visit.period)
    }

    invariant every visited, at in depths { 0 <= at < path.size and path[at].period == visited }
    invariant every at in 1..path.size { derivations.derives(path[at - 1].period, path[at].period) }

    invariant every visit in path {
      every at, step in derivations.steps(visit.period) {
        if at < visit.followed and step.source is some(source) { ranks.has(source) }
      }
    }

    top = path.size - 1
    period = path[top].period
    step = derivations.steps(period).get(path[top].followed) else {
      ranks[period] = ranks.size
      _ = depths.swap_remove(period)
      path.truncate(top)
      continue
    }

    if step.source is some(source) and not ranks.has(source) {
      if depths.get(source) is some(depth) {
        periods = path[depth..].map(visit => visit.period) + [source]
        fail Cycle { names: periods.map(one => derivations.name(one)) }
      }

      depths[source] = path.size
      path.push(Visit { period: source })
    } else {
      path[top].followed += 1
    }
  }
}

fn check_dates(derivations: Derivations, period: Period) {
  claim if succeeds { goes_back_in_time(derivations, period) }
  claim if fails OutOfOrder(fault) { is_out_of_order(derivations, fault) }

  for step in derivations.steps(period) {
    mention = step.mention() else continue
    (later, later_date) = find_later_step(derivations, mention, step.date) else continue
    fail OutOfOrder {
      derived: derivations.name(period),
      date: step.date,
      source: mention.period,
      later,
      later_date,
    }
  }
}

fn find_later_step(derivations: Derivations, source: Mention, date: Date) -> (Name, Date)? {
  if derivations.entries.get(source.period) is some(entry) and entry.dated > date {
    return (derivations.name(source.period), entry.dated)
  }

  late = try (try derivations.parts.get(source.period)).find_too_late(source)
  (Name { period: late.period, listed_as: late.period.citation }, late.newest)
}

spec fn is_ranked(derivations: Derivations, ranks: Ranks) -> Bool {
  every period, rank in ranks {
    every step in derivations.steps(period) {
      if step.source is some(source) { ranks.get(source) is some(lower) and lower < rank }
    }
  }
}

spec fn goes_back_in_time(derivations: Derivations, period: Period) -> Bool {
  every step in derivations.steps(period) {
    if step.source is some(source) {
      every earlier in derivations.steps(source) { earlier.date <= step.date }
        and every one in derivations.brought_in(Mention { period: source, date: step.date }) {
          one.newest <= step.date
        }
    }
  }
}

pub spec fn is_cycle(derivations: Derivations, cycle: Cycle) -> Bool {
  periods = cycle.periods()
  periods.size > 1
    and periods[0] == periods[periods.size - 1]
    and derivations.is_route(periods)
    and every name in cycle.names { is_listed(derivations, name) }
}

pub spec fn is_out_of_order(derivations: Derivations, fault: OutOfOrder) -> Bool {
  fault.date < fault.later_date
    and is_listed(derivations, fault.derived)
    and any step in derivations.steps(fault.derived.period) {
      step.source == fault.source and step.date == fault.date
    }
    and (is_later_source(derivations, fault) or is_later_part(derivations, fault))
}

spec fn is_later_source(derivations: Derivations, fault: OutOfOrder) -> Bool {
  fault.later.period == fault.source
    and is_listed(derivations, fault.later)
    and any later in derivations.steps(fault.source) { later.date == fault.later_date }
}

spec fn is_later_part(derivations: Derivations, fault: OutOfOrder) -> Bool {
  brought = derivations.brought_in(Mention { period: fault.source, date: fault.date })
  fault.later.listed_as == fault.later.period.citation and any one in brought {
    one.period == fault.later.period and one.newest == fault.later_date
  }
}

spec fn is_listed(derivations: Derivations, name: Name) -> Bool {
  derivations.entries.get(name.period) is some(entry) and name.listed_as == entry.listed_as
}

// Whichever branches a reader follows, they never come to the same period twice.
pub proof fn no_period_is_revisited(chains: Chains, route: [Period], first: Int, second: Int) {
  require chains.derivations.is_route(route)
  require 0 <= first < second < route.size
  claim route[first] != route[second]

  ranks_fall(chains, route, first, second)
}

// Whichever branches a reader follows, the next step back is never later than the one they're on.
pub proof fn dates_never_advance(chains: Chains, period: Period, step: Step, next: Step) {
  require chains.derivations.steps(period).has(step)
  require step.source is some(source) and chains.derivations.steps(source).has(next)
  claim next.date <= step.date
}

pub proof fn Chains.parts_are_no_later(self, period: Period, step: Step) {
  require @derivations.steps(period).has(step)
  claim if step.mention() is some(mention) {
    every one in @derivations.brought_in(mention) { one.newest <= step.date }
  }
}

pub spec fn Chains.rank(self, period: Period) -> Int { @ranks.get(period) else 0 }

pub proof fn Chains.sources_rank_lower(self) {
  claim every period, entry in @derivations.entries {
    every step in entry.steps {
      if step.source is some(source) { @rank(source) < @rank(period) }
    }
  }
}

proof fn ranks_fall(chains: Chains, route: [Period], first: Int, second: Int) {
  require chains.derivations.is_route(route)
  require 0 <= first < second < route.size
  claim chains.rank(route[second]) < chains.rank(route[first])

  if first < second - 1 { ranks_fall(chains, route, first, second - 1) }
}
