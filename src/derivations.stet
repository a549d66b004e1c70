// The part of the derivation table that one lookup has read.
part search, proofs/search

import time { Date }
import ./citation { Citation }
import ./parts { Mention, Part, Parts }
import ./period { Period, Vacating }
import ./tally { Tally }
import ./whole_table { WholeTable }

// An act made a provision from the source. A step with no source is an original enactment.
pub data Step { source: Period?, date: Date, act: Text }

pub fn Step.mention(self) -> Mention? { Mention { period: try @source, date: @date } }

// The steps that made one period, which is dated by the newest of them. For a subsection with no
// rows of its own, `listed_as` is the enclosing provision that they're taken from.
pub type Entry {
  pub readonly listed_as: Citation,
  pub readonly dated: Date,
  pub readonly steps: List<Step>,
}
  claim every step in @steps { step.date <= @dated }
  claim any step in @steps { step.date == @dated }

pub fn Entry.new(listed_as: Citation, dated: Date, take steps: List<Step>) -> Entry {
  proved require every step in steps { step.date <= dated }
  proved require any step in steps { step.date == dated }

  Entry { listed_as, dated, steps }
}

// `rowless` has the periods that the lookup reached, but that have no rows to follow, and
// `vacatings` has those that began any of them. `parts` only has the periods that may bring some
// in.
pub type Derivations {
  pub readonly start: Period,
  pub readonly entries: Map<Period, Entry>,
  pub readonly rowless: List<Period>,
  pub readonly vacatings: Map<Period, Vacating>,
  pub readonly parts: Map<Period, Parts>,
}
  // No branch is dropped.
  claim @entries.has(@start) or @rowless.has(@start)
  claim every _, entry in @entries {
    every step in entry.steps {
      if step.source is some(source) { @entries.has(source) or @rowless.has(source) }
    }
  }

  // Each period is here once.
  claim every period in @rowless { not @entries.has(period) and @rowless.count_of(period) == 1 }

// A period that isn't in the table has no steps.
pub fn Derivations.steps(self, period: Period) -> [Step] {
  from self
  claim if @entries.get(period) is some(entry) { result == entry.steps } else { result.is_empty() }

  if @entries.get(period) is some(entry) { entry.steps } else { [] }
}

pub fn Derivations.older_parts(self, mention: Mention) -> [Part] {
  from self

  if @parts.get(mention.period) is some(parts) { parts.older_than(mention) } else { [] }
}

pub spec fn Derivations.brought_in(self, mention: Mention) -> [Part] {
  @older_parts(mention).filter(one => mention.brings_in(one))
}

pub fn Derivations.brings_in_parts(self, mention: Mention) -> Bool {
  claim result == not @brought_in(mention).is_empty()

  @parts.get(mention.period) is some(parts) and parts.any_brought_in(mention)
}

// The mention leads nowhere, so it's marked as not in the table.
pub fn Derivations.is_gap(self, mention: Mention) -> Bool {
  not @entries.has(mention.period) and not @brings_in_parts(mention)
}

pub fn Derivations.lacks_start(self) -> Bool { @is_gap(Mention { period: @start }) }

// A period with no rows may bring in parts at one step, and still be missing at an older one.
pub fn Derivations.find_missing(self) -> List<Period> {
  claim @are_missing(result)
  claim if @lacks_start() { result.has(@start) }

  var gaps = Set<Period>()
  mentions = @mentions()
  for at, mention in mentions {
    invariant every done in mentions[..at] {
      if @is_gap(done) { gaps.has(done.period) }
    }

    invariant every period in gaps {
      any done in mentions { done.period == period and @is_gap(done) }
    }

    if @is_gap(mention) { gaps.add(mention.period) }
  }

  prove every mention: Mention {
    if @has_mention(mention) { @has(mention.period) }
  }

  @rowless.filter(period => gaps.has(period))
}

pub spec fn Derivations.are_missing(self, periods: [Period]) -> Bool {
  opaque

  every period: Period {
    periods.has(period) == any mention: Mention {
      mention.period == period and @has_mention(mention) and @is_gap(mention)
    }
  }
}

fn Derivations.mentions(self) -> List<Mention> {
  claim every mention: Mention { result.has(mention) == @has_mention(mention) }

  var mentions: List<Mention> = [Mention { period: @start }]
  for _, entry in @entries {
    // The proof doesn't need this, but is much quicker with it.
    invariant every mention: Mention {
      mentions.has(mention)
        == (mention == Mention { period: @start } or any period, done in @entries {
          not _rest.has(period) and any step in done.steps { step.mention() == mention }
        })
    }

    mentions.append(entry.steps.filter_map(step => step.mention()))
  }

  mentions
}

// `listed_as` has the provision whose rows the period takes, or none if it isn't in the table.
pub data Name { period: Period, listed_as: Citation? }

Name is Shown {
  fn text(self) -> Text { "{@period}{@listing_mark()}" }
}

pub fn Name.listing_mark(self) -> Text {
  listed_as = @listed_as else return " [not in the table]"
  if listed_as == @period.citation { "" } else { " [part of {listed_as}]" }
}

pub fn Derivations.name(self, period: Period) -> Name {
  Name { period, listed_as: @entries.get(period)?.listed_as }
}

pub spec fn Derivations.has(self, period: Period) -> Bool {
  @entries.has(period) or @rowless.has(period)
}

// The mention is the citation that was asked for, or the source of a step that was gathered.
pub spec fn Derivations.has_mention(self, mention: Mention) -> Bool {
  is_mention_in(@start, @entries, mention)
}

spec fn is_mention_in(start: Period, entries: Map<Period, Entry>, mention: Mention) -> Bool {
  mention == Mention { period: start } or any _, entry in entries {
    any step in entry.steps { step.mention() == mention }
  }
}

pub spec fn Derivations.derives(self, period: Period, source: Period) -> Bool {
  any step in @steps(period) { step.source == source }
}

// Each period in the route came directly from the next.
pub spec fn Derivations.is_route(self, route: [Period]) -> Bool {
  every at in 1..route.size { @derives(route[at - 1], route[at]) }
}

// Unlike a list in code, this may be of any length.
pub spec data Route { periods: List<Period> }

pub spec fn Route.joins(self, first: Period, last: Period) -> Bool {
  @periods.first() == first and @periods.last() == last
}

// The period is in the chain that begins at the heading.
pub spec fn Derivations.leads_back(self, heading: Period, period: Period) -> Bool {
  opaque

  any route: Route { route.joins(heading, period) and @is_route(route.periods) }
}

pub proof fn Derivations.leads_back_by(self, heading: Period, route: Route) {
  require route.periods.first() == heading and @is_route(route.periods)
  claim @leads_back(heading, route.periods[route.periods.size - 1])
}

pub proof fn Derivations.leads_back_further(self, heading: Period, period: Period, source: Period) {
  require @leads_back(heading, period) and @derives(period, source)
  claim @leads_back(heading, source)

  prove every route: Route {
    if route.joins(heading, period) and @is_route(route.periods) { @leads_back(heading, source) }
  } by {
    @leads_back_by(heading, Route { periods: route.periods + [source] })
  }
}

// A set that has the heading, and follows each step from its own periods, has the whole chain.
pub proof fn Derivations.closed_set_has(
  self,
  heading: Period,
  periods: Set<Period>,
  period: Period,
) {
  require periods.has(heading) and @entries.has(period) and @leads_back(heading, period)
  require every one in periods {
    every step in @steps(one) {
      if step.source is some(source) and @entries.has(source) { periods.has(source) }
    }
  }

  claim periods.has(period)
}
