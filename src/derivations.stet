// The part of the derivation table that one lookup has read. Here and in the modules that use it, a
// section is one period of a provision.
part search

import time { Date }
import ./citation { Citation }
import ./parts { Mention, Part, Parts }
import ./period { Period, Vacating }
import ./tally { Tally }
import ./whole_table { WholeTable }

// An act made a section from the source. A step with no source is an original enactment.
pub data Step { source: Period?, date: Date, act: Text }

pub fn Step.mention(self) -> Mention? { Mention { provision: try @source, date: @date } }

// The steps that made one section, which is dated by the newest of them. For a subsection with no
// rows of its own, `listed_as` is the enclosing provision that they're taken from.
pub type Entry {
  pub readonly listed_as: Citation,
  pub readonly dated: Date,
  pub readonly steps: List<Step>,
}
  claim every step in @steps { step.date <= @dated }
  claim any step in @steps { step.date == @dated }

pub fn Entry.new(listed_as: Citation, dated: Date, take steps: List<Step>) -> Entry {
  proved require every step in steps { step.date <= dated }
  proved require any step in steps { step.date == dated }

  Entry { listed_as, dated, steps }
}

// `rowless` has the sections that the lookup reached, but that have no rows to follow, and
// `vacatings` has those that began any of them. `parts` only has the provisions that may bring some
// in.
pub type Derivations {
  pub readonly start: Period,
  pub readonly entries: Map<Period, Entry>,
  pub readonly rowless: List<Period>,
  pub readonly vacatings: Map<Period, Vacating>,
  pub readonly parts: Map<Period, Parts>,
}
  // No branch is dropped.
  claim @entries.has(@start) or @rowless.has(@start)
  claim every _, entry in @entries {
    every step in entry.steps {
      if step.source is some(source) { @entries.has(source) or @rowless.has(source) }
    }
  }

  // Each section is here once.
  claim every section in @rowless {
    not @entries.has(section) and @rowless.count_of(section) == 1
  }

// A section that isn't in the table has no steps.
pub fn Derivations.steps(self, section: Period) -> [Step] {
  from self
  claim if @entries.get(section) is some(entry) { result == entry.steps } else { result.is_empty() }

  if @entries.get(section) is some(entry) { entry.steps } else { [] }
}

pub fn Derivations.older_parts(self, mention: Mention) -> [Part] {
  from self

  if @parts.get(mention.provision) is some(parts) { parts.older_than(mention) } else { [] }
}

pub spec fn Derivations.brought_in(self, mention: Mention) -> [Part] {
  @older_parts(mention).filter(one => mention.brings_in(one))
}

pub fn Derivations.brings_in_parts(self, mention: Mention) -> Bool {
  claim result == not @brought_in(mention).is_empty()

  @parts.get(mention.provision) is some(parts) and parts.any_brought_in(mention)
}

// The mention leads nowhere, so it's marked as not in the table.
pub fn Derivations.is_gap(self, mention: Mention) -> Bool {
  not @entries.has(mention.provision) and not @brings_in_parts(mention)
}

pub fn Derivations.lacks_start(self) -> Bool { @is_gap(Mention { provision: @start }) }

// A section with no rows may bring in parts at one step, and still be missing at an older one.
pub fn Derivations.find_missing(self) -> List<Period> {
  claim @are_missing(result)
  claim if @lacks_start() { result.has(@start) }

  var gaps = Set<Period>()
  mentions = @mentions()
  for at, mention in mentions {
    invariant every done in mentions[..at] {
      if @is_gap(done) { gaps.has(done.provision) }
    }

    invariant every section in gaps {
      any done in mentions { done.provision == section and @is_gap(done) }
    }

    if @is_gap(mention) { gaps.add(mention.provision) }
  }

  prove every mention: Mention {
    if @has_mention(mention) { @has(mention.provision) }
  }

  @rowless.filter(section => gaps.has(section))
}

pub spec fn Derivations.are_missing(self, sections: [Period]) -> Bool {
  opaque

  every section: Period {
    sections.has(section) == any mention: Mention {
      mention.provision == section and @has_mention(mention) and @is_gap(mention)
    }
  }
}

fn Derivations.mentions(self) -> List<Mention> {
  claim every mention: Mention { result.has(mention) == @has_mention(mention) }

  var mentions: List<Mention> = [Mention { provision: @start }]
  for _, entry in @entries {
    // The proof doesn't need this, but is much quicker with it.
    invariant every mention: Mention {
      mentions.has(mention)
        == (mention == Mention { provision: @start } or any section, done in @entries {
          not _rest.has(section) and any step in done.steps { step.mention() == mention }
        })
    }

    mentions.append(entry.steps.filter_map(step => step.mention()))
  }

  mentions
}

// `listed_as` has the provision whose rows the section takes, or none if it isn't in the table.
pub data Name { section: Period, listed_as: Citation? }

Name is Shown {
  fn text(self) -> Text { "{@section}{@listing_mark()}" }
}

pub fn Name.listing_mark(self) -> Text {
  listed_as = @listed_as else return " [not in the table]"
  if listed_as == @section.citation { "" } else { " [part of {listed_as}]" }
}

pub fn Derivations.name(self, section: Period) -> Name {
  Name { section, listed_as: @entries.get(section)?.listed_as }
}

pub spec fn Derivations.has(self, section: Period) -> Bool {
  @entries.has(section) or @rowless.has(section)
}

// The mention is the citation that was asked for, or the source of a step that was gathered.
pub spec fn Derivations.has_mention(self, mention: Mention) -> Bool {
  is_mention_in(@start, @entries, mention)
}

spec fn is_mention_in(start: Period, entries: Map<Period, Entry>, mention: Mention) -> Bool {
  mention == Mention { provision: start } or any _, entry in entries {
    any step in entry.steps { step.mention() == mention }
  }
}

pub spec fn Derivations.derives(self, section: Period, source: Period) -> Bool {
  any step in @steps(section) { step.source == source }
}

// Each section in the route came directly from the next.
pub spec fn Derivations.is_route(self, route: [Period]) -> Bool {
  every at in 1..route.size { @derives(route[at - 1], route[at]) }
}

// Unlike a list in code, this may be of any length.
pub spec data Route { sections: List<Period> }

pub spec fn Route.joins(self, first: Period, last: Period) -> Bool {
  @sections.first() == first and @sections.last() == last
}

// The section is in the chain that begins at the heading.
pub spec fn Derivations.leads_back(self, heading: Period, section: Period) -> Bool {
  opaque

  any route: Route { route.joins(heading, section) and @is_route(route.sections) }
}

pub proof fn Derivations.leads_back_by(self, heading: Period, route: Route) {
  require route.sections.first() == heading and @is_route(route.sections)
  claim @leads_back(heading, route.sections[route.sections.size - 1])
}

pub proof fn Derivations.leads_back_further(
  self,
  heading: Period,
  section: Period,
  source: Period,
) {
  require @leads_back(heading, section) and @derives(section, source)
  claim @leads_back(heading, source)

  prove every route: Route {
    if route.joins(heading, section) and @is_route(route.sections) { @leads_back(heading, source) }
  } by {
    @leads_back_by(heading, Route { sections: route.sections + [source] })
  }
}

// A set that has the heading, and follows each step from its own sections, has the whole chain.
pub proof fn Derivations.closed_set_has(
  self,
  heading: Period,
  sections: Set<Period>,
  section: Period,
) {
  require sections.has(heading) and @entries.has(section) and @leads_back(heading, section)
  require every one in sections {
    every step in @steps(one) {
      if step.source is some(source) and @entries.has(source) { sections.has(source) }
    }
  }

  claim sections.has(section)
}
