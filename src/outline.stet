// Lays a chain out as a tree, with a line for each step.
part proofs/outline

import ./chains { Chains }
import ./derivations { Derivations, Name, Route, Step }
import ./parts { Mention }
import ./period { Period }
import ./whole_table { WholeTable, every_branch_is_gathered }

// Where a step stands among those that made its period.
pub type Place = only | not_last | last

// The line for the period's step at position `at`. `fork` is the position of the nearest line
// above it in the tree that isn't its period's only step.
pub data Line {
  period: Period,
  at: Size,
  step: Step,
  source: Name?,
  place: Place,
  fork: Size?,
  brings_in_parts: Bool,
  is_traced_above: Bool = false,
}

// All that's printed of one chain. Only the citation asked for brings in parts by its heading.
pub data Outline { heading: Name, is_part: Bool, brings_in_parts: Bool, lines: List<Line> }

pub fn Outline.of(chains: Chains, heading: Period) -> Outline {
  claim result.heading.period == heading and result.shows(chains.derivations)

  derivations = chains.derivations
  is_part = heading != derivations.start
  Outline {
    heading: derivations.name(heading),
    is_part,
    brings_in_parts: not is_part and derivations.brings_in_parts(Mention { period: heading }),
    lines: lay_out(chains, heading),
  }
}

// The source of each line, from the top.
pub fn Outline.mentions(self) -> List<Mention> {
  claim every mention: Mention {
    result.has(mention) == any line in @lines { line.step.mention() == mention }
  }

  claim every derivations: Derivations {
    every mention in result {
      if @shows(derivations) { derivations.has_mention(mention) }
    }
  }

  @lines.filter_map(line => line.step.mention())
}

fn lay_out(chains: Chains, heading: Period) -> List<Line> {
  claim has_each_step_once(chains.derivations, heading, result)
  claim every at in 0..result.size { is_followed(chains.derivations, result, at) }

  derivations = chains.derivations
  proof chains.sources_rank_lower()
  proof derivations.leads_back_by(heading, Route { periods: [heading] })

  // A period that several branches share is traced once. Repeating it would double the output
  // each time that a section was split and merged again.
  var traced = Set.of([heading]), lines = List<Line>()
  var pending = lines_to_pop(derivations, heading, none)
  while pending.pop() is some(next) {
    invariant every one in lines + pending { is_drawn_from(derivations, one) }
    invariant every period: Period {
      every at: Size {
        count_lines(lines, period, at) + count_lines(pending, period, at)
          == if traced.has(period) and at < derivations.steps(period).size { 1 } else { 0 }
      }
    }

    invariant traced.has(heading)
      and every period in traced { derivations.leads_back(heading, period) }
    invariant every one in lines + pending { traced.has(one.period) }
    invariant every done in lines {
      if listed_source(derivations, done) is some(source) { traced.has(source) }
    }

    invariant every one in pending { not one.is_traced_above }
    invariant every upper in 0..pending.size {
      every lower in 0..upper {
        chains.rank(pending[upper].period) <= chains.rank(pending[lower].period)
      }
    }

    invariant every at, done in lines {
      if done.is_traced_above {
        listed_source(derivations, done) is some(source)
          and every one in lines[at..] + pending { one.period != source }
      }
    }

    invariant every at in 1..lines.size { may_follow(derivations, lines[at - 1], lines[at]) }
    invariant if lines.last() is some(done) { may_follow(derivations, done, pending.last()) }

    var line = next
    if line.step.source is some(source) and derivations.entries.has(source) {
      if traced.has(source) {
        line.is_traced_above = true
      } else {
        proof derivations.leads_back_further(heading, line.period, source)
        traced.add(source)
        fork = if line.place is :only { line.fork } else { lines.size }
        pending.append(lines_to_pop(derivations, source, fork))
      }
    }

    lines.push(line)
  }

  proof every_entry_is_traced(derivations, heading, traced, lines)
  lines
}

// Returns the period's lines from last to first.
fn lines_to_pop(derivations: Derivations, period: Period, fork: Size?) -> List<Line> {
  claim result.size == derivations.steps(period).size
  claim every i, line in result {
    is_line_for(derivations, period, result.size - 1 - i, fork, line)
  }

  claim every other: Period {
    every i: Size {
      count_lines(result, other, i) == if other == period and i < result.size { 1 } else { 0 }
    }
  }

  steps = derivations.steps(period)
  var lines = List<Line>()
  for at, step in reverse steps {
    invariant lines.size == steps.size - at
    invariant every i, line in lines {
      is_line_for(derivations, period, steps.size - 1 - i, fork, line)
    }

    invariant every other: Period {
      every i: Size {
        count_lines(lines, other, i) == if other == period and at <= i < steps.size { 1 } else { 0 }
      }
    }

    source = step.source.map(cited => derivations.name(cited))
    place = place_among(steps.size, at)
    brings_in_parts = step.mention() is some(mention) and derivations.brings_in_parts(mention)
    lines.push(Line { period, at, step, source, place, fork, brings_in_parts })
  }

  lines
}

fn place_among(steps: Size, at: Size) -> Place {
  if steps == 1 { :only } else if at == steps - 1 { :last } else { :not_last }
}

spec fn is_line_for(
  derivations: Derivations,
  period: Period,
  at: Int,
  fork: Size?,
  line: Line,
) -> Bool {
  line.period == period
    and line.at == at
    and line.fork == fork
    and not line.is_traced_above
    and is_drawn_from(derivations, line)
    and line.place == place_among(derivations.steps(period).size, line.at)
}

// Each step behind the heading has one line, and there are no other lines.
pub spec fn Outline.shows(self, derivations: Derivations) -> Bool {
  opaque

  is_name_of(derivations, @heading.period, @heading)
    and @is_part == (@heading.period != derivations.start)
    and @brings_in_parts
      == (not @is_part and derivations.brings_in_parts(Mention { period: derivations.start }))
    and has_each_step_once(derivations, @heading.period, @lines)
    and every at in 0..@lines.size { is_followed(derivations, @lines, at) }
}

spec fn has_each_step_once(derivations: Derivations, heading: Period, lines: [Line]) -> Bool {
  every line in lines {
    is_drawn_from(derivations, line) and derivations.leads_back(heading, line.period)
  }
    and every period, entry in derivations.entries {
      if derivations.leads_back(heading, period) {
        every at in 0..entry.steps.size { count_lines(lines, period, at) == 1 }
      }
    }
}

// If the line's source has steps, they begin on the next line, or are all above and it says so.
spec fn is_followed(derivations: Derivations, lines: [Line], at: Int) -> Bool {
  require 0 <= at < lines.size

  if lines[at].is_traced_above {
    listed_source(derivations, lines[at]) is some(source)
      and every below in lines[at..] { below.period != source }
  } else {
    may_follow(derivations, lines[at], lines.get(at + 1))
  }
}

spec fn may_follow(derivations: Derivations, line: Line, next: Line?) -> Bool {
  source = listed_source(derivations, line) else return true
  line.is_traced_above or (next?.period == source and next?.at == 0)
}

// The line's source, unless that isn't in the table.
spec fn listed_source(derivations: Derivations, line: Line) -> Period? {
  if line.step.source is some(source) and derivations.entries.has(source) { source } else { none }
}

spec fn count_lines(lines: [Line], period: Period, at: Int) -> Int {
  lines.count(line => line.period == period and line.at == at)
}

spec fn is_drawn_from(derivations: Derivations, line: Line) -> Bool {
  derivations.steps(line.period).get(line.at) == line.step and match line.step.source {
    some(source) => line.source is some(given)
      and is_name_of(derivations, source, given)
      and line.brings_in_parts
        == derivations.brings_in_parts(Mention { period: source, date: line.step.date })
    none => line.source is none and not line.brings_in_parts
  }
}

spec fn is_name_of(derivations: Derivations, period: Period, given: Name) -> Bool {
  given.period == period and match derivations.entries.get(period) {
    some(entry) => given.listed_as == entry.listed_as
    none => given.listed_as is none
  }
}
