// Puts a lookup's chains in order: the start's, and then one for each part that's brought in.
part proofs/history

import ./chains { Chains }
import ./derivations { Derivations, Route, Step }
import ./outline { Outline, lays_out_alike, read_alike }
import ./parts { Mention, Part }
import ./period { Period }
import ./rows { VacatingRow }
import ./tally { Tally }
import ./whole_table { WholeTable, every_branch_is_gathered, the_right_parts_are_brought_in }

// Reads the output from the top as it's laid out. A chain is only added once all of the mentions
// above it have brought in their parts.
pub fn outlines(chains: Chains) -> List<Outline> {
  claim is_history(chains.derivations, result)

  derivations = chains.derivations
  var headings = Headings(derivations.start), laid_out = List<Outline>()
  var mentions: List<Mention> = [Mention { period: derivations.start }], read = 0
  loop {
    invariant headings.in_order.first() == derivations.start and headings.has_counted(derivations)
    invariant laid_out.size <= headings.in_order.size and 0 <= read <= mentions.size
    invariant every at, outline in laid_out {
      outline.heading.period == headings.in_order[at] and outline.shows(derivations)
    }

    invariant every mention in mentions {
      is_printed(derivations, laid_out, mention) and derivations.has_mention(mention)
    }

    invariant every mention: Mention {
      if is_printed(derivations, laid_out, mention) and not mentions[read..].has(mention) {
        every one in derivations.brought_in(mention) { headings.in_order.has(one.period) }
      }
    }

    invariant every at in 1..headings.in_order.size {
      is_brought_in(derivations, laid_out[..min(at, laid_out.size)], headings.in_order[at])
    }

    if mentions.get(read) is some(mention) {
      headings.bring_in(mention, derivations.older_parts(mention))
      read += 1
    } else {
      heading = headings.in_order.get(laid_out.size) else return laid_out
      outline = Outline.of(chains, heading)
      mentions = outline.mentions()
      read = 0
      laid_out.push(outline)
    }
  }
}

// The periods that get a chain, each once.
type Headings { in_order: List<Period>, seen: Set<Period>, tally: Tally }
  claim every period: Period {
    @in_order.count_of(period) == if @seen.has(period) { 1 } else { 0 }
  }

fn Headings.new(start: Period) -> Headings {
  Headings { in_order: [start], seen: Set.of([start]), tally: Tally() }
}

fn Headings.bring_in(edit self, mention: Mention, older: [Part]) {
  claim (old @in_order).is_prefix_of(@in_order)
  claim every at in (old @in_order).size..@in_order.size {
    any one in older { mention.brings_in(one) and one.period == @in_order[at] }
  }

  claim every derivations: Derivations {
    if (old self).has_counted(derivations) and older == derivations.older_parts(mention) {
      @has_counted(derivations)
        and every one in derivations.brought_in(mention) { @in_order.has(one.period) }
    }
  }

  claim @tally.remembers(old @tally)

  new = @tally.add(mention, older)
  spec returned = new
  for one in new.sorted_by(one => one.position) {
    if @seen.add(one.period) { @in_order.push(one.period) }
  }

  prove every one in returned { @in_order.has(one.period) }
  prove every derivations: Derivations {
    every at, one in older {
      if (old self).has_counted(derivations)
          and older == derivations.older_parts(mention)
          and mention.brings_in(one) {
        @in_order.has(one.period)
      }
    }
  } by {
    prove derivations.parts.get(mention.period) is some(parts) and parts.all.get(at) == one
    prove (old @tally).skips(mention.period, at, one) or returned.has(one)
  }
}

spec fn Headings.has_counted(self, derivations: Derivations) -> Bool {
  every period, parts in derivations.parts {
    every at, one in parts.all {
      if @tally.skips(period, at, one) { @in_order.has(one.period) }
    }
  }
}

// The start's chain comes first. Each part that's brought in has one chain, below the mention that
// brings it in, and there are no others.
pub spec fn is_history(derivations: Derivations, outlines: [Outline]) -> Bool {
  opaque

  outlines.first()?.heading.period == derivations.start
    and every outline in outlines { outline.shows(derivations) }
    and every at, outline in outlines { not has_chain(outlines[..at], outline.heading.period) }
    and every at in 1..outlines.size {
      is_brought_in(derivations, outlines[..at], outlines[at].heading.period)
    }
    and every mention: Mention {
      if is_printed(derivations, outlines, mention) {
        every one in derivations.brought_in(mention) { has_chain(outlines, one.period) }
      }
    }
}

spec fn has_chain(outlines: [Outline], period: Period) -> Bool {
  any outline in outlines { outline.heading.period == period }
}

spec fn is_brought_in(derivations: Derivations, above: [Outline], period: Period) -> Bool {
  any mention: Mention {
    is_printed(derivations, above, mention)
      and any one in derivations.brought_in(mention) { one.period == period }
  }
}

spec fn is_printed(derivations: Derivations, outlines: [Outline], mention: Mention) -> Bool {
  mention == Mention { period: derivations.start } or any outline in outlines {
    any line in outline.lines { line.step.mention() == mention }
  }
}

pub spec fn has_line(outlines: [Outline], period: Period, step: Step) -> Bool {
  any outline in outlines {
    any line in outline.lines { line.period == period and line.step == step }
  }
}

// A reader is never left without a step that the table has behind their citation.
pub proof fn no_step_is_left_out(whole: WholeTable, chains: Chains, period: Period, step: Step) {
  require whole.is_source_of(chains.derivations) and whole.reaches(chains.derivations.start, period)
  require whole.steps(period).has(step)
  claim has_line(outlines(chains), period, step)

  every_branch_is_gathered(whole, chains.derivations, period)
  reached_is_in_a_chain(whole, chains.derivations, outlines(chains), period)
  chained_has_line(chains.derivations, outlines(chains), period, step)
}

// Nor without any row in the last period of a provision inside their citation.
pub proof fn no_row_inside_is_left_out(
  whole: WholeTable,
  chains: Chains,
  inner: Period,
  step: Step,
) {
  require whole.is_source_of(chains.derivations)
    and inner.citation.is_inside(chains.derivations.start.citation)
  require whole.rows.is_last_period(inner) and whole.rows.own_steps(inner).has(step)
  claim has_line(outlines(chains), inner, step)

  spec start = chains.derivations.start
  the_right_parts_are_brought_in(whole, Mention { period: start }, inner)
  no_step_is_left_out(whole, chains, inner, step)
}

// Nor is a reader shown another use of a number. If a provision was vacated before the step that
// names it or brings it in, its lines are all from that day on, and otherwise they're all earlier.
// The citation asked for comes after every vacating.
pub proof fn no_step_crosses_a_vacating(
  whole: WholeTable,
  chains: Chains,
  mention: Mention,
  period: Period,
  step: Step,
  row: VacatingRow,
) {
  require whole.is_source_of(chains.derivations) and chains.derivations.has_mention(mention)
  require period == mention.period or whole.brings_in(mention, period)
  require has_line(outlines(chains), period, step)
  require whole.rows.vacatings.has(row)
  require period.citation == row.citation or period.citation.is_inside(row.citation)
  claim (row.date <= step.date) == (mention.date is not some(date) or row.date < date)

  line_is_in_table(whole, chains.derivations, outlines(chains), period, step)
  whole.steps_are_within(period)
  whole.mention_is_dated(chains.derivations, mention)
  the_right_parts_are_brought_in(whole, mention, period)
  prove whole.rows.is_vacated(period.citation, row.date)
}

// Two lookups of a citation in one table have the same outlines, whatever happened during them.
pub proof fn outlines_depend_on_table_alone(whole: WholeTable, a: Chains, b: Chains) {
  require whole.is_source_of(a.derivations) and whole.is_source_of(b.derivations)
  require a.derivations.start.citation == b.derivations.start.citation
  claim outlines(a) == outlines(b)

  whole.rows.has_one_last_period(a.derivations.start, b.derivations.start)
  one_table_reads_alike(whole, a.derivations, b.derivations)
  passes_alike(a, b, min(outlines.given(a).passes(), outlines.given(b).passes()))
}
