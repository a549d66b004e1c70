// The lemmas behind the claims in history.stet.
part of history

spec fn is_in_a_chain(derivations: Derivations, history: [Outline], period: Period) -> Bool {
  any outline in history { derivations.leads_back(outline.heading.period, period) }
}

proof fn chained_has_line(
  derivations: Derivations,
  history: [Outline],
  period: Period,
  step: Step,
) {
  require every outline in history { outline.shows(derivations) }
  require is_in_a_chain(derivations, history, period) and derivations.steps(period).has(step)
  claim has_line(history, period, step)

  prove every outline in history {
    every at, own in derivations.steps(period) {
      if derivations.leads_back(outline.heading.period, period) {
        any line in outline.lines { line.period == period and line.step == own }
      }
    }
  } by {
    if derivations.leads_back(outline.heading.period, period) {
      outline.has_line_for(derivations, period, at)
    }
  }
}

proof fn reached_is_in_a_chain(
  whole: WholeTable,
  derivations: Derivations,
  history: [Outline],
  period: Period,
) {
  require whole.is_source_of(derivations)
    and is_history(derivations, history)
    and whole.reaches(derivations.start, period)
  claim is_in_a_chain(derivations, history, period)

  prove every route: Route {
    if route.joins(derivations.start, period) and whole.is_way(derivations.start, route.periods) {
      is_in_a_chain(derivations, history, period)
    }
  } by {
    way_is_in_chains(whole, derivations, history, route.periods, route.periods.size - 1)
  }
}

proof fn way_is_in_chains(
  whole: WholeTable,
  derivations: Derivations,
  history: [Outline],
  way: [Period],
  at: Int,
) {
  require whole.is_source_of(derivations) and is_history(derivations, history)
  require whole.is_way(derivations.start, way)
    and way.first() == derivations.start
    and 0 <= at < way.size
  claim derivations.has(way[at]) and is_in_a_chain(derivations, history, way[at])

  if at == 0 {
    heading_is_in_a_chain(derivations, history, derivations.start)
  } else {
    way_is_in_chains(whole, derivations, history, way, at - 1)
    every_branch_is_gathered(whole, derivations, way[at - 1])
    prove every mention: Mention {
      if whole.has_mention(derivations.start, way[at - 1], mention)
          and (way[at] == mention.period or whole.brings_in(mention, way[at])) {
        derivations.has(way[at]) and is_in_a_chain(derivations, history, way[at])
      }
    } by {
      mention_is_followed(derivations, history, way[at - 1], mention)
    }
  }
}

proof fn heading_is_in_a_chain(derivations: Derivations, history: [Outline], period: Period) {
  require has_chain(history, period)
  claim is_in_a_chain(derivations, history, period)

  derivations.leads_back_by(period, Route { periods: [period] })
}

proof fn mention_is_followed(
  derivations: Derivations,
  history: [Outline],
  period: Period,
  mention: Mention,
) {
  require is_history(derivations, history) and is_in_a_chain(derivations, history, period)
  require mention == Mention { period: derivations.start }
    or any step in derivations.steps(period) { step.mention() == mention }
  claim is_in_a_chain(derivations, history, mention.period)
  claim every one in derivations.brought_in(mention) {
    is_in_a_chain(derivations, history, one.period)
  }

  heading_is_in_a_chain(derivations, history, derivations.start)
  prove every step in derivations.steps(period) { has_line(history, period, step) } by {
    chained_has_line(derivations, history, period, step)
  }

  prove every outline in history {
    if derivations.leads_back(outline.heading.period, period)
        and derivations.derives(period, mention.period) {
      derivations.leads_back(outline.heading.period, mention.period)
    }
  } by {
    derivations.leads_back_further(outline.heading.period, period, mention.period)
  }
}

proof fn one_table_reads_alike(whole: WholeTable, a: Derivations, b: Derivations) {
  require whole.is_source_of(a) and whole.is_source_of(b) and a.start == b.start
  claim read_alike(a, b)

  prove every period: Period {
    a.steps(period) == b.steps(period)
      and a.entries.get(period)?.listed_as == b.entries.get(period)?.listed_as
  } by {
    every_branch_is_gathered(whole, a, period)
    every_branch_is_gathered(whole, b, period)
  }

  prove every period: Period {
    every step in a.steps(period) {
      if step.mention() is some(mention) { a.has_mention(mention) and b.has_mention(mention) }
    }
  }
}

proof fn passes_alike(a: Chains, b: Chains, passes: Int) {
  require read_alike(a.derivations, b.derivations)
  require passes >= 0 and outlines.given(a).reaches(passes) and outlines.given(b).reaches(passes)
  claim identical(
    outlines.given(a).after(passes).headings,
    outlines.given(b).after(passes).headings,
  )
  claim outlines.given(a).after(passes).laid_out == outlines.given(b).after(passes).laid_out
  claim outlines.given(a).after(passes).mentions == outlines.given(b).after(passes).mentions
  claim outlines.given(a).after(passes).read == outlines.given(b).after(passes).read
  claim every mention in outlines.given(a).after(passes).mentions {
    a.derivations.has_mention(mention)
  }

  prove every heading: Period {
    if Outline.of(a, heading) returns ours and Outline.of(b, heading) returns theirs {
      ours == theirs
    }
  } by {
    lays_out_alike(a, b, heading)
  }

  if passes > 0 { passes_alike(a, b, passes - 1) }
}

proof fn line_is_in_table(
  whole: WholeTable,
  derivations: Derivations,
  history: [Outline],
  period: Period,
  step: Step,
) {
  require whole.is_source_of(derivations)
    and is_history(derivations, history)
    and has_line(history, period, step)
  claim whole.steps(period).has(step)

  prove every outline in history {
    every line in outline.lines { derivations.steps(line.period).has(line.step) }
  }

  every_branch_is_gathered(whole, derivations, period)
}
