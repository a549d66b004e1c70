// The lemmas behind the claims in history.stet.
part of history

spec fn is_in_a_chain(found: Derivations, history: [Outline], section: Period) -> Bool {
  any outline in history { found.leads_back(outline.heading.section, section) }
}

proof fn chained_has_line(found: Derivations, history: [Outline], section: Period, step: Step) {
  require every outline in history { outline.shows(found) }
  require is_in_a_chain(found, history, section) and found.steps(section).has(step)
  claim has_line(history, section, step)

  prove every outline in history {
    every at, own in found.steps(section) {
      if found.leads_back(outline.heading.section, section) {
        any line in outline.lines { line.section == section and line.step == own }
      }
    }
  } by {
    if found.leads_back(outline.heading.section, section) {
      outline.has_line_for(found, section, at)
    }
  }
}

proof fn reached_is_in_a_chain(
  whole: WholeTable,
  found: Derivations,
  history: [Outline],
  section: Period,
) {
  require whole.is_source_of(found)
    and is_history(found, history)
    and whole.reaches(found.start, section)
  claim is_in_a_chain(found, history, section)

  prove every route: Route {
    if route.joins(found.start, section) and whole.is_way(found.start, route.sections) {
      is_in_a_chain(found, history, section)
    }
  } by {
    way_is_in_chains(whole, found, history, route.sections, route.sections.size - 1)
  }
}

proof fn way_is_in_chains(
  whole: WholeTable,
  found: Derivations,
  history: [Outline],
  way: [Period],
  at: Int,
) {
  require whole.is_source_of(found) and is_history(found, history)
  require whole.is_way(found.start, way) and way.first() == found.start and 0 <= at < way.size
  claim found.has(way[at]) and is_in_a_chain(found, history, way[at])

  if at == 0 {
    heading_is_in_a_chain(found, history, found.start)
  } else {
    way_is_in_chains(whole, found, history, way, at - 1)
    every_branch_is_gathered(whole, found, way[at - 1])
    prove every mention: Mention {
      if whole.has_mention(found.start, way[at - 1], mention)
          and (way[at] == mention.provision or whole.brings_in(mention, way[at])) {
        found.has(way[at]) and is_in_a_chain(found, history, way[at])
      }
    } by {
      mention_is_followed(found, history, way[at - 1], mention)
    }
  }
}

proof fn heading_is_in_a_chain(found: Derivations, history: [Outline], section: Period) {
  require has_chain(history, section)
  claim is_in_a_chain(found, history, section)

  found.leads_back_by(section, Route { sections: [section] })
}

proof fn mention_is_followed(
  found: Derivations,
  history: [Outline],
  section: Period,
  mention: Mention,
) {
  require is_history(found, history) and is_in_a_chain(found, history, section)
  require mention == Mention { provision: found.start }
    or any step in found.steps(section) { step.mention() == mention }
  claim is_in_a_chain(found, history, mention.provision)
  claim every one in found.brought_in(mention) { is_in_a_chain(found, history, one.section) }

  heading_is_in_a_chain(found, history, found.start)
  prove every step in found.steps(section) { has_line(history, section, step) } by {
    chained_has_line(found, history, section, step)
  }

  prove every outline in history {
    if found.leads_back(outline.heading.section, section)
        and found.derives(section, mention.provision) {
      found.leads_back(outline.heading.section, mention.provision)
    }
  } by {
    found.leads_back_further(outline.heading.section, section, mention.provision)
  }
}

proof fn one_table_reads_alike(whole: WholeTable, a: Derivations, b: Derivations) {
  require whole.is_source_of(a) and whole.is_source_of(b) and a.start == b.start
  claim read_alike(a, b)

  prove every section: Period {
    a.steps(section) == b.steps(section)
      and a.entries.get(section)?.listed_as == b.entries.get(section)?.listed_as
  } by {
    every_branch_is_gathered(whole, a, section)
    every_branch_is_gathered(whole, b, section)
  }

  prove every section: Period {
    every step in a.steps(section) {
      if step.mention() is some(mention) { a.has_mention(mention) and b.has_mention(mention) }
    }
  }
}

proof fn passes_alike(a: Chain, b: Chain, passes: Int) {
  require read_alike(a.derivations, b.derivations)
  require passes >= 0 and outlines.given(a).reaches(passes) and outlines.given(b).reaches(passes)
  claim identical(
    outlines.given(a).after(passes).headings,
    outlines.given(b).after(passes).headings,
  )
  claim outlines.given(a).after(passes).laid_out == outlines.given(b).after(passes).laid_out
  claim outlines.given(a).after(passes).mentions == outlines.given(b).after(passes).mentions
  claim outlines.given(a).after(passes).read == outlines.given(b).after(passes).read
  claim every mention in outlines.given(a).after(passes).mentions {
    a.derivations.has_mention(mention)
  }

  prove every heading: Period {
    if Outline.of(a, heading) returns ours and Outline.of(b, heading) returns theirs {
      ours == theirs
    }
  } by {
    lays_out_alike(a, b, heading)
  }

  if passes > 0 { passes_alike(a, b, passes - 1) }
}

proof fn line_is_in_table(
  whole: WholeTable,
  found: Derivations,
  history: [Outline],
  section: Period,
  step: Step,
) {
  require whole.is_source_of(found)
    and is_history(found, history)
    and has_line(history, section, step)
  claim whole.steps(section).has(step)

  prove every outline in history {
    every line in outline.lines { found.steps(line.section).has(line.step) }
  }

  every_branch_is_gathered(whole, found, section)
}
