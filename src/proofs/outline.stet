// The lemmas behind the claims in outline.stet.
part of outline

proof fn every_entry_is_traced(
  derivations: Derivations,
  heading: Period,
  traced: Set<Period>,
  lines: [Line],
) {
  require traced.has(heading)
  require every line in lines { is_drawn_from(derivations, line) }
  require every line in lines {
    if listed_source(derivations, line) is some(source) { traced.has(source) }
  }

  require every period in traced {
    every at in 0..derivations.steps(period).size { count_lines(lines, period, at) == 1 }
  }

  claim every period, _ in derivations.entries {
    if derivations.leads_back(heading, period) { traced.has(period) }
  }

  prove every period in traced {
    every at, step in derivations.steps(period) {
      if step.source is some(source) and derivations.entries.has(source) { traced.has(source) }
    }
  } by {
    prove any line in lines { line.period == period and line.at == at }
  }

  prove every period, _ in derivations.entries {
    if derivations.leads_back(heading, period) { traced.has(period) }
  } by {
    derivations.closed_set_has(heading, traced, period)
  }
}

pub spec fn read_alike(a: Derivations, b: Derivations) -> Bool {
  a.start == b.start
    and every mention: Mention {
      if a.has_mention(mention) { a.older_parts(mention) == b.older_parts(mention) }
    }
    and every period: Period {
      a.steps(period) == b.steps(period)
        and a.entries.get(period)?.listed_as == b.entries.get(period)?.listed_as
    }
}

pub proof fn lays_out_alike(a: Chains, b: Chains, heading: Period) {
  require read_alike(a.derivations, b.derivations)
  claim Outline.of(a, heading) == Outline.of(b, heading)

  lines_alike(a, b, heading)
}

proof fn lines_alike(a: Chains, b: Chains, heading: Period) {
  require read_alike(a.derivations, b.derivations)
  claim lay_out(a, heading) == lay_out(b, heading)

  passes_alike(
    a,
    b,
    heading,
    min(lay_out.given(a, heading).passes(), lay_out.given(b, heading).passes()),
  )
}

proof fn passes_alike(a: Chains, b: Chains, heading: Period, passes: Int) {
  require read_alike(a.derivations, b.derivations)
  require passes >= 0
    and lay_out.given(a, heading).reaches(passes)
    and lay_out.given(b, heading).reaches(passes)
  claim lay_out.given(a, heading).after(passes).traced
    == lay_out.given(b, heading).after(passes).traced
  claim lay_out.given(a, heading).after(passes).pending
    == lay_out.given(b, heading).after(passes).pending
  claim lay_out.given(a, heading).after(passes).lines
    == lay_out.given(b, heading).after(passes).lines

  prove every period: Period {
    every fork: Size? {
      if lines_to_pop(a.derivations, period, fork) returns ours
          and lines_to_pop(b.derivations, period, fork) returns theirs {
        ours == theirs
      }
    }
  } by {
    pops_alike(a.derivations, b.derivations, period, fork)
  }

  if passes > 0 { passes_alike(a, b, heading, passes - 1) }
}

proof fn pops_alike(a: Derivations, b: Derivations, period: Period, fork: Size?) {
  require read_alike(a, b)
  claim if lines_to_pop(a, period, fork) returns ours
      and lines_to_pop(b, period, fork) returns theirs {
    ours == theirs
  }
}

pub proof fn Outline.has_line_for(self, derivations: Derivations, period: Period, at: Int) {
  require @shows(derivations) and derivations.leads_back(@heading.period, period)
  require 0 <= at < derivations.steps(period).size
  claim any line in @lines {
    line.period == period and line.step == derivations.steps(period)[at]
  }

  prove count_lines(@lines, period, at) == 1
}
