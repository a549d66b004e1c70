// The lemmas behind the claims in outline.stet.
part of outline

proof fn every_entry_is_traced(found: Derivations, traced: Set<Citation>, lines: [Line]) {
  require traced.has(found.start)
  require every line in lines { is_drawn_from(found, line) }
  require every line in lines {
    if listed_source(found, line) is some(source) { traced.has(source) }
  }

  require every section in traced {
    every at in 0..found.steps(section).size { count_lines(lines, section, at) == 1 }
  }

  claim every section, _ in found.entries { traced.has(section) }

  prove every section in traced {
    every at, step in found.steps(section) {
      if step.source is some(source) and found.entries.has(source) { traced.has(source) }
    }
  } by {
    prove any line in lines { line.section == section and line.at == at }
  }

  prove every section, _ in found.entries { traced.has(section) } by {
    found.closed_set_has(traced, section)
  }
}

spec fn reads_alike(a: Derivations, b: Derivations, section: Citation) -> Bool {
  a.steps(section) == b.steps(section)
    and a.entries.get(section)?.listed_as == b.entries.get(section)?.listed_as
}

proof fn lays_out_alike(a: Chain, b: Chain) {
  require a.derivations.start == b.derivations.start
  require every section: Citation { reads_alike(a.derivations, b.derivations, section) }
  claim lay_out(a, a.derivations.start) == lay_out(b, b.derivations.start)

  passes_alike(
    a,
    b,
    min(
      lay_out.given(a, a.derivations.start).passes(),
      lay_out.given(b, b.derivations.start).passes(),
    ),
  )
}

proof fn passes_alike(a: Chain, b: Chain, passes: Int) {
  require a.derivations.start == b.derivations.start
  require every section: Citation { reads_alike(a.derivations, b.derivations, section) }
  require passes >= 0
    and lay_out.given(a, a.derivations.start).reaches(passes)
    and lay_out.given(b, b.derivations.start).reaches(passes)
  claim lay_out.given(a, a.derivations.start).after(passes).traced
    == lay_out.given(b, b.derivations.start).after(passes).traced
  claim lay_out.given(a, a.derivations.start).after(passes).pending
    == lay_out.given(b, b.derivations.start).after(passes).pending
  claim lay_out.given(a, a.derivations.start).after(passes).lines
    == lay_out.given(b, b.derivations.start).after(passes).lines

  prove every section: Citation {
    every fork: Size? {
      if lines_to_pop(a.derivations, section, fork) returns ours
          and lines_to_pop(b.derivations, section, fork) returns theirs {
        ours == theirs
      }
    }
  }

  if passes > 0 { passes_alike(a, b, passes - 1) }
}
