// Gathers a lookup's derivations, by asking the table about one citation at a time.
part of derivations

// Looks up the start and each section behind it once, so it ends even if they form a cycle.
// `question` is the last of the sections that are waiting, or a provision that encloses it.
pub type Search {
  pub readonly start: Citation,
  pub readonly question: Citation?,
  found: Set<Citation>,
  waiting: List<Citation>,
  entries: Map<Citation, Entry> = Map(),
  missing: List<Citation> = [],
}
  claim (@question is none) == @waiting.is_empty()
  claim @found.has(@start) and is_split_among(@found, @waiting, @entries, @missing)
  claim every section in @found { leads_back(@entries, @start, section) }
  claim every _, entry in @entries { has_sources(@found, entry.steps) }

pub fn Search.new(start: Citation) -> Search {
  claim result.start == start
  claim every whole: WholeTable { result.agrees_with(whole) }

  search = Search { start, question: start, found: Set.of([start]), waiting: [start] }
  proof leads_back_by(search.entries, start, Route { sections: [start] })
  search
}

// Takes the table's answer to `question`, which is none if that has no rows.
pub fn Search.take_answer(edit self, take answer: Entry?) {
  require @question is not none
  claim @start == old @start
  claim every whole: WholeTable {
    if (old self).agrees_with(whole)
        and old @question is some(asked)
        and whole.gives(asked, answer) {
      @agrees_with(whole)
    }
  }

  // A split often takes a subsection from a section that the table only lists whole.
  if answer is none and @question?.enclosing() is some(outer) {
    @question = outer
    return
  }

  section = @waiting.remove(@waiting.size - 1)
  if take answer is some(entry) {
    @entries[section] = entry
    for at, step in @entries[section].steps {
      invariant @found.has(@start) and is_split_among(@found, @waiting, @entries, @missing)
      invariant every one in @found { leads_back(@entries, @start, one) }
      invariant every key, done in @entries {
        has_sources(@found, if key == section { done.steps[..at] } else { done.steps })
      }

      if step.source is some(source) and not @found.has(source) {
        proof leads_back_further(@entries, @start, section, source)
        @found.add(source)
        @waiting.push(source)
      }
    }
  } else {
    @missing.push(section)
  }

  @question = @waiting.last()
}

pub fn Search.finish(take self) -> Derivations {
  require @question is none
  claim result.start == @start
  claim every whole: WholeTable {
    if @agrees_with(whole) { whole.is_source_of(result) }
  }

  Derivations { start: @start, entries: @entries, missing: @missing }
}

// All that's been gathered so far is as the table has it.
pub spec fn Search.agrees_with(self, whole: WholeTable) -> Bool {
  whole.agrees_with(@entries, @missing)
    and if @question is some(asked) and @waiting.last() is some(section) {
      whole.nearest(asked) == whole.nearest(section)
    } else {
      true
    }
}

// Each section that's been found is in just one of the other three, and they have no others.
spec fn is_split_among(
  found: Set<Citation>,
  waiting: [Citation],
  entries: Map<Citation, Entry>,
  missing: [Citation],
) -> Bool {
  every one: Citation {
    waiting.count_of(one) + missing.count_of(one) + (if entries.has(one) { 1 } else { 0 })
      == if found.has(one) { 1 } else { 0 }
  }
}

spec fn has_sources(found: Set<Citation>, steps: [Step]) -> Bool {
  every step in steps {
    if step.source is some(source) { found.has(source) }
  }
}
