// Gathers a lookup's derivations, by asking the table about one citation at a time. The spec
// functions that its claims use are at the end, and its lemmas are in proofs/search.stet.
part of derivations

pub type Question = steps(Period) | parts(Period)

// An entry is none if the citation has no steps in the span, the date is none if it has no parts,
// and the vacating is none if the span has no beginning.
pub type Answer =
  | steps(entry: Entry?, oldest_in_parts: Date?, vacating: Vacating?)
  | parts(period: Period, parts: Parts)

// Looks up the start, each source and each part that's brought in once, so it ends even if they
// form a cycle. `asked` is the last of the periods that are waiting, or the same span of a
// provision that encloses it. `pending` has the mentions whose parts are still to be brought in.
pub type Search {
  pub readonly start: Period,
  pub readonly asked: Period?,
  reached: Set<Period>,
  waiting: List<Period>,
  pending: List<Mention>,
  tally: Tally = Tally(),
  entries: Map<Period, Entry> = Map(),
  rowless: List<Period> = [],
  vacatings: Map<Period, Vacating> = Map(),
  oldest_in_parts: Map<Period, Date?> = Map(),
  parts: Map<Period, Parts> = Map(),
}
  claim (@asked is none) == @waiting.is_empty()
  claim @reached.has(@start) and is_split_among(@reached, @waiting, @entries, @rowless)
  claim every _, entry in @entries { has_sources(@reached, entry.steps) }

pub fn Search.new(start: Period) -> Search {
  claim result.start == start and result.asked == start
  claim every whole: WholeTable {
    if whole.rows.is_last_period(start) { result.agrees_with(whole) }
  }

  proof start_is_reachable(start)
  pending = [Mention { period: start }]
  Search { start, asked: start, reached: Set.of([start]), waiting: [start], pending }
}

// Returns none once everything has been gathered.
pub fn Search.next_question(edit self) -> Question? {
  claim @start == old @start
  claim if old @asked is not none { result is not none }
  claim match result {
    some(:steps(period)) => @asked == period
    some(:parts(_)) => true
    none => @is_done()
  }

  claim every whole: WholeTable {
    if (old self).agrees_with(whole) { @agrees_with(whole) }
  }

  // Mentions come last, since each period's own answer says whether to ask for its parts.
  while @asked is none and @pending.last() is some(mention) {
    if @may_bring_in(mention) and not @parts.has(mention.period) { return :parts(mention.period) }
    @bring_in_next()
  }

  :steps(try @asked)
}

fn Search.may_bring_in(self, mention: Mention) -> Bool {
  answered = @oldest_in_parts.get(mention.period) else return true
  answered is some(oldest) and mention.is_after(oldest)
}

fn Search.bring_in_next(edit self) {
  require @asked is none and not @pending.is_empty()
  claim @start == old @start
  claim @tally.remembers(old @tally)
  claim every whole: WholeTable {
    if (old self).agrees_with(whole)
        and (old @pending).last() is some(mention)
        and ((old @parts).has(mention.period) or not (old self).may_bring_in(mention)) {
      @agrees_with(whole)
    }
  }

  mention = @pending.remove(@pending.size - 1)
  proof older_parts_are_known(old self, mention)
  parts = @parts.get(mention.period) else return
  new = @tally.add(mention, parts.older_than(mention))
  reach(new.map(one => one.period), edit @reached, edit @waiting)
  @asked = @waiting.last()
  proof the_right_parts_are_reached(old self, self, mention, parts.older_than(mention), new)
}

pub fn Search.take_answer(edit self, take answer: Answer) {
  claim @start == old @start
  claim every whole: WholeTable {
    if (old self).agrees_with(whole) and (old self).is_answered(whole, old answer) {
      @agrees_with(whole)
    }
  }

  match take answer {
    :steps(entry, oldest, vacating) => {
      asked = @asked else panic("an answer follows its question")
      @oldest_in_parts[asked] = oldest
      if take entry is some(listed) {
        @record_entry(listed)
      } else if period_to_follow(asked, vacating) is some(outer) {
        @asked = outer
      } else {
        @record_rowless(vacating)
      }
    }
    :parts(period, parts) => @parts[period] = parts
  }
}

// A split often takes a subsection from a section that the table only lists whole. But one that was
// vacated by itself doesn't inherit that section's history.
fn period_to_follow(asked: Period, vacating: Vacating?) -> Period? {
  if vacating is some(beginning) and not beginning.is_shared { none } else { asked.widened() }
}

// Gives the last waiting period its steps, and goes on to their sources.
fn Search.record_entry(edit self, take entry: Entry) {
  require @asked is not none
  claim @start == old @start
  claim every whole: WholeTable {
    if (old self).agrees_with(whole)
        and old @asked is some(asked)
        and whole.gives(asked, old entry) {
      @agrees_with(whole)
    }
  }

  proof sources_are_reachable(self, entry)
  period = @waiting.remove(@waiting.size - 1)
  reach(entry.steps.filter_map(step => step.source), edit @reached, edit @waiting)
  @pending.append(entry.steps.filter_map(step => step.mention()))
  @entries[period] = entry
  @asked = @waiting.last()
}

// The last waiting period has no steps of its own, and none to follow.
fn Search.record_rowless(edit self, vacating: Vacating?) {
  require @asked is not none
  claim @start == old @start
  claim every whole: WholeTable {
    if (old self).agrees_with(whole) and old @asked is some(asked) and whole.lacks(asked) {
      @agrees_with(whole)
    }
  }

  period = @waiting.remove(@waiting.size - 1)
  @rowless.push(period)
  if vacating is some(beginning) { @vacatings[period] = beginning }
  @asked = @waiting.last()
}

// A period only waits to be asked about the first time that it's reached.
fn reach(take periods: List<Period>, edit reached: Set<Period>, edit waiting: List<Period>) {
  claim every one: Period {
    reached.has(one) == ((old reached).has(one) or (old periods).has(one))
  }

  claim every one: Period {
    is_new = reached.has(one) and not (old reached).has(one)
    waiting.count_of(one) == (old waiting).count_of(one) + (if is_new { 1 } else { 0 })
  }

  for period in take periods {
    if reached.add(period) { waiting.push(period) }
  }
}

pub fn Search.is_done(self) -> Bool { @asked is none and @pending.is_empty() }

pub fn Search.finish(take self) -> Derivations {
  require @is_done()
  claim result.start == @start
  claim every whole: WholeTable {
    if @agrees_with(whole) { whole.is_source_of(result) }
  }

  Derivations {
    start: @start,
    entries: @entries,
    rowless: @rowless,
    vacatings: @vacatings,
    parts: @parts,
  }
}

// All that's been gathered so far is as the table has it, and no part has been passed over.
pub spec fn Search.agrees_with(self, whole: WholeTable) -> Bool {
  whole.rows.is_last_period(@start)
    and whole.agrees_with(@entries, @rowless, @parts)
    and @asks_for_the_right_rows(whole)
    and @dates_oldest_parts_rightly(whole)
    and @reached_periods_are_reachable(whole)
    and @pending_mentions_are_reachable(whole)
    and @skips_only_reached_parts(whole)
    and @past_mentions_are_settled(whole)
}

// What's asked about leads to the same rows as the waiting period that it stands for.
spec fn Search.asks_for_the_right_rows(self, whole: WholeTable) -> Bool {
  if @asked is some(asked) and @waiting.last() is some(period) {
    whole.nearest(asked) == whole.nearest(period)
  } else {
    true
  }
}

spec fn Search.dates_oldest_parts_rightly(self, whole: WholeTable) -> Bool {
  every period, oldest in @oldest_in_parts { whole.has_no_older_part(period, oldest) }
}

spec fn Search.reached_periods_are_reachable(self, whole: WholeTable) -> Bool {
  every period in @reached { whole.reaches(@start, period) }
}

spec fn Search.pending_mentions_are_reachable(self, whole: WholeTable) -> Bool {
  every mention in @pending { reaches_all_of(whole, @start, mention) }
}

spec fn Search.skips_only_reached_parts(self, whole: WholeTable) -> Bool {
  every period: Period {
    every at, one in whole.parts_of(period) {
      if @tally.skips(period, at, one) { @reached.has(one.period) }
    }
  }
}

spec fn Search.past_mentions_are_settled(self, whole: WholeTable) -> Bool {
  every mention: Mention {
    if is_mention_in(@start, @entries, mention) and not @pending.has(mention) {
      @has_brought_in(whole, mention)
    }
  }
}

spec fn Search.has_brought_in(self, whole: WholeTable, mention: Mention) -> Bool {
  (whole.older_parts(mention).is_empty() or @parts.has(mention.period))
    and every one in whole.brought_in(mention) { @reached.has(one.period) }
}

pub spec fn Search.is_answered(self, whole: WholeTable, answer: Answer) -> Bool {
  match answer {
    :steps(_, _, _) => @asked is some(period) and whole.answers(:steps(period), answer)
    :parts(period, _) => whole.answers(:parts(period), answer)
  }
}

spec fn reaches_all_of(whole: WholeTable, start: Period, mention: Mention) -> Bool {
  whole.reaches(start, mention.period)
    and every one in whole.brought_in(mention) { whole.reaches(start, one.period) }
}

// Each period that's been reached is in just one of the other three, and they have no others.
spec fn is_split_among(
  reached: Set<Period>,
  waiting: [Period],
  entries: Map<Period, Entry>,
  rowless: [Period],
) -> Bool {
  every one: Period {
    waiting.count_of(one) + rowless.count_of(one) + (if entries.has(one) { 1 } else { 0 })
      == if reached.has(one) { 1 } else { 0 }
  }
}

spec fn has_sources(reached: Set<Period>, steps: [Step]) -> Bool {
  every step in steps {
    if step.source is some(source) { reached.has(source) }
  }
}
