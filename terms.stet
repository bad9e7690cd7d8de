// The terms that the claims on Almanac are stated in. None of this is built.
//
// A timeline is one way that things could have happened: a day for each landmark.

part of vague

// A vocabulary as it was read. The claims take the reading of its text as given.
spec data Vocabulary { entries: List<Entry>, grammar: Grammar }

spec fn Vocabulary.covers(self, day: Day) -> Bool {
  @grammar.lexicon.years.value.period().span().has(day)
}

spec fn Vocabulary.is_timeline(self, timeline: [Day]) -> Bool {
  timeline.size == @grammar.lexicon.landmarks.size and every day in timeline { @covers(day) }
}

// Whether a timeline agrees with every statement.
spec fn Vocabulary.allows(self, timeline: [Day]) -> Bool {
  @is_timeline(timeline) and every entry in @entries { stated.is_true(entry, @grammar, timeline) }
}

spec fn Vocabulary.is_broken(self, line: Int, timeline: [Day]) -> Bool {
  stated.breaks_statement(timeline, line, @entries, @grammar)
}

// Whether every timeline goes against one of these statements.
spec fn Vocabulary.are_in_conflict(self, named: [Statement]) -> Bool {
  every timeline: List<Day> {
    if @is_timeline(timeline) {
      any each in named { @is_broken(each.line, timeline) }
    }
  }
}

// Whether the rest of these statements can be true if any one of them is left out.
spec fn Vocabulary.are_all_needed(self, named: [Statement]) -> Bool {
  every left_out in named {
    any timeline: List<Day> {
      @is_timeline(timeline) and every each in named {
        each.line == left_out.line or not @is_broken(each.line, timeline)
      }
    }
  }
}

spec fn Vocabulary.is_possible(self) -> Bool {
  any timeline: List<Day> { @allows(timeline) }
}

// Whether a refusal names statements that really conflict, and none that has no part in it.
spec fn Vocabulary.justifies(self, refused: Refusal) -> Bool {
  opaque
  refused.kind is :conflict
    and (every named in refused.statements {
      any entry in @entries { entry.statement == named }
    })
    and @are_in_conflict(refused.statements)
    and @are_all_needed(refused.statements)
}

// A caller's ranges as numbered days, by std's calendar.
spec fn as_spans(ranges: [Range]) -> [Span] {
  opaque
  ranges.map(range => Span { first: range.first.day_number(), last: range.last.day_number() })
}

spec fn includes(ranges: [Range], day: Day) -> Bool { covers(as_spans(ranges), day) }

// The ranges are in order, with a gap after each. So days that run on are always in one range.
spec fn are_tidy(ranges: [Range]) -> Bool { is_tidy(as_spans(ranges)) }

// Whether `date` is the middle of those of the ranges' days that count.
spec fn sorts_by(ranges: [Range], issue_end: Int, date: time.Date) -> Bool {
  opaque

  claim if result {
    includes(ranges, date.day_number()) and keeps_to(issue_end, ranges, date)
  }

  sorting.is_sort_day(as_spans(ranges), issue_end, date.day_number())
}

// Whether `date` is no later than `last`, unless every day in the ranges is.
spec fn keeps_to(last: Int, ranges: [Range], date: time.Date) -> Bool {
  every day: Day {
    if includes(ranges, day) and day <= last { date.day_number() <= last }
  }
}

// Whether a route leads to `day` from some day that its start could be.
spec fn Almanac.route_reaches(self, route: Route, issued: Span, day: Day) -> Bool {
  opaque
  any from: Day {
    leads(route.moves, from, day) and match route.start {
      :issue => issued.has(from)
      :fixed(period) => period.span().has(from)
      :landmark(landmark) =>
        landmark < @chronicle.possible.size and @chronicle.possible[landmark].has(from)
    }
  }
}

// A stage that `and` made has several routes, and just the days that they all have.
spec fn Almanac.reaches(self, routes: [Route], issued: Span, day: Day) -> Bool {
  opaque
  every route in routes { @route_reaches(route, issued, day) }
}

spec fn Almanac.could_mean(self, parse: Parse, issued: Span, day: Day) -> Bool {
  @chronicle.covered.has(day) and @reaches(parse.last.routes, issued, day)
}

spec fn Almanac.has_a_day(self, parse: Parse, issued: Span) -> Bool {
  opaque
  any day: Day { @could_mean(parse, issued, day) }
}

// Whether a reading has just the days of a parse, sorts by the middle of those that count, and says
// how they were reached.
spec fn Almanac.is_reading_of(self, parse: Parse, issued: Span, reading: Reading) -> Bool {
  opaque
  are_tidy(reading.ranges)
    and sorts_by(reading.ranges, issued.last, reading.sort_day)
    and (every day: Day {
      includes(reading.ranges, day) == @could_mean(parse, issued, day)
    })
    and @are_steps_of(parse, issued, reading.steps)
    and reading.steps[reading.steps.size - 1].ranges == reading.ranges
}

// Each stage of the parse has a step. One more may follow, for the cut to the covered years.
spec fn Almanac.are_steps_of(self, parse: Parse, issued: Span, steps: [Step]) -> Bool {
  parse.earlier.size < steps.size <= parse.earlier.size + 2
    and @is_step_of(parse.last, issued, steps[parse.earlier.size])
    and every at, stage in parse.earlier { @is_step_of(stage, issued, steps[at]) }
}

spec fn Almanac.is_step_of(self, stage: Stage, issued: Span, step: Step) -> Bool {
  opaque
  step.words == stage.words and every day: Day {
    includes(step.ranges, day) == @reaches(stage.routes, issued, day)
  }
}

// Whether an answer has a reading for each parse that has a day, in order, and nothing else.
spec fn Almanac.is_answer_to(self, parses: [Parse], issued: Span, answer: Answer) -> Bool {
  dated = parses.filter(parse => @has_a_day(parse, issued))
  answer.readings.size == dated.size
    and (every at, parse in dated { @is_reading_of(parse, issued, answer.readings[at]) })
    and are_tidy(answer.ranges)
    and sorts_by(answer.ranges, issued.last, answer.sort_day)
    and every day: Day {
      includes(answer.ranges, day) == any parse in parses { @could_mean(parse, issued, day) }
    }
}

// Why a phrase with these parses has no answer, if it hasn't.
spec fn Almanac.problem_with(self, parses: [Parse], issued: Span) -> Problem? {
  if parses.is_empty() { return :not_understood }
  if any parse in parses { @has_a_day(parse, issued) } { return none }
  if any parse in parses, day: Day { @reaches(parse.last.routes, issued, day) } {
    return :outside_years
  }

  :no_such_date
}
