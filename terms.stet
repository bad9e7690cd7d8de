// The terms that the claims on Almanac are stated in. None of this is built.
//
// A timeline is one way that things could have happened: a day for each landmark.

part of vague

// A vocabulary as it was read. The claims take the reading of its text as given.
spec data Vocabulary { entries: List<Entry>, grammar: Grammar }

spec fn Vocabulary.covers(self, day: Day) -> Bool {
  @grammar.lexicon.years.value.period().span().has(day)
}

spec fn Vocabulary.is_timeline(self, timeline: [Day]) -> Bool {
  timeline.size == @grammar.lexicon.landmarks.size and every day in timeline { @covers(day) }
}

// Whether a timeline agrees with every statement.
spec fn Vocabulary.allows(self, timeline: [Day]) -> Bool {
  @is_timeline(timeline) and every entry in @entries { stated.is_true(entry, @grammar, timeline) }
}

spec fn Vocabulary.is_broken(self, line: Int, timeline: [Day]) -> Bool {
  stated.breaks_statement(timeline, line, @entries, @grammar)
}

// Whether every timeline goes against one of these statements.
spec fn Vocabulary.are_in_conflict(self, named: [Statement]) -> Bool {
  every timeline: List<Day> {
    if @is_timeline(timeline) {
      any each in named { @is_broken(each.line, timeline) }
    }
  }
}

// Whether the rest of these statements can be true if any one of them is left out.
spec fn Vocabulary.are_all_needed(self, named: [Statement]) -> Bool {
  every left_out in named {
    any timeline: List<Day> {
      @is_timeline(timeline) and every each in named {
        each.line == left_out.line or not @is_broken(each.line, timeline)
      }
    }
  }
}

spec fn Vocabulary.is_possible(self) -> Bool {
  any timeline: List<Day> { @allows(timeline) }
}

// Whether a refusal names statements that really conflict, and none that has no part in it.
spec fn Vocabulary.justifies(self, refused: Refusal) -> Bool {
  opaque
  refused.kind is :conflict
    and (every named in refused.statements {
      any entry in @entries { entry.statement == named }
    })
    and @are_in_conflict(refused.statements)
    and @are_all_needed(refused.statements)
}
