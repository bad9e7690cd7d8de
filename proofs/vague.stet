// Lemmas that carry what's proved of facts over to the statements that they came from.

part of vague

spec fn Vocabulary.amounts_to(self, facts: [Fact], covered: Days) -> Bool {
  (every day: Day { covered.has(day) == @covers(day) }) and every timeline: List<Day>, line: Int {
    stated.breaks_fact(timeline, line, facts) == @is_broken(line, timeline)
  }
}

proof fn same_timelines(vocabulary: Vocabulary, facts: [Fact], covered: Days) {
  spec count = vocabulary.grammar.lexicon.landmarks.size

  require vocabulary.amounts_to(facts, covered)

  claim every timeline: List<Day> {
    is_within(timeline, count, covered) == vocabulary.is_timeline(timeline)
  }

  claim every timeline: List<Day> {
    (is_within(timeline, count, covered) and all_true(facts, timeline))
      == vocabulary.allows(timeline)
  } by {
    prove every fact in facts {
      fact.is_true(timeline) or stated.breaks_fact(timeline, fact.line, facts)
    }

    prove every entry in vocabulary.entries {
      stated.is_true(entry, vocabulary.grammar, timeline)
        or vocabulary.is_broken(entry.statement.line, timeline)
    }
  }

  claim vocabulary.is_possible() or is_impossible(count, facts, covered)
}

proof fn same_conflict(
  vocabulary: Vocabulary,
  facts: [Fact],
  covered: Days,
  lines: Set<Int>,
  named: [Statement],
) {
  spec count = vocabulary.grammar.lexicon.landmarks.size

  require vocabulary.amounts_to(facts, covered)
  require are_in_conflict(lines, count, facts, covered),
    are_all_needed(lines, count, facts, covered)
  require every line: Int {
    lines.has(line) == any each in named { each.line == line }
  }

  claim vocabulary.are_in_conflict(named)
  claim vocabulary.are_all_needed(named)

  same_timelines(vocabulary, facts, covered)
  prove every fact in facts, timeline: List<Day> {
    fact.is_true(timeline) or vocabulary.is_broken(fact.line, timeline)
  }

  prove every each in named { lines.has(each.line) }
}

proof fn real_days_are_reached(almanac: Almanac, issued: Span) {
  claim every routes: List<Route>, timeline: List<Day>, day: Day {
    if almanac.vocabulary.allows(timeline) and stated.reaches(routes, timeline, day) {
      almanac.reaches(routes, issued, day)
    }
  }
}

// This goes for any two readings or answers in an issue, whatever phrases and vocabularies they
// came from.
pub proof fn same_days_sort_alike(
  issue_end: Int,
  a: [Range],
  a_day: time.Date,
  b: [Range],
  b_day: time.Date,
) {
  require sorts_by(a, issue_end, a_day), sorts_by(b, issue_end, b_day)
  require every day: Day { includes(a, day) == includes(b, day) }

  claim a_day == b_day

  prove every day: Day {
    sorting.counts(as_spans(a), issue_end, day) == sorting.counts(as_spans(b), issue_end, day)
  }

  prove every one: Days, other: Days {
    if not one.is_empty() and every day: Day { one.has(day) == other.has(day) } {
      one.spans[0].first == other.spans[0].first
        and one.spans[one.spans.size - 1].last == other.spans[other.spans.size - 1].last
    }
  } by {
    same_ends(one.spans, other.spans)
  }
}

proof fn same_ends(a: [Span], b: [Span]) {
  require is_tidy(a), is_tidy(b), not a.is_empty(), not b.is_empty()
  require every day: Day { covers(a, day) == covers(b, day) }

  claim a[0].first == b[0].first and a[a.size - 1].last == b[b.size - 1].last
}
