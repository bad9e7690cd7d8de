// Turns phrases such as "the winter after the mill fire" into possible date ranges.
//
// Compile a village's vocabulary once, with Almanac.compile, and then ask the almanac to date each
// phrase. README.md says how a vocabulary is written.

part terms, proofs/vague

import time
import ./dates/calendar { Period }
import ./dates/days { Day, Days, Span, covers, is_tidy }
import ./dates/routes { Route, leads }
import ./dates/sorting { sort_day }
import ./landmarks/chronicle { Chronicle }
import ./landmarks/facts { Fact, all_true, is_within }
import ./landmarks/search { are_all_needed, are_in_conflict, is_impossible }
import ./landmarks/stated
import ./language/lexicon { NoYears }
import ./language/parses { Parse, Stage }
import ./language/phrases { Grammar }
import ./language/statements { Entry, Mistake, Statement }

pub type RefusalKind =
  // A line isn't UTF-8.
  | not_text
  // There's no `years` statement.
  | no_years
  // A statement can't be understood.
  | mistake
  // The statements can't all be true, though they can if any one of them is left out.
  | conflict

// Why a vocabulary wasn't compiled. The message is for a person, and quotes the statements.
pub data Refusal { kind: RefusalKind, message: Text, statements: List<Statement> }

// The date of the newsletter that a phrase is from. Leave `day`, or both `month` and `day`, at 0 if
// it has none. Dates that are counted from the issue then allow for each day that it could be.
pub data Issue { year: Int, month: Int = 0, day: Int = 0 }

// Both ends are included.
pub data Range { first: time.Date, last: time.Date }

pub type StepKind =
  // A date or a range that the phrase spells out, with any statements that its ends used.
  | written_date
  // A period that the vocabulary names.
  | period
  // A landmark, with the days that it could be on and all the statements that those rest on.
  | landmark
  // The issue's own date.
  | issue_date
  // A phrase rule, applied to the step before, or to the steps of both its dates if `and` joins
  // them.
  | rule
  // The step before went beyond the vocabulary's years, and was cut to them.
  | covered_years

// One step toward a reading: what some of the phrase's words mean, and which statements say so.
// The words are in lower case, without those that the vocabulary ignores.
pub data Step { kind: StepKind, words: Text, ranges: List<Range>, statements: List<Statement> }

// One way to understand a phrase. Its ranges are in order, with gaps between them, and there's at
// least one. They're the same as its last step's.
pub data Reading {
  ranges: List<Range>,
  steps: List<Step>,
  // All of its days come after the issue, so it's only right if the article was looking ahead.
  is_after_issue: Bool,
  // Of its days that count, the nearest to halfway between the first and the last, or the earlier
  // of two. If any are up to the issue's last day, just those count, from the last gap among them
  // of over 20,000 days. Otherwise they all do.
  sort_day: time.Date,
}

// `ranges` has the days of all the readings together, and `sort_day` is found from those as a
// reading's is.
pub data Answer { ranges: List<Range>, readings: List<Reading>, sort_day: time.Date }

pub type Problem =
  | bad_issue_date
  // The phrase isn't UTF-8.
  | not_text
  | not_understood
  // The phrase was understood, but no day fits it, as with "the summer of March 1923".
  | no_such_date
  | outside_years

export fn Problem.message(self) -> Str {
  match self {
    :bad_issue_date => "the issue's date isn't in the calendar"
    :not_text => "the phrase isn't UTF-8 text"
    :not_understood => "the vocabulary has no way to read the phrase"
    :no_such_date => "no day fits the phrase"
    :outside_years => "the phrase lies outside the years that the vocabulary covers"
  }
}

// A compiled vocabulary. It never changes, so several threads may use it at once.
pub type Almanac {
  grammar: Grammar,
  chronicle: Chronicle,
  by_line: Map<Int, Statement>,
  // What it was compiled from, so that the claims on `date` can speak of that.
  vocabulary: ProofOnly<Vocabulary>,
}
  claim identical(@grammar, @vocabulary.grammar)
  claim every day: Day { @chronicle.covered.has(day) == @vocabulary.covers(day) }
  claim every timeline: List<Day> {
    @chronicle.could_be(timeline) == @vocabulary.allows(timeline)
  }

// The text is taken as bytes, here and in `date`, so that a file in another encoding is refused and
// doesn't stop the caller.
export fn Almanac.compile(vocabulary: [u8]) -> Almanac fails Refusal {
  // If every line is understood, it's accepted if its statements can all be true, and otherwise
  // refused with just the ones that conflict. If a line isn't understood, it's refused for that.
  claim if vocabulary.utf8() is some(text)
      and statements.read(text) returns entries
      and Grammar(entries) returns grammar
      and stated.read(entries, grammar) succeeds {
    given = Vocabulary { entries, grammar }
    if succeeds {
      given.is_possible() and identical(result.vocabulary, given)
    } else {
      fails refused and given.justifies(refused)
    }
  } else {
    fails refused and refused.kind is not :conflict
  }

  text = vocabulary.utf8() else fail not_text(vocabulary)
  compile_text(text) catch e {
    fail match e {
      NoYears(_) =>
        refusal(:no_years, "the vocabulary needs a line such as: years 1850 to 1999", [])
      Mistake(mistake) => refusal(:mistake, mistake.reason, [mistake.statement])
      Refusal(conflict) => conflict
    }
  }
}

fn compile_text(vocabulary: Str) -> Almanac {
  entries = statements.read(vocabulary)
  Almanac.of(entries, Grammar(entries))
}

fn Almanac.of(entries: [Entry], take grammar: Grammar) -> Almanac {
  spec vocabulary = Vocabulary { entries, grammar: old grammar }

  claim (fails Mistake) == (stated.read(entries, old grammar) fails Mistake)
  claim if succeeds {
    vocabulary.is_possible() and identical(result.vocabulary, vocabulary)
  }

  claim if fails Refusal(refused) { vocabulary.justifies(refused) }

  facts = stated.read(entries, grammar)
  by_line = statements_by_line(entries)
  years = grammar.lexicon.years.value
  covered = years.period().days()
  proof same_timelines(vocabulary, facts, covered)
  chronicle = Chronicle(grammar.lexicon.landmarks.size, facts, covered) catch e {
    named = e.lines.keys().sorted().map(line => by_line[line])
    proof same_conflict(vocabulary, facts, covered, e.lines, named)
    what = if named.size == 1 { "this statement can't" } else { "these statements can't all" }
    fail refusal(:conflict, "{what} be true in the years {years.first} to {years.last}", named)
  }

  Almanac { grammar, chronicle, by_line, vocabulary: proof_only(vocabulary) }
}

fn statements_by_line(entries: [Entry]) -> Map<Int, Statement> {
  claim every line, statement in result {
    statement.line == line and any entry in entries { entry.statement == statement }
  }

  Map.of(entries, entry => (entry.statement.line, entry.statement))
}

fn refusal(kind: RefusalKind, reason: Str, statements: [Statement]) -> Refusal {
  quotes = statements.map(statement => "\n  line {statement.line}: {statement.text}")
  Refusal { kind, message: reason + quotes.join(""), statements }
}

fn not_text(vocabulary: [u8]) -> Refusal {
  statement = statements.first_not_text(vocabulary) else panic("some line isn't UTF-8")
  refusal(:not_text, "the vocabulary isn't UTF-8 text", [statement])
}

// Returns each reading of the phrase that has a possible day. There's at least one.
export fn Almanac.date(self, phrase: [u8], issue: Issue) -> Answer fails Problem {
  // Each way to read the phrase is returned, with just its days, unless it has none.
  claim if issue.span() is some(issued) and phrase.utf8() is some(text) {
    parses = @grammar.parse(text)
    if @problem_with(parses, issued) is some(problem) {
      fails why and why == problem
    } else {
      succeeds and @is_answer_to(parses, issued, result)
    }
  } else {
    fails
  }

  // **Uncertainty carries.** However things really happened, whatever the phrase meant is here.
  claim if issue.span() is not none and phrase.utf8() is some(text) {
    every parse in @grammar.parse(text), timeline: List<Day>, day: Day {
      if @vocabulary.allows(timeline)
          and @vocabulary.covers(day)
          and stated.reaches(parse.last.routes, timeline, day) {
        succeeds and includes(result.ranges, day)
      }
    }
  }

  // An article is never sorted by a day that its phrase can't mean.
  claim if succeeds {
    includes(result.ranges, result.sort_day.day_number()) and every reading in result.readings {
      includes(reading.ranges, reading.sort_day.day_number())
    }
  }

  // Nor by a day after it was printed, if its phrase could mean one by then.
  claim if succeeds and issue.span() is some(issued) {
    keeps_to(issued.last, result.ranges, result.sort_day) and every reading in result.readings {
      keeps_to(issued.last, reading.ranges, reading.sort_day)
    }
  }

  issued = issue.span() else fail :bad_issue_date
  proof real_days_are_reached(self, issued)
  @answer(@grammar.parse(phrase.utf8() else fail :not_text), issued)
}

fn Almanac.answer(self, parses: [Parse], issued: Span) -> Answer fails Problem {
  claim if fails problem { @problem_with(parses, issued) == problem }
  claim if succeeds {
    @problem_with(parses, issued) is none and @is_answer_to(parses, issued, result)
  }

  if parses.is_empty() { fail :not_understood }

  var readings = List<Reading>(), all_spans = List<Span>(), is_any_outside = false
  for at, parse in parses {
    spec dated = parses[..at].filter(each => @has_a_day(each, issued))

    invariant readings.size == dated.size
    invariant every index, each in dated { @is_reading_of(each, issued, readings[index]) }
    invariant every day: Day {
      covers(all_spans, day) == any each in parses[..at] { @could_mean(each, issued, day) }
    }

    invariant if readings.is_empty() {
      is_any_outside
        == any each in parses[..at], day: Day { @reaches(each.last.routes, issued, day) }
    }

    reached = @days(parse.last.routes, issued)
    kept = reached.intersection(@chronicle.covered)
    prove kept.is_empty() == not @has_a_day(parse, issued)
    if kept.is_empty() {
      if not reached.is_empty() { is_any_outside = true }
      continue
    }

    readings.push(@reading(parse, issued, reached, kept))
    all_spans.extend(kept.spans)
  }

  if readings.is_empty() {
    fail if is_any_outside { :outside_years } else { :no_such_date }
  }

  all_days = Days.of(all_spans)
  Answer { ranges: ranges(all_days), readings, sort_day: sort_day(all_days, issued.last) }
}

// `kept` has those of the days that were reached that are in the covered years.
fn Almanac.reading(self, parse: Parse, issued: Span, reached: Days, kept: Days) -> Reading {
  proved require reached == @days(parse.last.routes, issued)
  proved require every day: Day { kept.has(day) == @could_mean(parse, issued, day) }
  claim @is_reading_of(parse, issued, result)

  var steps = @steps(parse, issued)
  if kept != reached { steps.push(@cut_step(parse, kept)) }
  is_after_issue = kept.spans[0].first > issued.last
  Reading { ranges: ranges(kept), steps, is_after_issue, sort_day: sort_day(kept, issued.last) }
}

// Returns the days that it could have come out on, or none if it isn't in the calendar.
fn Issue.span(self) -> Span? {
  year = try time.Year.of(@year)
  if @month == 0 and @day == 0 { return Period.of_years(year, year).span() }
  if @day == 0 {
    return Period.of_month(year, try time.Month.of(@month)).span()
  }

  Period.of_day((try time.Date.of(year, @month, @day)).day_number()).span()
}

// Returns the days that all of the routes lead to. Each is followed by itself.
fn Almanac.days(self, routes: [Route], issued: Span) -> Days {
  claim every day: Day { result.has(day) == @reaches(routes, issued, day) }

  var common = @route_days(routes[0], issued)
  for route in routes[1..] { common = common.intersection(@route_days(route, issued)) }

  common
}

fn Almanac.route_days(self, route: Route, issued: Span) -> Days {
  claim every day: Day { result.has(day) == @route_reaches(route, issued, day) }

  match route.start {
    :issue => route.destinations(Days.of([issued]))
    :fixed(period) => route.destinations(period.days())
    :landmark(landmark) => @chronicle.follow(landmark, route)
  }
}

fn Almanac.steps(self, parse: Parse, issued: Span) -> List<Step> {
  claim result.size == parse.earlier.size + 1 and @are_steps_of(parse, issued, result)
  claim result[parse.earlier.size].ranges == ranges(@days(parse.last.routes, issued))

  (parse.earlier + [parse.last]).map(stage => Step {
    kind: step_kind(stage),
    words: stage.words,
    ranges: ranges(@days(stage.routes, issued)),
    statements: @evidence(stage),
  })
}

fn Almanac.evidence(self, stage: Stage) -> List<Statement> {
  var lines = Set.of(stage.statements.map(statement => statement.line))
  if stage.source is :name and stage.routes[0].start is :landmark(landmark) {
    lines.add_all(@chronicle.evidence(landmark))
    if @chronicle.is_cut[landmark] { _ = lines.add(@grammar.lexicon.years.statement.line) }
  }

  lines.map(line => @by_line[line])
}

fn step_kind(stage: Stage) -> StepKind {
  match stage.source {
    :written_date => :written_date
    :name => if stage.routes[0].start is :landmark(_) { :landmark } else { :period }
    :issue_date => :issue_date
    :rule => :rule
  }
}

fn Almanac.cut_step(self, parse: Parse, kept: Days) -> Step {
  statements: List<Statement> = [@grammar.lexicon.years.statement]
  Step { kind: :covered_years, words: parse.last.words, ranges: ranges(kept), statements }
}

fn ranges(days: Days) -> List<Range> {
  claim as_spans(result) == days.spans

  days.spans.map(span => Range {
    first: time.Date.from_day_number(span.first),
    last: time.Date.from_day_number(span.last),
  })
}
