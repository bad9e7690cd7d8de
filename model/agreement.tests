// Compares the library with the model, from a vocabulary's text to what a caller is given.

import random { Rng }
import time { Date }
import ../tests/drawing { pick }
import ../vague { Almanac, Issue, Problem, Range, Refusal }
import ./drawn_groupings { draw_grouped, draw_rules }
import ./drawn_pairs { Joiner, draw_joiners, draw_pair }
import ./drawn_phrases { Meaning, Phrase, Vocabulary, draw_day }
import ./drawn_ranges { draw_range, two_date_rules }
import ./steps { Run, Stretch, date, day_count, day_index, indexed_day, marked }
import ./timelines { Clause, Grid, has_loop, solve }

fn as_ranges(marks: [Bool]) -> List<Range> {
  var ranges = List<Range>(), at = 0
  for run in marks.chunks_by(mark => mark) {
    if run[0] {
      ranges.push(Range { first: indexed_day(at), last: indexed_day(at + run.size - 1) })
    }

    at += run.size
  }

  ranges
}

// Walks back from the issue's last day, and stops after more than 20,000 days in a row that aren't
// in the runs, once it has met one that is.
fn counted_runs(runs: [Run], issue_end: Int) -> List<Run> {
  var counted = List<Run>()
  for run in runs.reversed().filter(run => run.first <= issue_end) {
    if counted.first() is some(next) and next.first - run.last - 1 > 20_000 { break }
    counted.insert(0, Run { first: run.first, last: min(run.last, issue_end) })
  }

  if counted.is_empty() { runs } else { counted }
}

// Walks outward from halfway until it meets a day that counts, trying the earlier side first.
fn sort_day(ranges: [Range], issue_end: Date) -> Date {
  all = ranges.map(range => Run { first: day_index(range.first), last: day_index(range.last) })
  runs = counted_runs(all, day_index(issue_end))
  (first, last) = (runs[0].first, runs[runs.size - 1].last)
  for from_end in reverse 0..=(last - first) / 2 {
    for day in [first + from_end, last - from_end] {
      if runs.any(run => run.first <= day <= run.last) { return indexed_day(day) }
    }
  }

  panic("the first day is in the ranges")
}

// Returns an issue, and the days that it could have come out on.
fn draw_issue(edit rng: Rng) -> (Issue, Stretch) {
  day = draw_day(edit rng)
  (year, month) = (day.year, day.month)
  match rng.below(3) {
    0 => (Issue { year }, Stretch { first: date(year, 1, 1), last: date(year, 12, 31) })
    1 => (Issue { year, month }, Stretch { first: day.with_day(1), last: day.with_day(31) })
    else => (Issue { year, month, day: day.day }, Stretch { first: day, last: day })
  }
}

// Dates a drawn phrase. `possible` has each landmark's days.
fn check_phrase(edit rng: Rng, vocabulary: Vocabulary, almanac: Almanac, possible: [List<Range>]) {
  now = Phrase { text: "now", meanings: [Meaning { start: :issue }] }
  start = if rng.chance(0.15) { now } else { vocabulary.draw_start(edit rng) }
  phrase = vocabulary.draw_around(edit rng, start, rng.between(0, 3))
  check_meanings(edit rng, phrase, almanac, possible)
}

// Returns the days that every one of the pieces has.
fn common(pieces: [List<Run>]) -> List<Run> {
  if pieces is [only] { return only }
  others = Set.of(common(pieces[1..])).keys()
  pieces[0]
    .flat_map(a => others.map(b => Run { first: max(a.first, b.first), last: min(a.last, b.last) }))
    .filter(run => run.first <= run.last)
}

fn check_meanings(edit rng: Rng, phrase: Phrase, almanac: Almanac, possible: [List<Range>]) {
  (issue, issued) = draw_issue(edit rng)
  Log.line("dating {phrase.text} in an issue of {issued.first} to {issued.last}")

  if phrase.readings().is_empty() {
    expect almanac.date(phrase.text, issue) fails Problem.not_understood
    return
  }

  reached = phrase.readings().map(reading => common(reading.map(meaning => match meaning.start {
    :issue => issued.follow(meaning.steps)
    :period(period) => period.follow(meaning.steps)
    :landmark(landmark) => possible[landmark].flat_map(
      range => Stretch { first: range.first, last: range.last }.follow(meaning.steps)
    )
  })))

  readings = reached.map(runs => as_ranges(marked(runs))).filter(ranges => not ranges.is_empty())
  answer = almanac.date(phrase.text, issue) catch problem {
    why: Problem = if reached.all(runs => runs.is_empty()) { :no_such_date } else { :outside_years }
    expect readings == [] and problem == why
    return
  }

  expect answer.ranges == as_ranges(marked(reached.join([])))
  expect answer.sort_day == sort_day(answer.ranges, issued.last)

  // Two meanings may turn out to take the same steps, and so be one reading.
  expect answer.readings.size <= readings.size
  expect Set.of(answer.readings.map(reading => (reading.ranges, reading.is_after_issue)))
    == Set.of(readings.map(ranges => (ranges, ranges[0].first > issued.last)))
  for reading in answer.readings {
    expect reading.sort_day == sort_day(reading.ranges, issued.last)
  }
}

test "drawn phrases have the ranges that the model gives them" (seed: u64) {
  set_time_limit(120s)
  var rng = random.new(seed)
  var vocabulary = Vocabulary.draw(edit rng, 2)
  possible = date_landmarks(edit rng, edit vocabulary, 2)
  rng.shuffle(edit vocabulary.lines)
  almanac = Almanac.compile(vocabulary.lines.join("\n"))
  for _ in 0..100 { check_phrase(edit rng, vocabulary, almanac, possible) }
}

// The other drawn vocabularies cover too few years for a long gap.
test "days that are drawn from several centuries sort as the model says" (seed: u64) {
  set_time_limit(120s)
  var rng = random.new(seed)
  var lines: List<Text> = ["years 1700 to 2299"], edges = List<Date>()
  var day = date(1700, 1, 1).day_number()
  for _ in 0..rng.between(1, 5) {
    first = Date.from_day_number(day)
    day += pick(edit rng, [0, 1, rng.below(9000)])
    last = Date.from_day_number(day)
    day += 1 + pick(edit rng, [0, 1, 19_999, 20_000, 20_001, rng.below(30_000)])
    lines.push("period then = {first} to {last}")
    edges.extend([first, last])
  }

  almanac = Almanac.compile(lines.join("\n") + "\nlandmark it = then")
  for edge in edges {
    issued = Date.from_day_number(edge.day_number() + pick(edit rng, [-1, 0, 1, rng.below(40_000)]))
    for phrase in ["then", "it"] {
      answer =
        almanac.date(phrase, Issue { year: issued.year, month: issued.month, day: issued.day })
      expect answer.sort_day == sort_day(answer.ranges, issued)
      for reading in answer.readings { expect reading.sort_day == sort_day(reading.ranges, issued) }
    }
  }
}

// Gives each landmark a written date, and returns its days.
fn date_landmarks(edit rng: Rng, edit vocabulary: Vocabulary, count: Size) -> List<List<Range>> {
  var possible = List<List<Range>>()
  for landmark in 0..count {
    first = draw_day(edit rng)
    last = [first, draw_day(edit rng)].sorted()[1]
    vocabulary.lines.push("landmark e{landmark} = {first} to {last}")
    possible.push([Range { first, last }])
  }

  possible
}

test "drawn two-date phrases have the ranges that the model gives them" (seed: u64) {
  set_time_limit(120s)
  var rng = random.new(seed)
  var vocabulary = Vocabulary.draw(edit rng, 2)
  joiners = draw_joiners(edit rng, edit vocabulary)
  possible = date_landmarks(edit rng, edit vocabulary, 2)
  rng.shuffle(edit vocabulary.lines)
  almanac = Almanac.compile(vocabulary.lines.join("\n"))
  starts = List.filled_by(8, _ => vocabulary.draw_start(edit rng))
    + [Phrase { text: "now", meanings: [Meaning { start: :issue }] }]
  for _ in 0..20 {
    phrase = draw_pair(edit rng, vocabulary, joiners, starts, 2)
    check_meanings(edit rng, phrase, almanac, possible)
  }
}

test "a drawn phrase has the readings of just the groupings that are allowed" (seed: u64) {
  set_time_limit(120s)
  var rng = random.new(seed)
  var vocabulary = Vocabulary.draw(edit rng, 1)
  rules = draw_rules(edit rng, edit vocabulary)
  almanac = Almanac.compile(vocabulary.lines.join("\n"))
  for _ in 0..20 {
    check_meanings(edit rng, draw_grouped(edit rng, vocabulary, rules), almanac, [])
  }
}

test "two-date rules add to a drawn range only where it isn't a written one" (seed: u64) {
  set_time_limit(120s)
  var rng = random.new(seed)
  var vocabulary = Vocabulary.draw(edit rng, 1)
  for rule in two_date_rules { vocabulary.lines.push(rule) }

  almanac = Almanac.compile(vocabulary.lines.join("\n"))
  for _ in 0..50 {
    check_meanings(edit rng, draw_range(edit rng, vocabulary), almanac, [])
  }
}

test "a drawn range has a reading for each way to group its words" (seed: u64) {
  set_time_limit(120s)
  var rng = random.new(seed)
  vocabulary = Vocabulary.draw(edit rng, 1)
  almanac = Almanac.compile(vocabulary.lines.join("\n"))
  for _ in 0..100 {
    check_meanings(edit rng, draw_range(edit rng, vocabulary), almanac, [])
  }
}

test "a landmark that's dated by a drawn range has the days of all its readings" (seed: u64) {
  set_time_limit(120s)
  var rng = random.new(seed)
  var vocabulary = Vocabulary.draw(edit rng, 1)
  phrase = draw_range(edit rng, vocabulary)
  vocabulary.lines.push("landmark e0 = {phrase.text}")
  allowed = solve([Clause(0, phrase.readings())], [List.filled(day_count, true)])
  almanac = Almanac.compile(vocabulary.lines.join("\n")) catch refusal {
    expect allowed is none
    expect refusal.kind == if phrase.meanings.is_empty() { :mistake } else { :conflict }
    return
  }

  expect allowed.map(grid => as_ranges(grid[0])) == almanac.date("e0", Issue { year: 1964 }).ranges
}

// A `landmark` or an `order` statement, and what it says.
data Stated { text: Text, clauses: List<Clause> }

// A statement that's drawn blindly is nearly always impossible or says nothing, so this looks for
// one that's true of one timeline and not of another. Mostly it's dated from lower-numbered
// landmarks, which makes long chains.
fn draw_dating(
  edit rng: Rng,
  vocabulary: Vocabulary,
  joiners: [Joiner],
  subject: Size,
  timeline: [Int],
  other: [Int],
) -> Stated {
  has_two_dates = not joiners.is_empty() and rng.chance(0.5)
  loop {
    start = vocabulary.draw_start(edit rng)
    extends_chain = start.meanings.any(each => each.start is :landmark(anchor) and anchor < subject)
    if not extends_chain and rng.chance(0.7) { continue }

    phrase = if has_two_dates {
      starts = [start, vocabulary.draw_start(edit rng), vocabulary.draw_start(edit rng)]
      draw_pair(edit rng, vocabulary, joiners, starts, 2)
    } else {
      vocabulary.draw_around(edit rng, start, rng.between(0, 2))
    }

    // The model tries every combination of all the statements' readings.
    if has_two_dates and not (1 <= phrase.readings().size <= 4) { continue }

    clause = Clause(subject, phrase.readings())
    if (clause.is_true(timeline) and not clause.is_true(other)) or rng.chance(0.005) {
      return Stated { text: "landmark e{subject} = {phrase.text}", clauses: [clause] }
    }
  }
}

fn draw_order(edit rng: Rng, timeline: [Int]) -> Stated {
  landmarks = List.filled_by(timeline.size, landmark => Size(landmark))
  chosen = rng.sample(landmarks, rng.between(2, timeline.size)).sorted_by(at => timeline[at])
  Stated {
    text: "order " + chosen.map(landmark => "e{landmark}").join(" < "),
    clauses: List.filled_by(chosen.size - 1, at => Clause(chosen[at + 1], [
      [Meaning { start: :landmark(chosen[at]), steps: [:after] }],
    ])),
  }
}

// Most landmarks are dated from one history. The statements after that may be from its rival.
fn draw_statements(
  edit rng: Rng,
  vocabulary: Vocabulary,
  joiners: [Joiner],
  count: Size,
) -> List<Stated> {
  var history = List.filled_by(count, _ => day_index(draw_day(edit rng)))
  var rival = List.filled_by(count, _ => day_index(draw_day(edit rng)))
  var stated = List<Stated>()
  for subject in 0..count {
    if rng.chance(0.85) {
      stated.push(draw_dating(edit rng, vocabulary, joiners, subject, history, rival))
    }
  }

  if rng.chance(0.7) { swap(edit history, edit rival) }
  if rng.chance(0.6) { stated.push(draw_order(edit rng, history)) }
  for _ in 0..rng.between(0, 2) {
    stated.push(draw_dating(edit rng, vocabulary, joiners, rng.below(count), history, rival))
  }

  stated
}

fn check_refusal(refusal: Refusal, lines: [Text], stated: [Stated], any_day: Grid) {
  expect refusal.kind == :conflict
  named = refusal.statements.map(statement => {
    expect lines[statement.line - 1] == statement.text
    copy (stated.first_where(each => each.text == statement.text)
      else panic("it states nothing")).clauses
  })

  expect solve(named.join([]), any_day) is none
  for at in 0..named.size {
    others = named[..at].join([]) + named[at + 1..].join([])
    expect solve(others, any_day) is not none
  }
}

// A loop may leave a landmark some impossible days, in the model as in the library.
fn check_landmark(ranges: [Range], landmark: Size, clauses: [Clause], allowed: Grid) {
  if not has_loop(clauses, allowed.size) { expect ranges == as_ranges(allowed[landmark]) }

  var elsewhere = copy allowed
  for range in ranges {
    for day in day_index(range.first)..=day_index(range.last) { elsewhere[landmark][day] = false }
  }

  expect not elsewhere[landmark].has(true) or solve(clauses, elsewhere) is none
}

type Outcome = accepted | accepted_with_loop | refused(Size)

fn check_vocabulary(seed: u64, has_two_dates: Bool = false) -> Outcome {
  var rng = random.new(seed)
  count = Size(rng.between(2, 6))
  var vocabulary = Vocabulary.draw(edit rng, count)
  joiners: List<Joiner> = if has_two_dates { draw_joiners(edit rng, edit vocabulary) } else { [] }
  stated = draw_statements(edit rng, vocabulary, joiners, count)
  vocabulary.lines.extend(stated.map(each => each.text))
  rng.shuffle(edit vocabulary.lines)
  for line in vocabulary.lines { Log.line("{line}") }

  any_day = List.filled(count, List.filled(day_count, true))
  almanac = Almanac.compile(vocabulary.lines.join("\n")) catch refusal {
    check_refusal(refusal, vocabulary.lines, stated, any_day)
    return :refused(refusal.statements.size)
  }

  clauses = stated.flat_map(each => each.clauses)
  allowed = solve(clauses, any_day) else panic("impossible landmarks were accepted")
  possible = List.filled_by(count, at => almanac.date("e{at}", Issue { year: 1964 }).ranges)
  for landmark, ranges in possible { check_landmark(ranges, landmark, clauses, allowed) }
  for _ in 0..10 { check_phrase(edit rng, vocabulary, almanac, possible) }
  if has_loop(clauses, count) { :accepted_with_loop } else { :accepted }
}

test "drawn landmarks are dated or refused as the model says" (seed: u64) {
  set_time_limit(120s)
  _ = check_vocabulary(seed)
}

test "the drawn vocabularies have loops, trees and conflicts of several sizes" {
  set_time_limit(120s)
  outcomes = List.filled_by(400, seed => check_vocabulary(u64(seed)))
  for kind in [Outcome.accepted, :accepted_with_loop, :refused(2), :refused(3)] {
    expect outcomes.count(outcome => outcome == kind) >= 10
  }

  expect outcomes.has(:refused(1)) and outcomes.has(:refused(4))
}

test "landmarks with drawn two-date phrases are dated or refused as the model says" (seed: u64) {
  set_time_limit(120s)
  _ = check_vocabulary(seed, has_two_dates: true)
}

test "the drawn two-date vocabularies have loops, trees and conflicts of several sizes" {
  set_time_limit(120s)
  outcomes = List.filled_by(100, seed => check_vocabulary(u64(seed), has_two_dates: true))
  for kind in [Outcome.accepted, :accepted_with_loop, :refused(2), :refused(3)] {
    expect outcomes.count(outcome => outcome == kind) >= 3
  }
}

test "a landmark that doesn't cite the covered years has the same days in wider ones" (seed: u64) {
  set_time_limit(120s)
  var rng = random.new(seed)
  vocabulary = Vocabulary.draw(edit rng, 3)
  stated = draw_statements(edit rng, vocabulary, [], 3).map(each => each.text)
  text = (vocabulary.lines + stated).join("\n")
  almanac = Almanac.compile(text) catch Refusal { kind: :conflict, .. } { return }
  wider = Almanac.compile(text.replace("years 1923 to 1925", "years 1900 to 1950"))
  for name in ["e0", "e1", "e2"] {
    answer = almanac.date(name, Issue { year: 1964 })
    if answer.readings[0].steps[0].statements.all(each => not each.text.starts_with("years")) {
      expect wider.date(name, Issue { year: 1964 }).ranges == answer.ranges
    }
  }
}
