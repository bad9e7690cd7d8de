// Compares the library with the model, from a vocabulary's text to what a caller is given.

import random { Rng }
import ../vague { Almanac, Issue, Problem, Range }
import ./drawn_phrases { Meaning, Phrase, Vocabulary, draw_day }
import ./steps { Run, Stretch, date, day_count, day_index, indexed_day, marked }

fn as_ranges(marks: [Bool]) -> List<Range> {
  var ranges = List<Range>(), at = 0
  for run in marks.chunks_by(mark => mark) {
    if run[0] {
      ranges.push(Range { first: indexed_day(at), last: indexed_day(at + run.size - 1) })
    }

    at += run.size
  }

  ranges
}

// Returns an issue, and the days that it could have come out on.
fn draw_issue(edit rng: Rng) -> (Issue, Stretch) {
  day = draw_day(edit rng)
  (year, month) = (day.year, day.month)
  match rng.below(3) {
    0 => (Issue { year }, Stretch { first: date(year, 1, 1), last: date(year, 12, 31) })
    1 => (Issue { year, month }, Stretch { first: day.with_day(1), last: day.with_day(31) })
    else => (Issue { year, month, day: day.day }, Stretch { first: day, last: day })
  }
}

// Dates a drawn phrase. `possible` has each landmark's days.
fn check_phrase(edit rng: Rng, vocabulary: Vocabulary, almanac: Almanac, possible: [List<Range>]) {
  now = Phrase { text: "now", meanings: [Meaning { start: :issue }] }
  start = if rng.chance(0.15) { now } else { vocabulary.draw_start(edit rng) }
  phrase = vocabulary.draw_around(edit rng, start, rng.between(0, 3))
  (issue, issued) = draw_issue(edit rng)
  Log.line("dating {phrase.text} in an issue of {issued.first} to {issued.last}")

  reached = phrase.meanings.map(meaning => match meaning.start {
    :issue => issued.follow(meaning.steps)
    :period(period) => period.follow(meaning.steps)
    :landmark(landmark) => possible[landmark].flat_map(
      range => Stretch { first: range.first, last: range.last }.follow(meaning.steps)
    )
  })

  readings = reached.map(runs => as_ranges(marked(runs))).filter(ranges => not ranges.is_empty())
  answer = almanac.date(phrase.text, issue) catch problem {
    why: Problem = if reached.all(runs => runs.is_empty()) { :no_such_date } else { :outside_years }
    expect readings == [] and problem == why
    return
  }

  expect answer.ranges == as_ranges(marked(reached.join([])))

  // Two meanings may turn out to take the same steps, and so be one reading.
  expect answer.readings.size <= readings.size
  expect Set.of(answer.readings.map(reading => (reading.ranges, reading.is_after_issue)))
    == Set.of(readings.map(ranges => (ranges, ranges[0].first > issued.last)))
}

test "drawn phrases have the ranges that the model gives them" (seed: u64) {
  set_time_limit(120s)
  var rng = random.new(seed)
  var vocabulary = Vocabulary.draw(edit rng, 2), possible = List<List<Range>>()
  for landmark in 0..2 {
    first = draw_day(edit rng)
    last = [first, draw_day(edit rng)].sorted()[1]
    vocabulary.lines.push("landmark e{landmark} = {first} to {last}")
    possible.push([Range { first, last }])
  }

  rng.shuffle(edit vocabulary.lines)
  almanac = Almanac.compile(vocabulary.lines.join("\n"))
  for _ in 0..100 { check_phrase(edit rng, vocabulary, almanac, possible) }
}
