// The sample vocabulary, and the ways that tests ask it questions.

import ../language/statements { Statement }
import ../vague { Almanac, Answer, Issue, Range, Refusal }

pub const village: [u8] = embed "../examples/village.txt"
pub const march_1964 = Issue { year: 1964, month: 3 }

// The sample vocabulary, and then some more lines.
pub fn with_village(extra: Str) -> List<u8> { concat([village, extra]) }

// The sample vocabulary without its two-date rules. Every other line keeps its number.
pub fn one_date_village() -> Almanac {
  kept = village.utf8_lossy().lines().map(line => if line.contains(`{other}`) { "" } else { line })
  Almanac.compile(kept.join("\n"))
}

pub fn ask(phrase: Str, issue: Issue = march_1964) -> Answer {
  Almanac.compile(village).date(phrase, issue)
}

// Returns the ranges of each reading.
pub fn readings(phrase: Str, issue: Issue = march_1964) -> List<Text> {
  ask(phrase, issue).readings.map(reading => show(reading.ranges))
}

pub fn sorted_readings(phrase: Str) -> List<Text> { readings(phrase).sorted() }

// Returns a phrase's ranges, with `vocabulary` added to the sample.
pub fn dates(vocabulary: Str, phrase: Str) -> List<Range> {
  Almanac.compile(with_village(vocabulary)).date(phrase, march_1964).ranges
}

// Returns the statements that a landmark's step cites.
pub fn evidence(almanac: Almanac, landmark: Str) -> List<Text> {
  step = almanac.date(landmark, march_1964).readings[0].steps[0]
  expect step.kind == :landmark
  step.statements.map(statement => statement.text)
}

pub fn refusal_of(vocabulary: [u8]) -> Refusal {
  _ = Almanac.compile(vocabulary) catch refusal { return refusal }
  panic("the vocabulary was accepted")
}

// Expects that line to be refused if it's added to the sample.
pub fn expect_mistake(line: Str) {
  refusal = refusal_of(with_village(line))
  expect refusal.kind == :mistake and refusal.statements.map(statement => statement.text) == [line]
}

// Returns the statements that are named as conflicting once `extra` is added to the sample.
pub fn conflict(extra: Str) -> List<Text> {
  refusal = refusal_of(with_village(extra))
  expect refusal.kind == :conflict
  refusal.statements.map(statement => statement.text)
}

pub fn show(ranges: [Range]) -> Text {
  ranges.map(range => "{range.first}..{range.last}").join(" ")
}

pub fn lines(statements: [Statement]) -> List<Int> { statements.map(statement => statement.line) }
