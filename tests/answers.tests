// What an answer has: its readings, their steps and the issue's part in them, or why there's none.

import time
import ../vague { Almanac, Issue, Problem }
import ./village { ask, march_1964, readings, show, village, with_village }

test "early in the twenties" {
  expect readings("early in the twenties") == ["1920-01-01..1923-12-31"]
}

test "the winter after the mill fire" {
  expect readings("the winter after the mill fire")
    == ["1923-12-01..1924-02-29 1924-12-01..1925-02-28"]
}

test "two summers before the school closed" {
  // The bus came by 1931, so the school had closed before that autumn began.
  expect readings("the school closed") == ["1930-01-01..1931-08-31"]
  expect readings("two summers before the school closed")
    == ["1928-06-01..1928-08-31 1929-06-01..1929-08-31"]
}

test "the year the mill burned" {
  expect readings("the year the mill burned") == ["1923-01-01..1924-12-31"]
  expect readings("the winter that the mill burned") == ["1923-12-01..1924-02-29"]
}

test "a phrase with two readings returns both" {
  answer = ask("the summer after the war")
  expect answer.readings.map(reading => show(reading.ranges))
    == ["1919-06-01..1919-08-31", "1946-06-01..1946-08-31"]
  expect show(answer.ranges) == "1919-06-01..1919-08-31 1946-06-01..1946-08-31"
  expect readings("last summer", Issue { year: 1964, month: 10, day: 1 })
    == ["1964-06-01..1964-08-31", "1963-06-01..1963-08-31"]
}

test "a phrase with many readings returns them all" {
  fairs = List.filled_by(40, at => "period the fair = {1900 + 2 * at}\n").join("")
  answer = Almanac.compile(with_village(fairs)).date("the summer after the fair", march_1964)
  summers = List.filled_by(40, at => "{1901 + 2 * at}-06-01..{1901 + 2 * at}-08-31")
  expect answer.readings.map(reading => show(reading.ranges)) == summers
  expect show(answer.ranges) == summers.join(" ")
}

test "a reading that's later than the issue is kept, and marked" {
  expect ask("the nineties").readings.map(reading => reading.is_after_issue) == [false, true]
  expect not ask("31 March 1964").readings[0].is_after_issue
  expect ask("1 April 1964").readings[0].is_after_issue
}

test "an issue with no day or month could be any of them" {
  expect readings("forty years ago", Issue { year: 1964, month: 3, day: 15 })
    == ["1923-09-15..1924-09-15"]
  expect readings("forty years ago") == ["1923-09-01..1924-09-30"]
  expect readings("next summer", Issue { year: 1964 })
    == ["1964-06-01..1964-08-31 1965-06-01..1965-08-31"]
}

test "an issue may be later than the years that are covered" {
  expect readings("fifty winters ago", Issue { year: 2020, month: 6 }) == ["1970-12-01..1971-02-28"]
}

test "an impossible issue date is refused" {
  issue = each(
    Issue { year: 1963, month: 2, day: 29 },
    Issue { year: 1964, month: 13 },
    Issue { year: 1964, day: 1 },
    Issue { year: Int.min_value() },
    Issue { year: 10_000 },
  )

  expect ask("1923", issue) fails Problem.bad_issue_date
}

test "each step has its own dates and statements" {
  steps = ask("Before the end of the Great War").readings[0].steps
  expect steps.map(step => (step.kind, step.words, show(step.ranges))) == [
    (:period, "great war", "1914-08-04..1918-11-11"),
    (:rule, "end of great war", "1917-02-27..1918-11-11"),
    (:rule, "before end of great war", "0000-01-01..1918-11-10"),
    (:covered_years, "before end of great war", "1840-01-01..1918-11-10"),
  ]

  expect steps[1].statements.map(statement => statement.text)
    == [`phrase {part} [in|of] {when} = {when}, {part}`, "part late, end = 3/5 to 1"]
  expect steps[3].statements.map(statement => statement.text) == ["years 1840 to 1999"]
}

test "the first step says what a reading starts from" {
  expect ask("about 1923").readings[0].steps.map(step => step.kind) == [:written_date, :rule]
  expect ask("next summer").readings[0].steps.map(step => (step.kind, show(step.ranges)))
    == [(:issue_date, "1964-03-01..1964-03-31"), (:rule, "1964-06-01..1964-08-31")]
}

test "a phrase that can't be dated says why" {
  expect ask("when the cows came home") fails Problem.not_understood
  expect ask("the summer of March 1923") fails Problem.no_such_date
  expect ask("1066") fails Problem.outside_years
  expect Almanac.compile(village).date([0xe9], march_1964) fails Problem.not_text
}

const phrase_parts = [
  "early in",
  "late",
  "about",
  "before",
  "after",
  "just before",
  "the winter of",
  "the year after",
  "a few winters before",
  "4000000 years before",
  "1 to 4000000 summers after",
  "a month after",
]

const phrase_ends = [
  "the mill fire",
  "the flood",
  "the chapel bell cracked",
  "the war",
  "0000",
  "9999-12-31",
  "'00s",
  "last winter",
  "9900s",
  "forty years ago",
]

test "any phrase gives ranges in order, or says why not" (
  parts: [u8; 3],
  size: u8,
  end: u8,
  issue: time.Date,
) {
  set_time_limit(120s)
  words = parts[..size % 4].map(index => phrase_parts[index % phrase_parts.size])
  phrase = "{words.join(" ")} {phrase_ends[end % phrase_ends.size]}"
  answer = ask(phrase, Issue { year: issue.year, month: issue.month, day: issue.day }) catch e {
    expect e is Problem(:no_such_date | :outside_years)
    return
  }

  for reading in answer.readings {
    expect not reading.ranges.is_empty() and reading.steps.last()?.ranges == reading.ranges
    expect reading.ranges.flat_map(range => [range.first, range.last]).is_sorted()
    for range in reading.ranges {
      expect 1840 <= range.first.year and range.last.year <= 1999
      expect answer.ranges.any(whole => whole.first <= range.first and range.last <= whole.last)
    }
  }
}
