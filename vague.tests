const village: [u8] = embed "examples/village.txt"
const march_1964 = Issue { year: 1964, month: 3 }

fn show(ranges: [Range]) -> Text { ranges.map(range => "{range.first}..{range.last}").join(" ") }

fn ask(phrase: Str, issue: Issue = march_1964) -> Answer {
  Almanac.compile(village).date(phrase, issue)
}

fn readings(phrase: Str, issue: Issue = march_1964) -> List<Text> {
  ask(phrase, issue).readings.map(reading => show(reading.ranges))
}

fn lines(statements: [Statement]) -> List<Int> { statements.map(statement => statement.line) }

test "early in the twenties" {
  expect readings("early in the twenties") == ["1920-01-01..1923-12-31"]
}

test "a winter spans two years" {
  expect readings("the winter of 1923-24") == ["1923-12-01..1924-02-29"]
  expect readings(each("the winter of 1923", "winter '23"))
    == ["1922-12-01..1923-02-28 1923-12-01..1924-02-29"]
}

test "a phrase with two readings returns both" {
  answer = ask("the summer after the war")
  expect answer.readings.map(reading => show(reading.ranges))
    == ["1919-06-01..1919-08-31", "1946-06-01..1946-08-31"]
  expect show(answer.ranges) == "1919-06-01..1919-08-31 1946-06-01..1946-08-31"
  expect readings("last summer", Issue { year: 1964, month: 10, day: 1 })
    == ["1964-06-01..1964-08-31", "1963-06-01..1963-08-31"]
}

test "a reading that's later than the issue is kept, and marked" {
  expect ask("the nineties").readings.map(reading => reading.is_after_issue) == [false, true]
  expect not ask("31 March 1964").readings[0].is_after_issue
  expect ask("1 April 1964").readings[0].is_after_issue
}

test "an issue with no day or month could be any of them" {
  expect readings("forty years ago", Issue { year: 1964, month: 3, day: 15 })
    == ["1923-09-15..1924-09-15"]
  expect readings("forty years ago") == ["1923-09-01..1924-09-30"]
  expect readings("next summer", Issue { year: 1964 })
    == ["1964-06-01..1964-08-31 1965-06-01..1965-08-31"]
}

test "an issue may be later than the years that are covered" {
  expect readings("fifty winters ago", Issue { year: 2020, month: 6 }) == ["1970-12-01..1971-02-28"]
}

test "each step has its own dates and statements" {
  steps = ask("Before the end of the Great War").readings[0].steps
  expect steps.map(step => (step.kind, step.words, show(step.ranges))) == [
    (:period, "great war", "1914-08-04..1918-11-11"),
    (:rule, "end of great war", "1917-02-27..1918-11-11"),
    (:rule, "before end of great war", "0000-01-01..1917-02-26"),
    (:covered_years, "before end of great war", "1840-01-01..1917-02-26"),
  ]

  expect steps[1].statements.map(statement => statement.text)
    == [`phrase {part} [in|of] {when} = {when}, {part}`, "part late, end = 3/5 to 1"]
}

test "a phrase that can't be dated says why" {
  expect ask("when the cows came home") fails Problem.not_understood
  expect ask("the summer of March 1923") fails Problem.no_such_date
  expect ask("1066") fails Problem.outside_years
  expect Almanac.compile(village).date([0xe9], march_1964) fails Problem.not_text
}

test "an impossible issue date is refused" {
  issue = each(
    Issue { year: 1963, month: 2, day: 29 },
    Issue { year: 1964, month: 13 },
    Issue { year: 1964, day: 1 },
    Issue { year: Int.min_value() },
    Issue { year: 10_000 },
  )

  expect ask("1923", issue) fails Problem.bad_issue_date
}

fn refusal_of(vocabulary: [u8]) -> Refusal {
  _ = Almanac.compile(vocabulary) catch refusal { return refusal }
  panic("the vocabulary was accepted")
}

test "a vocabulary that can't be read is refused" {
  expect refusal_of("").kind == :no_years
  expect refusal_of("years 1850 to 1999\nnumber many").message
    == "expected = and then its meaning\n  line 2: number many"

  latin_1 = refusal_of(concat(["years 1850 to 1999\nseason f", [0xea], "te = May 1"]))
  expect latin_1.kind == :not_text and lines(latin_1.statements) == [2]
}
