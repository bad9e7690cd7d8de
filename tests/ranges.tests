// Written ranges, whose ends may be parts or seasons.

import ../vague { Problem }
import ./village {
  ask, dates, expect_mistake, lines, march_1964, one_date_village, readings, show, sorted_readings,
}

test "a range may begin with a part or a season, and keeps its other readings" {
  expect sorted_readings(each("late 1923 to 1925", "late 1923 – 1925", "late '23 to '25"))
    == ["1923-08-07..1925-12-31", "1924-10-19..1925-12-31"]
  expect sorted_readings("Christmas 1923 to March 1924")
    == ["1923-12-24..1923-12-26", "1923-12-24..1924-03-31"]
}

test "a range runs from the first day that it could begin on to the last that it could end on" {
  expect readings("late 1923 to early 1925") == ["1923-08-07..1925-05-25"]
  expect readings("between spring 1923 and autumn 1925") == ["1923-03-01..1925-11-30"]
  expect readings("winter 1923 to spring 1925") == ["1922-12-01..1925-05-31"]
  expect ask("late 1925 to early 1925") fails Problem.not_understood

  // With a two-date rule for "to", this may also run from the summer after late 1923.
  phrase = "the summer after late 1923 to early 1925"
  expect one_date_village().date(phrase, march_1964).readings.map(each => show(each.ranges))
    == ["1925-06-01..1925-08-31"]
  expect readings(phrase) == ["1924-06-01..1925-05-25", "1925-06-01..1925-08-31"]
}

test "1923-25 is one date, and the winter of 1923 to 1924 one winter" {
  expect readings("late 1923-25") == ["1924-10-19..1925-12-31"]
  expect readings(each("the winter of 1923 to 1924", "winter '23 - '24"))
    == ["1923-12-01..1924-02-29"]
  expect readings("late in the winter of 1923 to 1924") == ["1924-01-25..1924-02-29"]
}

test "a range cites the statements that were used at both ends" {
  [step] = ask("late 1923 to early 1925").readings[0].steps else panic("one step")
  expect step.kind == :written_date and step.words == "late 1923 to early 1925"
  expect step.statements.map(statement => statement.text) == [
    `phrase {part} [in|of] {when} = {when}, {part}`,
    "part late, end = 3/5 to 1",
    "part early, beginning, start = 0 to 2/5",
  ]
}

test "each meaning of a range's end gives a reading" {
  expect sorted_readings("the end of 1923 to early 1925")
    == ["1923-08-07..1925-05-25", "1923-12-31..1925-05-25"]
  expect ask("1923 to the end of 1925").readings.map(each => lines(each.steps[0].statements))
    == [[50, 36], [50, 40]]
  expect sorted_readings("late '95 to early '05")
    == ["1895-08-07..1905-05-25", "1995-08-07..1999-12-31"]
}

test "a range that needs no rule at its ends is one reading, and may have a part taken of it" {
  [plain] = ask("1923 to March 1924").readings else panic("one reading")
  expect plain.steps.map(step => step.statements.size) == [0]
  expect readings("1923 to 9999-00") == ["1923-01-01..1999-12-31"]
  expect readings("in 1923 to 1925") == ["1923-01-01..1925-12-31"]
  expect readings("the summer of sometime in 1923 to March 1924").has("1923-06-01..1923-08-31")
}

test "a name with the same days doesn't hide a range's end" {
  expect show(dates("period spring 1923 = March 1923 to May 1923", "spring 1923 to early 1925"))
    == "1923-03-01..1925-05-25"
}

test "an end's own rule may have the words that join a range" {
  rule = `phrase (close to|now and then in) {part} {when} = {when}, {part}`
  phrase = each(
    "close to late 1923 to close to early 1925",
    "between now and then in late 1923 and now and then in early 1925",
  )

  expect show(dates(rule, phrase)) == "1923-08-07..1925-05-25"
}

test "a range's end is a part or a season of one written date, and has a day" {
  phrase = each(
    "1923 to about 1925",
    "1910 to the end of the Great War",
    "1910 to the winter that the mill burned",
    "1960 to last summer",
    "1920 to the summer of March 1923",
    "1920 to summer late 1923",
    "1920 to early 1923 to 1925",
    "late 1925 to early '23",
    "winter 1924 to Christmas 1923",
  )

  expect one_date_village().date(phrase, march_1964) fails Problem.not_understood
  expect_mistake("period the boom = late 1923 to 1925")
}

test "a long phrase with many ways to cut it into a range is read quickly" {
  expect ask("late 1923 to ".repeat(200) + "1925") fails Problem.not_understood
  expect ask("the end of ".repeat(40) + "1923 to 1925") succeeds
}

test "a range with a short year may run past the covered years" {
  expect show(dates("period the panic = 1837 to '39", "the summer after the panic"))
    == "1840-06-01..1840-08-31"
  expect readings("'95 to '05") == ["1895-01-01..1905-12-31", "1995-01-01..1999-12-31"]
  expect readings("between '38 and '42") == ["1840-01-01..1842-12-31", "1938-01-01..1942-12-31"]
}

test "a landmark of late 1923 to 1925 may be in late 1923" {
  both = "landmark the hall opened = late 1923 to 1925\nlandmark the hall opened = 1923"
  expect show(dates(both, "the hall opened")) == "1923-08-07..1923-12-31"
}

test "a landmark that's named after its own range is dated by that range" {
  line = "landmark the drought, late 1923 to early 1925 = late 1923 to early 1925"
  expect show(dates(line, "the drought")) == "1923-08-07..1925-05-25"
}
