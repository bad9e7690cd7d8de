// What a dash means, in a phrase, a name or a pattern.

import ../vague { Almanac, Problem }
import ./village {
  ask, dates, expect_mistake, march_1964, readings, show, sorted_readings, with_village,
}

test "a dash between two whole years makes a range, with or without spaces" {
  expect sorted_readings("late 1923–1925") == ["1923-08-07..1925-12-31", "1924-10-19..1925-12-31"]
  expect readings("the winter of 1923–1924") == ["1923-12-01..1924-02-29"]
}

test "a dash between two years may follow a month, or be counted from" {
  expect readings("October 1923–1925") == [
    "1923-10-01..1925-12-31",
    "1923-10-01..1923-10-31 1924-10-01..1924-10-31 1925-10-01..1925-10-31",
  ]

  expect readings("the summer after 1914–1918") == ["1919-06-01..1919-08-31"]
}

test "1914-1918 can't be an end of a longer written range, though 1914-18 can" {
  expect_mistake("period x = 1914-1918 to 1920")
  expect show(dates("period x = 1914-18 to 1920", "x")) == "1914-01-01..1920-12-31"
  expect readings("between 1914-1918 and 1939-1945")
    == ["1919-01-01..1938-12-31", "1914-01-01..1945-12-31"]
}

test "a dash between two parts or two months doesn't take one of the other" {
  phrase = each(
    "the mid-late twenties",
    "early–mid 1920s",
    "October-November 1923 or March 1924",
    "June–July 1923 to March 1925",
  )

  expect ask(phrase) fails Problem.not_understood
}

test "a landmark's date with a dash between two months is a mistake, and not a conflict" {
  expect_mistake("landmark the fair = March–April 1923")
}

test "any other dash without spaces only joins its words" {
  expect readings("mid-October 1923") == ["1923-10-10..1923-10-22"]
  expect readings("late-summer 1923") == ["1923-07-25..1923-08-31"]
  expect readings(each("late 1923-25", "late 1923/1925")) == ["1924-10-19..1925-12-31"]
  expect readings("1000-2000 days after 1923") == ["1926-09-26..1929-06-22"]
}

test "a name may have a dash between two parts" {
  almanac = Almanac.compile(with_village("part early-mid = 0 to 7/10"))
  expect almanac.date("the early-mid twenties", march_1964).readings.map(each => show(each.ranges))
    == ["1920-01-01..1926-12-31"]
}

test "a pattern may have a hyphen beside a slot" {
  expect show(dates(`phrase ante-{when} = {when}, before`, "ante-1923")) == "1840-01-01..1922-12-31"
  expect show(dates(`phrase {when}-ish = {when}, within 1 year`, "1923-ish"))
    == "1922-01-01..1924-12-31"
}

test "a dash that joins nothing is a word of its pattern" {
  rules = "phrase \{when}- = \{when}, after\nphrase -\{when} = \{when}, before"
  expect show(dates(rules, "1923-")) == "1924-01-01..1999-12-31"
  expect show(dates(rules, "-1923")) == "1840-01-01..1922-12-31"
  expect show(dates(rules, "1923")) == "1923-01-01..1923-12-31"
  expect dates(`phrase {when}- or so = {when}, after`, "1923 or so") fails Problem.not_understood
  expect show(dates(`phrase {when}-[present] = {when}, after`, each("1923-", "1923 - present")))
    == "1924-01-01..1999-12-31"
}

fn step_words(phrase: Str) -> List<List<Text>> {
  ask(phrase).readings.map(reading => reading.steps.map(step => step.words))
}

test "a step's words show a dash without spaces as a name would have it" {
  expect step_words("Late 1923–1925") == [["1923-1925", "late 1923-1925"], ["late 1923-1925"]]
  expect step_words("Late 1923 – 1925")
    == [["1923 - 1925", "late 1923 - 1925"], ["late 1923 - 1925"]]
  expect step_words("Mid-October 1923") == [["october 1923", "mid october 1923"]]
}
