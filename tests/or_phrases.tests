// Phrases that join two dates by `or`, and the words and steps that may apply to all of one.

import random
import ../vague { Almanac, Problem }
import ./drawing { pick }
import ./village {
  ask, conflict, dates, expect_mistake, march_1964, readings, show, sorted_readings, village,
  with_village,
}

test "each reading of either half of an or is a reading of the whole" {
  expect readings("1923 or 1924") == ["1923-01-01..1923-12-31", "1924-01-01..1924-12-31"]
  expect sorted_readings("the summer of 1923 or 1924")
    == ["1923-06-01..1923-08-31", "1924-01-01..1924-12-31", "1924-06-01..1924-08-31"]
  expect readings("the flood or the war").size == 4
  expect readings(each("1923 or 2050", "1923 or 1923")) == ["1923-01-01..1923-12-31"]
  expect ask(each("1923 or the picnic", "the picnic or 1923")) fails Problem.not_understood
  expect ask("1066 or 2050") fails Problem.outside_years
}

test "a rule counts from an or just as from that half" {
  half = each("the twenties", "the end of the Great War", "the mill fire", "late 1923 to 1925")
  rule = each("shortly after", "two years before", "early in", "the winter of")

  // These rules enclose the half, so that the words can't be grouped in any other way.
  vocabulary = """
    phrase either \{when} else \{other} then = \{when} or \{other}
    phrase only \{when} then = \{when}
    """

  expect dates(vocabulary, "{rule} either 1066 else {half} then")
    == dates(vocabulary, "{rule} only {half} then")
}

test "an or isn't a plain date" {
  expect sorted_readings("summer 1923 or 1924")
    == ["1923-06-01..1923-08-31", "1924-01-01..1924-12-31"]
}

test "an or lists the steps of its own half, and then the rule's" {
  rule = `phrase either {when} else {other} = {when} or {other}, forward 1 day`
  answer = Almanac.compile(with_village(rule)).date("either in 1923 else the Great War", march_1964)
  whole = "either in 1923 else great war"
  expect answer.readings.map(each => each.steps.map(step => (step.words, show(step.ranges)))) == [
    [
      ("1923", "1923-01-01..1923-12-31"),
      ("in 1923", "1923-01-01..1923-12-31"),
      (whole, "1923-01-01..1923-12-31"),
    ],
    [("great war", "1914-08-04..1918-11-11"), (whole, "1918-11-12..1918-11-12")],
  ]

  expect answer.readings[1].steps[1].statements.map(statement => statement.text) == [rule]
}

test "twenty years joined by or are twenty readings" {
  set_time_limit(5s)
  years = List.filled_by(20, at => "{1901 + at}")
  expect sorted_readings(years.join(" or ")) == years.map(year => "{year}-01-01..{year}-12-31")
}

test "twenty years joined by or are read quickly with words before them too" {
  set_time_limit(30s)
  years = List.filled_by(20, at => "{1901 + at}")
  expect sorted_readings("late {years.join(" or late ")}")
    == years.map(year => "{year}-08-07..{year}-12-31")
  expect readings("shortly after the summer of {years.join(" or ")}").size == 1 + 19 * 3
}

test "a landmark may be dated by an or" {
  both = "landmark the fair = 1923 or 1925\norder the mill reopened < the fair"
  expect show(dates(both, "the fair")) == "1925-06-02..1925-12-31"
  expect_mistake("landmark the fair = 1923 or last summer")
}

test "the first half's words aren't put on top of the second half's" {
  expect sorted_readings("before the Great War or after the Second War")
    == ["1840-01-01..1914-08-03", "1945-09-03..1999-12-31"]
  expect sorted_readings("two years after the mill fire or three years after the mill fire")
    == ["1925-04-01..1926-07-31", "1926-04-01..1927-07-31"]
  expect sorted_readings("about 1923 or about 1930")
    == ["1922-01-01..1924-12-31", "1929-01-01..1931-12-31"]
  expect sorted_readings(each("late 1923 or early 1924", "late in 1923 or early in 1924"))
    == ["1923-08-07..1923-12-31", "1924-01-01..1924-05-25"]
}

test "each of several rules that lead into an or is held to that" {
  expect sorted_readings("shortly before the end of the Great War or shortly after the mill fire")
    == ["1916-08-31..1918-11-10", "1918-05-15..1918-11-10", "1923-10-02..1924-07-29"]
}

test "the same words lead into an or that's the first half of another" {
  late = each("late", "late in", "late sometime in")
  expect sorted_readings("{late} 1901 or {late} 1902 or {late} 1903")
    == ["1901-08-07..1901-12-31", "1902-08-07..1902-12-31", "1903-08-07..1903-12-31"]
  expect sorted_readings("before 1910 or after 1930 or 1935") == [
    "1840-01-01..1909-12-31",
    "1931-01-01..1999-12-31",
    "1935-01-01..1935-12-31",
    "1936-01-01..1999-12-31",
  ]
}

test "a landmark that's dated by an or has no day that neither half means" {
  line = "landmark the fair = before the Great War or after the Second War"
  expect show(dates(line, "the fair")) == "1840-01-01..1914-08-03 1945-09-03..1999-12-31"
  expect conflict("{line}\nlandmark the fair = 1925") == [line, "landmark the fair = 1925"]
}

test "leading words apply to a whole or unless just its second half has their kind of step" {
  expect sorted_readings("shortly after the mill fire or the summer of 1925")
    == ["1923-10-02..1924-07-29", "1925-06-01..1925-08-31", "1925-09-01..1926-02-27"]
  expect sorted_readings("late in the summer of 1923 or the spring of 1924")
    == ["1923-07-25..1923-08-31", "1924-03-01..1924-05-31", "1924-04-25..1924-05-31"]
}

test "a half has the steps of an and, and of a grouping that repeats another's reading" {
  expect sorted_readings("late 1923 or October 1924")
    == ["1923-08-07..1923-12-31", "1924-10-01..1924-10-31"]

  // No step can count from the only reading of the second half that has a step.
  name = "period between the Great War and the Second War = 1919 to 1938"
  expect show(dates(name, "after 1950 or between the Great War and the Second War"))
    == "1914-08-04..1945-09-02 1951-01-01..1999-12-31"
}

test "steps from the issue, and those at a range's ends, aren't a half's" {
  found = readings("shortly before the great flood or last Christmas")
  expect found.size == 5 and found.count(each => each == "1963-06-27..1963-12-23") == 2
  expect readings("shortly before the great flood or just after last Christmas").size == 3
  expect sorted_readings("a day after 1950 or between late 1923 and early 1925")
    == ["1923-08-07..1925-05-25", "1925-05-26..1925-05-26", "1951-01-01..1951-01-01"]
}

test "only a one-date rule that ends with its date leads into an or" {
  expect sorted_readings("from 1950 or the summer after the great flood on")
    == ["1947-06-01..1999-12-31", "1950-01-01..1999-12-31"]

  found = readings("between the mill fire and 1930 or the summer after the great flood")
  expect found.size == 5 and found.has("1923-10-02..1947-05-31")
}

test "no words lead into an or that has a word of its own first" {
  almanac = Almanac.compile(with_village(`phrase either {when} or {other} = {when} or {other}`))
  phrase = "shortly after either the mill fire or the summer after the great flood"
  expect almanac.date(phrase, march_1964).readings.map(reading => show(reading.ranges))
    == ["1923-10-02..1924-07-29", "1947-09-01..1948-02-27"]
}

test "an or needs a reading from each half" {
  rule = `phrase either {when} else {other} then = {when} or {other}, after`
  expect show(dates(rule, "either 1923 but 1923 else 1990 then"))
    == "1923-01-01..1923-12-31 1991-01-01..1999-12-31"
  expect dates(rule, "either 1990 else 1923 but 1923 then") fails Problem.not_understood
}

test "a step doesn't count from one half of an or and drop the other" {
  expect sorted_readings("after 1920 but before 1923 or 1924") == [
    "1921-01-01..1922-12-31",
    "1921-01-01..1923-12-31",
    "1924-01-01..1924-12-31",
    "1924-01-01..1924-12-31",
  ]

  expect ask(
    "shortly after between the mill fire and the flood or 1950"
  ) fails Problem.not_understood
}

test "nor does the step of any other rule, however deep the or lies" {
  rules = `
    phrase {when} roughly = {when}, within 1 year
    phrase only {when} then = {when}
    `

  pair = "only between the mill fire and the flood or 1950 then"
  inner = each(pair, "only 1960 or sometime in {pair} then")
  expect dates(rules, inner) succeeds
  expect dates(
    rules,
    each("{inner} roughly", "from {inner} on", "between 1900 and {inner}"),
  ) fails Problem.not_understood
}

test "a part isn't taken of an or if one half is a range with a rule at an end" {
  halves = "between late 1923 and early 1925 or 1950"
  expect ask("{each("late in", "the summer of")} {halves}") fails Problem.not_understood
  expect sorted_readings("a day after {halves}")
    == ["1925-05-26..1925-05-26", "1950-01-01..1950-12-31", "1951-01-01..1951-01-01"]
}

test "no step drops a half of a landmark's date" {
  expect show(dates("landmark the fair = after 1920 but before 1923 or 1924", "the fair"))
    == "1921-01-01..1924-12-31"
  expect_mistake("landmark the fair = shortly after between the mill fire and the flood or 1950")
}

// Returns the days of each reading. It's empty if no covered day fits the phrase.
fn days_by_reading(almanac: Almanac, phrase: Str) -> Set<Text> {
  answer = almanac.date(phrase, march_1964) catch Problem(:no_such_date | :outside_years) {
    return Set()
  }

  Set.of(answer.readings.map(reading => show(reading.ranges)))
}

test "halves that are worded alike give just the readings that each has by itself" (seed: u64) {
  set_time_limit(120s)
  var rng = random.new(seed)
  almanac = Almanac.compile(village)
  (has_move, has_part) = (rng.chance(0.6), rng.chance(0.6))
  halves = List.filled_by(rng.between(2, 4), _ => {
    move = pick(edit rng, ["before", "about", "shortly after", "two years after", "by"])
    part = pick(edit rng, ["late", "early in", "the end of", "the winter of", "summer"])
    start = pick(edit rng, ["1923", "'25", "the war", "the flood", "the mill fire"])
    "{if has_move { move } else { "" }} {if has_part { part } else { "in" }} {start}"
  })

  var expected = Set<Text>()
  for half in halves { expected.add_all(days_by_reading(almanac, half)) }

  Log.line("dating {halves.join(" or ")}")
  expect days_by_reading(almanac, halves.join(" or ")) == expected
}

test "an or has every reading that either half has by itself" (seed: u64) {
  set_time_limit(120s)
  var rng = random.new(seed)
  almanac = Almanac.compile(village)
  rules = ["", "", "", "in", "late", "the summer of", "before", "one or two years after"]
  starts = ["1923", "March 1924", "1925", "the Great War", "the mill fire", "next summer"]
  for _ in 0..5 {
    halves = List.filled_by(2, _ => {
      sides = List.filled_by(2, _ => "{pick(edit rng, rules)} {pick(edit rng, starts)}")
      joined = sides.join(pick(edit rng, [" or ", " to ", " but "]))
      form = pick(edit rng, [sides[0], joined, joined, "between {sides.join(" and ")}"])
      "{pick(edit rng, rules)} {form}"
    })

    alone = halves.map(half => days_by_reading(almanac, half)) catch :not_understood { continue }
    Log.line("dating {halves.join(" or ")}")
    together = days_by_reading(almanac, halves.join(" or "))
    expect alone.all(half => together.has_all(half))
  }
}
