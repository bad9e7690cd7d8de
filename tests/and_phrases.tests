// Phrases that join two dates by `and`, as "between", "but" and "from … to" do.

import random
import ../vague { Almanac, Problem }
import ./village {
  ask, conflict, dates, evidence, expect_mistake, march_1964, one_date_village, readings,
  refusal_of, show, sorted_readings, village, with_village,
}

test "an and has the days that both halves have" {
  expect readings("after the mill fire {each("but", "and")} before the school closed")
    == ["1923-10-02..1931-08-30"]
  expect readings("shortly after the mill fire but before 1924") == ["1923-10-02..1923-12-31"]
  expect readings("one winter between the mill fire and the mill reopened")
    == ["1923-12-01..1924-02-29 1924-12-01..1925-02-28"]
  expect readings("from 1923 to 1925") == ["1923-01-01..1925-12-31"]
  expect readings("from 1960 until this summer") == ["1960-01-01..1964-08-31"]
  expect ask("after the school closed but before the mill fire") fails Problem.no_such_date
  expect ask("after 2000 but before 2050") fails Problem.outside_years
  expect ask("after 1923 but before the picnic") fails Problem.not_understood
}

test "a season between two years is in neither, and between takes its earlier date first" {
  expect readings("a summer between 1923 and 1925") == ["1924-06-01..1924-08-31"]
  expect ask(
    each("a summer between 1923 and 1924", "between the school closed and the mill fire")
  ) fails Problem.no_such_date
}

test "each half of a phrase is dated by itself" {
  expect readings("after the mill fire but before the mill fire") == ["1923-10-02..1924-01-30"]
  expect readings("from '95 to '05") == ["1895-01-01..1905-12-31"]
}

test "an and lists the steps of both halves, and then the rule's" {
  steps = ask("after the mill fire but before the school closed").readings[0].steps
  expect steps.map(step => (step.kind, step.words, show(step.ranges))) == [
    (:landmark, "mill fire", "1923-10-01..1924-01-31"),
    (:rule, "after mill fire", "1923-10-02..9999-12-31"),
    (:landmark, "school closed", "1930-01-01..1931-08-31"),
    (:rule, "before school closed", "0000-01-01..1931-08-30"),
    (:rule, "after mill fire but before school closed", "1923-10-02..1931-08-30"),
  ]

  expect steps[4].statements.map(statement => statement.text)
    == [`phrase {when} but {other} = {when} and {other}`]
  expect ask("from 1990 to 2005").readings[0].steps[2..].map(step => (step.kind, show(step.ranges)))
    == [(:rule, "1990-01-01..2005-12-31"), (:covered_years, "1990-01-01..1999-12-31")]
}

test "each pairing of the halves' readings is a reading, if it has a day" {
  expect readings("between the Great War and the Second War")
    == ["1918-11-12..1939-09-02", "1914-08-04..1945-09-02"]
  expect readings("{each("", "sometime in")} between the mill fire and the flood")
    == ["1923-10-02..1947-03-15", "1923-10-01..1947-03-16"]
  expect readings("1910 to the end of the Great War")
    == ["1910-01-01..1918-11-11", "1910-01-01..1918-11-11"]
  expect readings("1923 to the end of 1925 but after 1923")
    == ["1924-01-01..1925-12-31", "1924-01-01..1925-12-31"]
}

test "the same pieces are one reading, however they're grouped or ordered" {
  expect readings("in the twenties but after the mill fire but before the mill reopened")
    == ["1923-10-02..1925-08-30"]
  expect sorted_readings("the nineties but the nineties")
    == ["1890-01-01..1899-12-31", "1990-01-01..1999-12-31"]

  // The century with the decade is the same as the decade with the century.
  expect sorted_readings("the 1900s but the 1900s")
    == ["1900-01-01..1909-12-31", "1900-01-01..1909-12-31", "1900-01-01..1999-12-31"]
  expect readings(List.filled_by(20, at => "after {1901 + at}").join(" but "))
    == ["1921-01-01..1999-12-31"]
}

test "no step counts from an and" {
  rule = each("shortly after", "early in", "the summer", "by", "1900 until", "about sometime in")
  expect ask("{rule} between the mill fire and the flood") fails Problem.not_understood
}

test "no two-date rule is tried on a written range" {
  expect readings("between 1923 and 1925") == ["1923-01-01..1925-12-31"]
  expect ask(
    each(
      "1925 to 1923",
      "between late 1925 and early 1925",
      "1920 to the summer of March 1923",
      "late 1925 to early '23",
      "winter 1924 to Christmas 1923",
    )
  ) fails Problem.not_understood

  dash = Almanac.compile(with_village(`phrase {when} - {other} = {when} or {other}`))
  expect dash.date("spring 1923 - early 1925", march_1964).readings.size == 1
  expect dash.date("1923 - the Great War", march_1964).readings.size == 2
}

test "the sample's two-date rules take no reading from a phrase" (seed: u64) {
  set_time_limit(120s)
  var rng = random.new(seed)
  (without, with_them) = (one_date_village(), Almanac.compile(village))
  rules = ["", "", "in", "late", "the end of", "winter", "about", "after", "one or two years after"]
  starts = ["1923", "March 1924", "'25", "the war", "the flood"]
  for _ in 0..20 {
    sides =
      List.filled_by(2, _ => "{rules[rng.below(rules.size)]} {starts[rng.below(starts.size)]}")
    forms = [sides[0], "{sides[0]} to {sides[1]}", "between {sides[0]} and {sides[1]}"]
    phrase = "{rules[rng.below(rules.size)]} {forms[rng.below(forms.size)]}"
    before = without.date(phrase, march_1964) catch _ { continue }
    after = with_them.date(phrase, march_1964)
    for reading in before.readings { expect after.readings.has(reading) }
  }
}

test "a landmark that's dated by an and narrows those that it names, and is cited there" {
  line = "landmark the fair = after the mill fire but before 15 November 1923"
  expect show(dates(line, "the fair")) == "1923-10-02..1923-11-14"
  expect show(dates(line, "the mill fire")) == "1923-10-01..1923-11-13"
  expect show(dates(line, "the winter after the mill fire")) == "1923-12-01..1924-02-29"

  almanac = Almanac.compile(with_village(line))
  expect evidence(almanac, "the mill fire").has(line)
  expect not evidence(almanac, "the school closed").has(line)
}

test "both halves of a landmark's date have to hold together" {
  line = "landmark the fair = between the great flood and the old flood"
  expect conflict(line) == [
    "landmark the old flood, the flood = the spring of 1912",
    "landmark the great flood, the flood = 16 March 1947",
    line,
  ]

  alone = "landmark the fair = after the mill fire but before the mill fire"
  expect conflict(alone) == [alone]
}

test "a reading with a half from the landmark itself is set aside if another has none" {
  expect show(dates("landmark the fair = 1930 but the fair or 1923", "the fair"))
    == "1923-01-01..1923-12-31"
  expect show(dates("landmark the fair = 1930 but the fair", "the fair"))
    == "1930-01-01..1930-12-31"

  alone = "landmark the fair = 1930 but after the fair"
  expect conflict(alone) == [alone]
}

test "a half that counts from the issue is a mistake, even in a reading that's set aside" {
  expect_mistake("landmark the fair = between the mill fire and last summer")

  line = "landmark the fair = either 1923 else the fair but last summer then"
  rule = `phrase either {when} else {other} then = {when} or {other}`
  expect refusal_of(with_village("{rule}\n{line}")).statements.map(each => each.text) == [line]
}
