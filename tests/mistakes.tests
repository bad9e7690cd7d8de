// Lines of a vocabulary that can't be read, and slips that would quietly change what one means.

import ../vague { Almanac }
import ./village {
  dates, expect_mistake, lines, march_1964, refusal_of, show, village, with_village,
}

test "a vocabulary that can't be read is refused" {
  expect refusal_of("").kind == :no_years
  expect refusal_of("years 1850 to 1999\nnumber many").message
    == "expected = and then its meaning\n  line 2: number many"

  latin_1 = refusal_of(concat(["years 1850 to 1999\nseason f", [0xea], "te = May 1"]))
  expect latin_1.kind == :not_text and lines(latin_1.statements) == [2]
}

test "a scrap of a statement isn't skipped" {
  expect_mistake(each("?", "x", "=", "= 1923", "order", "landmark"))
  expect_mistake(`phrase {number} days off = issue, back {number} to 9 days`)
  expect refusal_of("years 1850 to 1999 = 150").kind == :mistake
}

test "a landmark or an order that can't be read is refused" {
  text = each(
    "landmark fair =",
    "landmark fair = after the mill fyre",
    "landmark fair = last summer",
    "order the mill fire",
    "order the mill fire <= the school closed",
    "order the mill fire < the school closed = 1931",
    "order the mill fire < the fair",
    "order the mill fire < the flood",
    "order the mill fire < the twenties",
  )

  expect_mistake(text)
}

test "a rule that misuses its second date is refused" {
  expect_mistake(
    each(
      `phrase {when} versus {other} = {when}`,
      `phrase near {other} = {other}`,
      `phrase {other} versus {when} = {when} or {other}`,
      `phrase {when} [versus] {other} = {when} and {other}`,
    )
  )
}

test "a comment ends with its line, whatever ends that" {
  end = each("\n", "\r\n", "\r")
  text = "years 1850 to 1999{end}# Ours{end}{end}landmark fire{end}order fire < fire{end}"
  expect lines(refusal_of(text).statements) == [5]
  expect lines(refusal_of(concat([text, [0xea]])).statements) == [6]
}

test "a damaged vocabulary is compiled or refused" (at: u16, size: u8, inserted: Text) {
  set_time_limit(120s)
  start = at % village.size
  end = min(start + size % 8, village.size)
  almanac = Almanac.compile(concat([village[..start], inserted, village[end..]])) catch refusal {
    expect refusal.statements.is_empty() == (refusal.kind is :no_years)
    return
  }

  _ = almanac.date("late in the winter after the mill fire {inserted}", march_1964) catch _ {}
}

test "a # can't swallow a date, or turn a comment into words" {
  line = each(
    "landmark School # 2 closed = 1923",
    "landmark the C# bell rang = 1923",
    "ignore our #not these",
  )

  expect_mistake(line)
  message = refusal_of(with_village(line)).message
  expect message.contains("a space on each side") and message.contains("School #2")
}

test "a line may have both a numbered name and a comment that begins with a digit" {
  line = "landmark School #2 closed = 1923 # 2 sources agree"
  expect show(dates(line, "School #2 closed")) == "1923-01-01..1923-12-31"
}

test "a landmark's line that lacks the = before its date is refused, with how to mend it" {
  line = each(
    "landmark the bus came: 1950",
    "landmark the bus came: after the great flood",
    "landmark the fair 1923",
    "landmark the fair, 1923",
  )

  expect_mistake(line)
  expect refusal_of(with_village(line)).message.starts_with("put = before")
}

test "a year after a comma isn't taken as a name, and the refusal says how to mend it" {
  line = each(
    "landmark the storm of July 4, 1923 = 4 July 1923",
    "period the siege of May 4, 1923 = May 1923",
  )

  expect_mistake(line)
  expect refusal_of(with_village(line)).message.contains("leave out the comma")
}

test "a name may have a number, a dated name a year, and a comment anything" {
  line = each("landmark School #2 closed", "landmark the fair # to check: 1923?")
  expect Almanac.compile(with_village(line)) succeeds

  almanac = Almanac.compile(with_village("landmark the storm of July 4 1923 = 4 July 1923"))
  expect show(almanac.date("the storm of July 4, 1923", march_1964).ranges)
    == "1923-07-04..1923-07-04"
  expect almanac.date("1923", march_1964).readings.size == 1
}

test "a landmark can't be dated by its second name" {
  line = "landmark the mill burned = 1950"
  expect_mistake(line)
  expect refusal_of(with_village(line)).message.contains("mill fire")

  if_first = refusal_of(concat([line, "\n", village]))
  expect if_first.kind == :mistake and lines(if_first.statements) == [1]
  expect if_first.message.contains("mill fire")

  expect_mistake("landmark the flood = 1927")
}

test "a landmark's line with no = and no date is a new name" {
  almanac = Almanac.compile(with_village("landmark the bus came after the flood"))
  expect almanac.date("the bus came after the flood", march_1964).readings
      .map(reading => show(reading.ranges))
    == ["1840-01-01..1999-12-31"]
  expect show(almanac.date("the bus came", march_1964).ranges)
    == "1930-09-01..1930-11-30 1931-09-01..1931-11-30"
}

test "of two slips, a # is named before a missing =, and that before a second name" {
  (first, second) = each(
    ("landmark the mill burned = 1950", "landmark the fair 1923"),
    ("landmark the fair 1923", "landmark School # 2 closed = 1923"),
  )

  refusal = refusal_of(with_village("{first}\n{second}"))
  expect refusal.kind == :mistake and refusal.statements.map(each => each.text) == [second]
}
