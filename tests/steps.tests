// Where steps lead from seasons, parts and periods, and which days they count from.

import ../vague { Almanac, Range }
import ./village { ask, dates, march_1964, readings, show, with_village }

test "a winter spans two years" {
  expect readings("the winter of 1923-24") == ["1923-12-01..1924-02-29"]
  expect readings(each("the winter of 1923", "winter '23"))
    == ["1922-12-01..1923-02-28 1923-12-01..1924-02-29"]
}

test "onward and until keep every day that the date has or could be" {
  expect readings("by 1930") == ["1840-01-01..1930-12-31"]
  expect readings("until the bus came") == ["1840-01-01..1931-11-30"]
  expect readings("from late 1923 on") == ["1923-08-07..1999-12-31"]
  expect readings("from the winter after the mill fire onward") == ["1923-12-01..1999-12-31"]
}

test "a step from a part counts from each of its days" {
  expect show(ask("shortly before the end of the Second War").ranges) == "1942-10-11..1945-09-01"
  expect show(ask("the winter after the start of the Great War").ranges)
    == "1914-12-01..1915-02-28 1915-12-01..1916-02-29 1916-12-01..1917-02-28"
  expect readings("the summer before late 1923")
    == ["1922-06-01..1922-08-31 1923-06-01..1923-08-31"]
  expect readings("ten days after early in the winter after the mill fire")
    == ["1923-12-11..1924-01-17 1924-12-11..1925-01-17"]
  expect readings("shortly after the mid twenties") == ["1923-01-02..1927-06-29"]
  expect readings("shortly before the mid twenties") == ["1922-07-05..1926-12-30"]
  expect readings("after late in the early twenties") == ["1922-05-26..1999-12-31"]
}

test "the end may be the very last day, and the start the very first" {
  expect readings("the end of the Great War")
    == ["1917-02-27..1918-11-11", "1918-11-11..1918-11-11"]
  expect readings("the {each("start", "beginning")} of the twenties")
    == ["1920-01-01..1923-12-31", "1920-01-01..1920-01-01"]
  expect readings("shortly before the end of the Second War")
    == ["1942-10-11..1945-09-01", "1945-03-06..1945-09-01"]
  expect readings("the winter after the start of the Great War") == [
    "1914-12-01..1915-02-28 1915-12-01..1916-02-29 1916-12-01..1917-02-28",
    "1914-12-01..1915-02-28",
  ]
}

test "a step away from the whole's own edge counts from that edge" {
  expect readings("just after the end of the Great War") == ["1918-11-12..1919-05-10"]
  expect readings("shortly before the start of the Great War") == ["1914-02-05..1914-08-03"]
}

test "a season that's reached from a part is a whole again" {
  expect readings("ten days after the spring of early 1923") == ["1923-06-10..1923-06-10"]
  expect readings("ten days after the summer of mid 1923") == ["1923-09-10..1923-09-10"]
  expect readings("ten days before the winter after mid 1923") == ["1923-11-21..1923-11-21"]
}

test "a season lies inside a part if all of its days do" {
  boom = "period the boom = June 1920 to April 1924"
  expect show(dates(boom, "the middle of the boom")) == "1921-08-04..1923-02-28"
  for period in ["4 August 1921 to 28 February 1923", "the middle of the boom"] {
    expect show(dates(boom, "the winter of {period}"))
      == "1921-12-01..1922-02-28 1922-12-01..1923-02-28"
  }

  // This part begins on the 31st of April, which is rounded to the 30th.
  lull =
    "period the lull = April 1923 to April 1924\npart rest = 30/403 to 1\nseason feast = April 30"
  expect show(dates(lull, "the rest of the lull")) == "1923-04-30..1924-04-30"
  expect show(dates(lull, "the feast of the rest of the lull"))
    == "1923-04-30..1923-04-30 1924-04-30..1924-04-30"
}

test "two parts with the same days are one reading, until a step tells them apart" {
  almanac = Almanac.compile(with_village("part most = 0 to 1\npart most = 0 to 99/100"))
  expect almanac.date("most of May 1923", march_1964).readings.size == 1
  expect almanac.date("a day after most of May 1923", march_1964).readings
      .map(reading => show(reading.ranges))
    == ["1923-06-01..1923-06-01", "1923-05-02..1923-06-01"]
}

test "a count of years or months from a date that's no longer counts from all of it" {
  expect readings("two years after 1923") == ["1924-07-01..1926-06-30"]
  expect readings("ten years before 1930") == ["1919-07-01..1921-06-30"]
  expect readings("two months after March 1923") == ["1923-04-16..1923-06-15"]
  expect readings("two years after late 1923") == ["1925-02-07..1926-06-30"]
  expect readings("two years after last year")
    == ["1964-07-01..1966-06-30", "1964-07-01..1966-06-30"]
}

test "a count of days, or from a date that's longer than its unit, counts from the edge" {
  expect readings("two months after 1923") == ["1924-02-14..1924-03-15"]
  expect readings("shortly after 1923") == ["1924-01-01..1924-06-28"]
  expect readings("two years after the twenties") == ["1931-06-30..1932-06-30"]
  expect readings("a week after Christmas 1923") == ["1923-12-30..1924-01-05"]
}

type FewUnits = Int where 1 <= it <= 30

test "whole years or months from any year or month give all of the one they reach" (
  count: FewUnits,
  is_later: Bool,
) {
  set_time_limit(120s)
  (way, sign) = if is_later { ("forward", 1) } else { ("back", -1) }
  for (unit, months, phrases) in [
    ("years", 12, ["1923", "'24", "the drought", "this year", "the year of the old flood"]),
    ("months", 1, ["Feb 1923", "May '24", "the thaw", "next February", "the April after 1923"]),
  ] {
    almanac = Almanac.compile(with_village("""
      period the drought = 1 January 1921 to 31 December 1921
      period the thaw = February 1924
      phrase beyond \{when} = \{when}, {way} {count} {unit}
      """))

    for phrase in phrases {
      [from] = almanac.date(phrase, march_1964).ranges else panic("it's one year or month")
      first = from.first.plus_months(sign * count * months) else panic("it's in the calendar")
      last = first.plus_months(months - 1) else panic("it's in the calendar")
      expect almanac.date("beyond {phrase}", march_1964).ranges
        == [Range { first, last: last.with_day(31) }]
    }
  }
}

// A length is in days, as if every month had 31.
table Whole  | phrase: Str                      | length: Int {
  day        | "28 February 1923"               | 4
  month      | "February 1924"                  | 31
  year       | "1923"                           | 372
  years      | "1923-24"                        | 744
  period     | "the Great War"                  | 1589
  season     | "the winter of 1923-24"          | 93
  seasons    | "the winter after the mill fire" | 93
  from_issue | "two Christmases ago"            | 3
}

// A stride counts from every day of a part whose length is at most `short`.
table Stride | meaning: Str              | is_later: Bool | short: Int {
  next       | "next 1 winter"           | true           | 0
  forward    | "forward 10 days"         | true           | 0
  months_on  | "forward 1 to 2 months"   | true           | 31
  after      | "after"                   | true           | 0
  previous   | "previous 1 to 2 summers" | false          | 0
  back       | "back 1 week"             | false          | 0
  year_back  | "back 1 year"             | false          | 372
  before     | "before"                  | false          | 0
}

type Sixth = Int where 0 <= it <= 6

data Sixths { from: Sixth, to: Sixth } where from <= to

type Nesting = List<Sixths> where 1 <= it.size <= 3

test "a step from any part agrees with that step from a landmark" (
  whole: Whole,
  parts: Nesting,
  stride: Stride,
) {
  set_time_limit(120s)
  var vocabulary = "phrase beyond \{when} = \{when}, {stride.meaning}\n"
  var phrase = Text(whole.phrase), length = whole.length
  for index, part in parts {
    vocabulary += "part p{index} = {part.from}/6 to {part.to}/6\n"
    phrase = "p{index} of {phrase}"
    length = max((length * part.to).ceil_div(6) - length * part.from / 6, 1)
  }

  // Between them, the landmarks named "event" could be on just the days that count.
  is_from_edge = length > stride.short
    and parts.all(part => if stride.is_later { part.to == 6 } else { part.from == 0 })
  for index, range in dates(vocabulary, phrase) {
    first = if is_from_edge and stride.is_later { range.last } else { range.first }
    last = if is_from_edge and not stride.is_later { range.first } else { range.last }
    vocabulary += "landmark e{index}, event = {first} to {last}\n"
  }

  expected = show(dates(vocabulary, "beyond the event"))
  expect show(dates(vocabulary, "beyond {phrase}")) == expected

  // A landmark can't be dated from the issue.
  if whole is not :from_issue {
    expect show(dates(vocabulary + "landmark fair = beyond {phrase}", "the fair")) == expected
  }
}
