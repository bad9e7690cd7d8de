import time
import ./calendar { MonthDay, Part, Period }
import ./samples { between, day, show, summer, third, winter }

fn exactly(count: Int) -> Distance { Distance { least: count, most: count } }

fn on(date: Str) -> Days { between(date, date) }

fn next(season: Season, years: Distance) -> Move {
  :hop(Hop { from: :since_start(season), to: :during(season), years })
}

test "the next winter is the first that begins after the day" {
  expect show(next(winter, exactly(1)).apply(on("1923-11-30"))) == "1923-12-01..1924-02-29"
  expect show(next(winter, exactly(1)).apply(on("1923-12-01"))) == "1924-12-01..1925-02-28"
}

test "an uncertain day leads to each winter, and not to the months between them" {
  expect show(next(winter, exactly(1)).apply(between("1923-10-01", "1924-01-31")))
    == "1923-12-01..1924-02-29 1924-12-01..1925-02-28"
}

test "the previous summer is the last that ended before the day" {
  previous = Move.hop(Hop { from: :until_end(summer), to: :during(summer), years: exactly(-1) })
  expect show(previous.apply(on("1931-08-31"))) == "1930-06-01..1930-08-31"
  expect show(previous.apply(on("1931-09-01"))) == "1931-06-01..1931-08-31"
}

test "a month after one whole month is all of the next" {
  month = Move.months(exactly(1))
  expect show(month.apply(between("1923-02-01", "1923-02-28"))) == "1923-03-01..1923-03-31"
  expect show(month.apply(on("1923-01-31"))) == "1923-02-28..1923-02-28"
}

test "moves stop at the ends of the calendar" {
  far = Distance { least: -100_000_000, most: 100_000_000 }
  expect Move.days(far).apply(on("1923-01-01")).spans == [all_time]
  expect Move.months(far).apply(on("1923-01-01")).spans == [all_time]
  expect Move.months(exactly(1)).apply(on("9999-12-01")).is_empty()

  winters = next(winter.part(third(2)), far).apply(on("1923-01-01"))
  expect winters.spans.size == 10_000
}

type Small = Int where -3 <= it <= 3
type Offset = Int where 0 <= it <= 800

// Goes by the dates alone, without ticks.
fn is_in_season(date: time.Date, first: MonthDay, last: MonthDay) -> Bool {
  here = (date.month, date.day)
  start = (first.month, first.day)
  end = (last.month, last.day)
  if start <= end { start <= here <= end } else { here >= start or here <= end }
}

type EarlyDay = Int where 1 <= it <= 28

test "the nth next season is found by walking a day at a time" (
  start: (time.Month, EarlyDay),
  end: (time.Month, EarlyDay),
  offset: Offset,
  is_second: Bool,
) {
  first = MonthDay { month: start.0, day: start.1 }
  last = MonthDay { month: end.0, day: end.1 }
  count = if is_second { 2 } else { 1 }
  from = day("1899-01-01") + offset
  found = next(Period.of_season(first, last), exactly(count)).apply(one_day(from))

  var starts = 0
  for today in from + 1..from + 1200 {
    date = time.Date.from_day_number(today)
    if (date.month, date.day) == start { starts += 1 }
    expect found.has(today) == (starts == count and is_in_season(date, first, last))
  }
}

test "adding months agrees with the standard library" (offset: Offset, months: i8) {
  date = time.Date.from_day_number(day("1923-01-01") + offset)
  expect Move.months(exactly(months)).apply(one_day(date.day_number())).earliest()
    == date.plus_months(months)?.day_number()
}

fn one_day(day: Int) -> Days { Days.of([Span { first: day, last: day }]) }

data Recipe { kind: u8, a: Small, b: Small, first: MonthDay, last: MonthDay, part: Part }

fn Recipe.move(self) -> Move {
  distance = Distance { least: min(@a, @b), most: max(@a, @b) }
  season = Period.of_season(@first, @last)
  to = Yearly.during(season.part(@part))
  match @kind % 5 {
    0 => :days(distance)
    1 => :months(distance)
    2 => :hop(Hop { from: :during(season), to, years: distance })
    3 => :hop(Hop { from: :since_start(season), to, years: distance })
    else => :hop(Hop { from: :until_end(season), to, years: distance })
  }
}

test "a reversed move leads back" (recipe: Recipe, offset: Offset) {
  from = day("1923-01-01") + offset
  reached = recipe.move().apply(one_day(from))
  for to in from - 400..from + 400 {
    expect reached.has(to) == recipe.move().reversed().apply(one_day(to)).has(from)
  }
}

test "a range leads just where its days do" (recipe: Recipe, offset: Offset, size: u8) {
  range = Span { first: day("1923-01-01") + offset, last: day("1923-01-01") + offset + size }
  var reached = Days.of([])
  for from in range.first..=range.last {
    reached = reached.union(recipe.move().apply(one_day(from)))
  }

  expect recipe.move().apply(Days.of([range])) == reached
}

test "a move's bounds are the first and last days that it leads to" (
  recipe: Recipe,
  offset: Offset,
  size: Offset,
) {
  range = Span { first: day("1923-01-01") + offset, last: day("1923-01-01") + offset + size }
  expect recipe.move().bounds(range) == recipe.move().apply(Days.of([range])).hull()
}

test "moves keep days in order" (recipe: Recipe, offset: Offset, gap: u8) {
  earlier = day("1923-01-01") + offset
  from_earlier = recipe.move().apply(one_day(earlier))
  from_later = recipe.move().apply(one_day(earlier + gap))
  latest = from_earlier.spans.last() else return
  crossed = from_later.intersection(Days.of([Span { first: all_time.first, last: latest.last }]))
  expect crossed.intersection(from_earlier) == crossed
}
