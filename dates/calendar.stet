// Counts in months and years, although their lengths differ.
//
// A tick is a place in an imaginary calendar in which every month has 31 days. There, a month later
// is always 31 ticks on, and a season has the same ticks in every year. The last day of a short
// month stands for its missing days too, so February 28 of 1923 has four ticks.

import time
import ./days { Day, Days, Span }

pub const ticks_per_month = 31
pub const ticks_per_year = 372

// These bounds are far beyond any move's reach. They let claims use this arithmetic freely.
pub type Tick = Int where -1_000_000_000_000 <= it <= 1_000_000_000_000
pub type AnyYear = Int where -1_000_000 <= it <= 1_000_000

// Months are counted from January of the year 0. Unlike time.Date, this goes on past both ends of
// the calendar, so a step that leaves it needs no special case.
fn month_start(month: Tick) -> Int {
  // With years that begin in March, a leap day comes last.
  year = (month - 2).floor_div(12)
  leap_days = year.floor_div(4) - year.floor_div(100) + year.floor_div(400)
  year * 365 + leap_days + ((month - 2).floor_mod(12) * 153 + 2) / 5 - 719_468
}

proof fn month_length(month: Tick) {
  require month < 1_000_000_000_000
  claim 28 <= month_start(month + 1) - month_start(month) <= 31
}

fn month_of(day: Day) -> Int {
  claim 0 <= result < 120_000
  claim month_start(result) <= day < month_start(result + 1)

  // 400 years have 4,800 months and 146,097 days, so this is at most one month out.
  guess = (day + 719_528) * 4800 / 146_097
  if day < month_start(guess) { return guess - 1 }
  if day >= month_start(guess + 1) { guess + 1 } else { guess }
}

pub fn year_of(day: Day) -> Int {
  claim 0 <= result <= 9999

  month_of(day) / 12
}

pub fn tick(year: Int, month: time.Month, day: time.Day) -> Int {
  year * ticks_per_year + (month - 1) * ticks_per_month + day - 1
}

pub fn first_tick(day: Day) -> Int {
  month = month_of(day)
  month * ticks_per_month + day - month_start(month)
}

pub fn last_tick(day: Day) -> Int {
  month = month_of(day)
  is_month_end = day + 1 == month_start(month + 1)
  if is_month_end { (month + 1) * ticks_per_month - 1 } else { first_tick(day) }
}

pub fn day_at(tick: Tick) -> Int {
  month = tick.floor_div(ticks_per_month)
  min(month_start(month) + tick.floor_mod(ticks_per_month), month_start(month + 1) - 1)
}

// A day has just the ticks from its first to its last, and they're all in its year.
pub proof fn ticks_of_day(day: Day, tick: Tick) {
  claim (day_at(tick) <= day) == (tick <= last_tick(day))
  claim (day_at(tick) >= day) == (tick >= first_tick(day))
  claim year_of(day) * ticks_per_year
    <= first_tick(day)
    <= last_tick(day)
    < (year_of(day) + 1) * ticks_per_year

  mine = month_of(day)
  month_length(mine)
}

// A day's ticks are those of its date in std's Gregorian calendar.
pub proof fn ticks_match_dates(day: Day) {
  spec date = time.date_of_epoch_day(day)
  spec is_month_end = date.day == time.month_length(date.year, date.month)

  claim first_tick(day) == tick(date.year, date.month, date.day)
  claim last_tick(day) == tick(date.year, date.month, if is_month_end { 31 } else { date.day })

  month = date.year * 12 + date.month - 1
  time.date_round_trip_from_day(day)
  months_match_dates(date)
  ticks_of_day(day, tick(date.year, date.month, date.day))
  prove month_of(day) == month
}

proof fn months_match_dates(date: time.Date) {
  spec month = date.year * 12 + date.month - 1

  claim month_start(month) + date.day - 1 == time.epoch_day(date) by {
    time.day_number_matches_epoch_day(date)
  }

  claim month_start(month + 1) - month_start(month) == time.month_length(date.year, date.month)
}

pub proof fn ticks_rise(earlier: Day, later: Day) {
  require earlier <= later
  claim first_tick(earlier) <= first_tick(later) and last_tick(earlier) <= last_tick(later)
  claim year_of(earlier) <= year_of(later)
}

pub proof fn days_rise(earlier: Tick, later: Tick) {
  spec month = earlier.floor_div(ticks_per_month)
  spec later_month = later.floor_div(ticks_per_month)

  claim if month < later_month { day_at(earlier) < day_at(later) }
  claim if earlier <= later { day_at(earlier) <= day_at(later) }
}

pub type FractionTerm = Int where 0 <= it <= 1_000_000

pub data Fraction { numerator: FractionTerm, denominator: FractionTerm }
  where numerator <= denominator and denominator > 0

// A part of a period, such as its first third.
pub data Part { from: Fraction, to: Fraction }

// A stretch of time in ticks, with both ends included.
pub data Period { first: Tick, last: Tick } where first <= last

// A season is given by its period in the year 0, which may run on into the year 1.
pub type Season = Period where 0 <= it.first and it.last < 2 * ticks_per_year

pub fn Period.of_years(first: Int, last: Int) -> Period {
  Period { first: tick(first, 1, 1), last: tick(last, 12, 31) }
}

pub fn Period.of_month(year: Int, month: time.Month) -> Period {
  Period { first: tick(year, month, 1), last: tick(year, month, 31) }
}

pub fn Period.of_day(day: Day) -> Period { Period { first: first_tick(day), last: last_tick(day) } }

pub data MonthDay { month: time.Month, day: time.Day }

// If `last` comes earlier in the year than `first`, the season ends in the next year.
pub fn Period.of_season(first: MonthDay, last: MonthDay) -> Season {
  // A season of whole months gets all of their ticks, so that its parts divide evenly.
  is_month_end = last.day >= time.days_in_month(0, last.month)
  start = tick(0, first.month, first.day)
  end = tick(0, last.month, if is_month_end { 31 } else { last.day })
  Period { first: start, last: if end < start { end + ticks_per_year } else { end } }
}

pub fn Period.span(self) -> Span { Span { first: day_at(@first), last: day_at(@last) } }

pub fn Period.days(self) -> Days { Days.of([@span()]) }

pub fn Period.size(self) -> Int { @last - @first + 1 }

pub fn Period.overlaps(self, other: Period) -> Bool {
  @first <= other.last and other.first <= @last
}

pub fn Period.in_year(self, year: Int) -> Period {
  Period { first: @first + year * ticks_per_year, last: @last + year * ticks_per_year }
}

// Rounds outward, and keeps at least one tick.
pub fn Period.part(self, part: Part) -> Period {
  size = @size()
  first = min(@first + size * part.from.numerator / part.from.denominator, @last)
  last = @first + (size * part.to.numerator).ceil_div(part.to.denominator) - 1
  Period { first, last: max(first, last) }
}

// Takes in all the ticks of its first and last days. A part may begin or end among them.
pub fn Period.whole_days(self) -> Period {
  claim every at: Tick { (at >= result.first) == (day_at(at) >= day_at(@first)) } by {
    days_rise(@first, at)
  }

  claim every at: Tick { (at <= result.last) == (day_at(at) <= day_at(@last)) } by {
    days_rise(at, @last)
  }

  first_month = @first.floor_div(ticks_per_month)
  last_month = @last.floor_div(ticks_per_month)
  is_month_end = @last >= last_day_tick(last_month)
  Period {
    first: min(@first, last_day_tick(first_month)),
    last: if is_month_end { (last_month + 1) * ticks_per_month - 1 } else { @last },
  }
}

// The first tick of a month's last day.
fn last_day_tick(month: Tick) -> Int {
  month * ticks_per_month + month_start(month + 1) - month_start(month) - 1
}

pub fn Period.start(self) -> Period { Period { first: @first, last: @first } }

pub fn Period.end(self) -> Period { Period { first: @last, last: @last } }
