// Reads the numbers and dates that need no vocabulary, such as "twenty five" and "4 July 1923".

import time
import unicode
import ../dates/calendar { MonthDay, Period, ticks_per_year }
import ../dates/routes { Count, max_count }

// The years that a vocabulary covers. They decide which centuries '23 could be in.
pub data Years { first: time.Year, last: time.Year } where first <= last

pub fn Years.period(self) -> Period { Period.of_years(@first, @last) }

const small_numbers = [
  "one", "two", "three", "four", "five", "six", "seven", "eight", "nine", "ten", "eleven", "twelve",
  "thirteen", "fourteen", "fifteen", "sixteen", "seventeen", "eighteen", "nineteen",
]

const tens = ["twenty", "thirty", "forty", "fifty", "sixty", "seventy", "eighty", "ninety"]

fn digits(word: Str) -> Int? { Int.of(try word.to_u64()) }

fn number(words: [Text]) -> Int? {
  match words {
    [word] => digits(word)
      else small_numbers.find_where(name => name == word).map(at => at + 1)
      else tens.find_where(name => name == word).map(at => (at + 2) * 10)
    [ten, one] => (try tens.find_where(name => name == ten) + 2) * 10
      + try small_numbers[..9].find_where(name => name == one)
      + 1
    else => none
  }
}

// Reads "3", "three", "3-5", "3 to 5" or "three or four".
pub fn count(words: [Text]) -> Count? {
  if words is [word] and word.cut('-') is (from, some(to)) {
    return count_between(try digits(from), try digits(to))
  }

  joint = words.find_where(word => word is "to" | "or")
  least = try number(words[..joint else words.size])
  most = if joint is some(at) { try number(words[at + 1..]) } else { least }
  count_between(least, most)
}

fn count_between(least: Int, most: Int) -> Count? {
  if 1 <= least <= most <= max_count { Count { least, most } } else { none }
}

pub fn year(word: Str) -> time.Year? {
  if word.size == 4 { time.Year.of(try digits(word)) } else { none }
}

// Whether it's just a year, such as 1923 or '23.
pub fn is_year(word: Str) -> Bool {
  short = word.strip_prefix("'") else return year(word) is not none
  short.size == 2 and digits(short) is not none
}

// Every written date has such a word.
pub fn begins_with_year(word: Str) -> Bool {
  word.starts_with("'") or year(word.first_bytes(4)) is not none
}

// A month's name may be cut short, to three letters or more.
fn month(word: Str) -> time.Month? {
  if word.size < 3 { return none }
  try time.month_names.find_where(name => name.lower_ascii().starts_with(word)) + 1
}

pub fn is_month(word: Str) -> Bool { month(word) is not none }

// Whether the words begin as "11 November" does, with one that ends in a digit and then a month.
pub fn begins_with_day(words: [Text]) -> Bool {
  words is [day, name, ..]
    and day.char_list().last() is some(c)
    and unicode.is_digit(c)
    and is_month(name)
}

fn day_of_month(word: Str) -> time.Day? {
  suffix = ["st", "nd", "rd", "th"].first_where(suffix => word.ends_with(suffix)) else ""
  time.Day.of(try digits(word.trim_suffix(suffix)))
}

// Reads "July 4", "4 July" or "4th of July".
pub fn month_day(words: [Text]) -> MonthDay? {
  found = match words {
    [name, day] if month(name) is some(month) => MonthDay { month, day: try day_of_month(day) }
    [day, name] | [day, "of", name] => MonthDay {
      month: try month(name),
      day: try day_of_month(day),
    }
    else => return none
  }

  // The year 0 has a leap day.
  if found.day <= time.days_in_month(0, found.month) { found } else { none }
}

// Returns each period that the words could be, such as "1923" or "October 1923 to 1924".
pub fn periods(words: [Text], years: Years) -> List<Period> {
  for at in 0..words.size {
    if range_start(words, at) is some(start) {
      return ranges(words[start..at], words[at + 1..], years)
    }
  }

  dates(words, years)
}

// If the word at `joint` could join the two ends of a range, returns where the first end begins.
pub fn range_start(words: [Text], joint: Size) -> Size? {
  if words[joint] is "to" | "-" { return 0 }
  if words[joint] == "and" and words[0] == "between" { 1 } else { none }
}

// "between 4th of July 1921 and 4th of July 1923" is as long as a written date gets.
const longest_date = 10

// Whether any run of the words is a written date with a day in these years.
pub fn has_date_in(words: [Text], years: Years) -> Bool {
  for from in 0..words.size {
    for to in from + 1..=min(from + longest_date, words.size) {
      if periods(words[from..to], years).any(each => each.overlaps(years.period())) { return true }
    }
  }

  false
}

const all_years = Years { first: 0, last: 9999 }

// One meaning of a date that's written at an end of a range.
pub data Bound { period: Period, is_short: Bool }

// A short year has one in every century, since a range may run past the covered years.
pub fn bounds(words: [Text]) -> List<Bound> {
  is_short = words is [word] and word.starts_with("'")
  dates(words, all_years).map(period => Bound { period, is_short })
}

// Whether the date has this meaning when it's written by itself.
fn Bound.stands_alone(self, years: Years) -> Bool {
  not @is_short or @period.overlaps(years.period())
}

fn ranges(from: [Text], to: [Text], years: Years) -> List<Period> {
  ends = bounds(to)
  bounds(from).flat_map(start => ends.filter_map(end => range(start, end, years)))
}

pub fn range(from: Bound, to: Bound, years: Years) -> Period? {
  (start, end) = (from.period, to.period)
  if end.last < start.first { return none }

  // In "1921 to '23", the end is the first '23 to follow.
  period = Period { first: start.first, last: end.last }
  if to.is_short and period.size() > 100 * ticks_per_year { return none }

  (has_start, has_end) = (from.stands_alone(years), to.stands_alone(years))
  is_near = has_start or has_end or period.overlaps(years.period())

  // "1995 to '05" runs past the covered years, but "1925 to '23" is likelier to be a slip.
  is_brief = end.first - start.first < 50 * ticks_per_year
  if (has_start and has_end) or (is_near and is_brief) { period } else { none }
}

fn dates(words: [Text], years: Years) -> List<Period> {
  if words is [word] and word.strip_prefix("'") is some(short) { return short_years(short, years) }
  if words is [word] and word.strip_suffix("s") is some(round) { return decades(round) }
  if date(words) is some(period) { [period] } else { [] }
}

// Reads the 23 of '23 or the 20s of '20s, in each century that the vocabulary covers.
fn short_years(word: Str, years: Years) -> List<Period> {
  size = if word.ends_with("0s") { 10 } else { 1 }
  written = if size == 10 { word.trim_suffix("s") } else { word }
  if written.size != 2 { return [] }
  ending = digits(written) else return []

  var found = List<Period>()
  for century in years.first / 100..=years.last / 100 {
    first = century * 100 + ending
    last = first + size - 1
    if first <= years.last and last >= years.first { found.push(Period.of_years(first, last)) }
  }

  found
}

// The 1900s may be a decade or a century.
fn decades(word: Str) -> List<Period> {
  first = year(word) else return []
  [10, 100].filter(size => first % size == 0).map(size => Period.of_years(first, first + size - 1))
}

fn date(words: [Text]) -> Period? {
  match words {
    [] => none
    [word] => one_word_date(word)
    [name, word] => Period.of_month(try year(word), try month(name))
    else => {
      day = try month_day(words[..words.size - 1])
      date = try time.Date.of(try year(words[words.size - 1]), day.month, day.day)
      Period.of_day(date.day_number())
    }
  }
}

// Reads 1923, 1923-24 or 1923-10-04. Two numbers are always years, so 1905-06 isn't a month.
fn one_word_date(word: Str) -> Period? {
  if time.Date.parse(word) is some(date) { return Period.of_day(date.day_number()) }

  (start, rest) = word.cut('-')
  first = try year(start)
  ending = rest else return Period.of_years(first, first)
  if ending.size is not (1 | 2 | 4) { return none }
  if "{first + 1}".ends_with(ending) { return Period.of_years(first, first + 1) }

  last = try year(start[..4 - ending.size] + ending)
  if first < last { Period.of_years(first, last) } else { none }
}
