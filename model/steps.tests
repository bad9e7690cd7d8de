// A plain model of where each step leads, written from README.md and NOTES.md.
//
// It has to share no code with the library, so it has its own types, and its calendar is std's.

import time { Date }

pub table Season | from_month: Int | from_day: Int | to_month: Int | to_day: Int {
  winter         | 12              | 1             | 2             | 29
  summer         | 6               | 1             | 8             | 31
  haying         | 6               | 15            | 7             | 20
  frost          | 1               | 31            | 2             | 28
  feast          | 4               | 30            | 4             | 30
  twelvemonth    | 1               | 1             | 12            | 31
  lease          | 9               | 29            | 9             | 28
}

// The ends are in tenths.
pub table Part | from: Int | to: Int {
  opening      | 0         | 0
  early        | 0         | 4
  mid          | 3         | 7
  late         | 6         | 10
  close        | 10        | 10
}

pub type Unit = days | weeks | months | years

pub data Count { least: Int, most: Int }

pub type Step =
  | next(Count, Season)
  | previous(Count, Season)
  | same(Season)
  | forward(Count, Unit)
  | back(Count, Unit)
  | within(Count, Unit)
  | after
  | before
  | onward
  | until
  | part(Part)

// One thing that a phrase may refer to, such as one of two winters.
pub data Stretch {
  first: Date,
  last: Date,
  // What a part is taken of. A landmark or a counted date has none.
  measure: Measure? = none,
  is_written: Bool = false,
  // Whether a step earlier, or later, counts from just the edge, and not from every day.
  has_start: Bool = false,
  has_end: Bool = false,
}

// Places in a calendar whose months all have 31 days.
pub data Measure { first: Int, last: Int }

fn place(date: Date) -> Int { (date.year * 12 + date.month - 1) * 31 + date.day - 1 }

fn date_at(place: Int) -> Date { date(place / 372, place / 31 % 12 + 1, place % 31 + 1) }

// A day that the month doesn't have becomes its last.
pub fn date(year: Int, month: Int, day: Int) -> Date { Date { year, month, day: 1 }.with_day(day) }

fn is_month_end(date: Date) -> Bool { date == date.with_day(31) }

fn whole(first: Date, last: Date, fills_month: Bool) -> Stretch {
  end = if fills_month { place(last.with_day(1)) + 30 } else { place(last) }
  measure = Measure { first: place(first), last: end }
  Stretch { first, last, measure, has_start: true, has_end: true }
}

pub fn written(first: Date, last: Date) -> Stretch {
  Stretch { ..whole(first, last, is_month_end(last)), is_written: true }
}

pub fn Season.runs_over(self) -> Bool { (@to_month, @to_day) < (@from_month, @from_day) }

fn Season.beginning_in(self, year: Int) -> Stretch {
  last = date(if @runs_over() { year + 1 } else { year }, @to_month, @to_day)
  whole(date(year, @from_month, @from_day), last, is_month_end(date(1924, @to_month, @to_day)))
}

// The year of the first of these seasons to begin after the day.
fn Season.year_after(self, day: Date) -> Int {
  if @beginning_in(day.year).first > day { day.year } else { day.year + 1 }
}

// The year of the last of these seasons to end before the day.
fn Season.year_before(self, day: Date) -> Int {
  var year = Int(day.year)
  while @beginning_in(year).last >= day { year -= 1 }
  year
}

fn Season.in_years(self, first: Int, last: Int) -> List<Stretch> {
  List.filled_by(last - first + 1, at => @beginning_in(first + at))
}

fn plus(day: Date, count: Int, unit: Unit) -> Date {
  moved = match unit {
    :days => day.plus_days(count)
    :weeks => day.plus_days(count * 7)
    :months => day.plus_months(count)
    :years => day.plus_months(count * 12)
  }

  moved else panic("the model stays far from the ends of the calendar")
}

fn shifted(first: Date, last: Date, least: Int, most: Int, unit: Unit) -> Stretch {
  end = plus(last, most, unit)
  fills_month = unit is :months | :years and is_month_end(last)
  Stretch {
    first: plus(first, least, unit),
    last: if fills_month { end.with_day(31) } else { end },
  }
}

fn Stretch.part(self, part: Part) -> Stretch {
  measure = @measure else return self
  size = measure.last - measure.first + 1
  first = min(measure.first + size * part.from / 10, measure.last)
  last = max(measure.last - size * (10 - part.to) / 10, first)
  Stretch {
    first: date_at(first),
    last: date_at(last),
    measure: Measure { first, last },
    is_written: @is_written,
    has_start: @has_start and part.from == 0,
    has_end: @has_end and part.to == 10,
  }
}

fn Stretch.same(self, season: Season) -> List<Stretch> {
  near = season.in_years(@first.year - 1, @last.year)
  inside = near.filter(each => @first <= each.first and each.last <= @last)
  if @is_written and inside.size == 1 { return inside }
  near.filter(each => each.first <= @last and @first <= each.last)
}

// Stands for "any number", since no drawn phrase comes back from further than this.
const horizon_days = 20 * 366

// Whether the step is in months or years, and this is no longer than one of them.
fn Stretch.is_short_for(self, step: Step) -> Bool {
  measure = @measure else return false
  size = measure.last - measure.first + 1
  match step {
    :forward(_, :months) | :back(_, :months) => size <= 31
    :forward(_, :years) | :back(_, :years) => size <= 12 * 31
    else => false
  }
}

fn Stretch.then(self, step: Step) -> List<Stretch> {
  // A step later counts from `tail` to the last day, and a step earlier from the first to `head`.
  tail = if @has_end and not @is_short_for(step) { @last } else { @first }
  head = if @has_start and not @is_short_for(step) { @first } else { @last }
  match step {
    :next(count, season) => season.in_years(
      season.year_after(tail) + count.least - 1,
      season.year_after(@last) + count.most - 1,
    )
    :previous(count, season) => season.in_years(
      season.year_before(@first) - count.most + 1,
      season.year_before(head) - count.least + 1,
    )
    :same(season) => @same(season)
    :forward(count, unit) => [shifted(tail, @last, count.least, count.most, unit)]
    :back(count, unit) => [shifted(@first, head, -count.most, -count.least, unit)]
    :within(count, unit) => [shifted(@first, @last, -count.most, count.most, unit)]
    :after => [shifted(tail, @last, 1, horizon_days, :days)]
    :before => [shifted(@first, head, -horizon_days, -1, :days)]
    :onward => [shifted(@first, @last, 0, horizon_days, :days)]
    :until => [shifted(@first, @last, -horizon_days, 0, :days)]
    :part(part) => [@part(part)]
  }
}

// Every drawn vocabulary covers these years, and the model numbers their days from 0.
pub const first_covered = date(1923, 1, 1)
pub const last_covered = date(1925, 12, 31)
pub const day_count = day_index(last_covered) + 1

pub fn day_index(day: Date) -> Int { day.day_number() - first_covered.day_number() }

pub fn indexed_day(index: Int) -> Date { plus(first_covered, index, :days) }

// Some numbered days, with both ends included. They may run outside the covered years.
pub data Run { first: Int, last: Int }

pub fn Stretch.follow(self, steps: [Step]) -> List<Run> {
  var reached: List<Stretch> = [self]
  for step in steps { reached = reached.flat_map(stretch => stretch.then(step)) }

  reached.map(stretch => Run { first: day_index(stretch.first), last: day_index(stretch.last) })
}

// Says for each covered day whether it's in any of the runs.
pub fn marked(runs: [Run]) -> List<Bool> {
  var marks = List.filled(day_count, false), done = 0
  for run in runs.sorted_by(run => run.first) {
    for day in max(run.first, done)..min(run.last + 1, day_count) { marks[day] = true }
    done = max(done, run.last + 1)
  }

  marks
}
