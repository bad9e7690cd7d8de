// A move leads from a day to the days that a phrase could mean by it, as "the winter after" does.
//
// Every move keeps days in order: if it leads from a to b and from c to d, it also leads from the
// earlier of a and c to the earlier of b and d. The search for a timeline depends on that, so a new
// kind of move has to do the same.

part proofs/moves

import ./calendar {
  ticks_of_day, ticks_per_year, ticks_rise, AnyYear, Season, day_at, days_rise, first_tick,
  last_tick, ticks_per_month, year_of,
}
import ./days { Day, Days, Span, all_time, covers, no_days }

pub type Steps = Int where -100_000_000 <= it <= 100_000_000

// How far a move goes. A negative number goes back in time.
pub data Distance { least: Steps, most: Steps } where least <= most

pub fn Distance.reversed(self) -> Distance { Distance { least: -@most, most: -@least } }

// A stretch that comes round once a year.
pub type Yearly =
  | during(Season)
  // From the season's first day until it begins again.
  | since_start(Season)
  // From when the season last ended until its last day.
  | until_end(Season)

pub fn Yearly.span(self, year: AnyYear) -> Span {
  match self {
    :during(season) => season.in_year(year).span()
    :since_start(season) => Span {
      first: season.in_year(year).span().first,
      last: season.in_year(year + 1).span().first - 1,
    }
    :until_end(season) => Span {
      first: season.in_year(year - 1).span().last + 1,
      last: season.in_year(year).span().last,
    }
  }
}

// Leads from any day of `from`, in some year, to every day of `to`, a number of years on.
pub data Hop { from: Yearly, to: Yearly, years: Distance }

pub type Move = days(Distance) | months(Distance) | hop(Hop)

// What each move means, for a single pair of days.
pub spec fn Move.leads(self, from: Day, to: Day) -> Bool {
  match self {
    :days(distance) => distance.least <= to - from <= distance.most
    :months(distance) => is_months_apart(distance, from, to)
    :hop(hop) => hop.leads(from, to)
  }
}

pub spec fn is_months_apart(distance: Distance, from: Day, to: Day) -> Bool {
  last_tick(to) - first_tick(from) >= distance.least * ticks_per_month
    and first_tick(to) - last_tick(from) <= distance.most * ticks_per_month
}

pub spec fn Hop.leads(self, from: Day, to: Day) -> Bool {
  any start: AnyYear, end: AnyYear {
    @from.span(start).has(from)
      and @to.span(end).has(to)
      and @years.least <= end - start <= @years.most
  }
}

// Returns the move that leads from b to a wherever this one leads from a to b.
pub fn Move.reversed(self) -> Move {
  claim every from: Day, to: Day { result.leads(to, from) == @leads(from, to) }

  match self {
    :days(distance) => :days(distance.reversed())
    :months(distance) => :months(distance.reversed())
    :hop(hop) => :hop(Hop { from: hop.to, to: hop.from, years: hop.years.reversed() })
  }
}

// Returns every day that the move leads to from any of `days`.
pub fn Move.apply(self, days: Days) -> Days {
  claim every to: Day {
    result.has(to) == any from: Day { days.has(from) and @leads(from, to) }
  }

  match self {
    :days(distance) => add_days(days, distance)
    :months(distance) => add_months(days, distance)
    :hop(hop) => hop.apply(days)
  }
}

// Returns a span that has every day that the move leads to from any of `span`. It may have others,
// but takes no longer to find if there are many years.
pub fn Move.bounds(self, span: Span) -> Span {
  claim every from: Day, to: Day {
    if span.has(from) and @leads(from, to) { result.has(to) }
  }

  Span { first, last } = span.intersection(all_time)
  if first > last { return no_days }

  match self {
    :days(distance) => Span { first: first + distance.least, last: last + distance.most }
    :months(distance) => months_from(first, last, distance)
    :hop(hop) => hop.bounds(first, last)
  }
}

fn add_days(days: Days, distance: Distance) -> Days {
  claim every to: Day {
    result.has(to) == any from: Day {
      days.has(from) and distance.least <= to - from <= distance.most
    }
  }

  var spans = List<Span>()
  for at, span in days.spans {
    invariant every to: Day {
      covers(spans, to) == any from: Day {
        covers(days.spans[..at], from) and distance.least <= to - from <= distance.most
      }
    }

    proof days_from_span(span, distance)
    spans.push(Span { first: span.first + distance.least, last: span.last + distance.most })
  }

  Days.of(spans)
}

fn add_months(days: Days, distance: Distance) -> Days {
  claim every to: Day {
    result.has(to) == any from: Day { days.has(from) and is_months_apart(distance, from, to) }
  }

  var spans = List<Span>()
  for at, span in days.spans {
    invariant every to: Day {
      covers(spans, to) == any from: Day {
        covers(days.spans[..at], from) and is_months_apart(distance, from, to)
      }
    }

    spans.push(months_from(span.first, span.last, distance))
  }

  Days.of(spans)
}

fn months_from(first: Day, last: Day, distance: Distance) -> Span {
  proved require first <= last
  claim every to: Day {
    result.has(to) == any from: Day {
      first <= from <= last and is_months_apart(distance, from, to)
    }
  } by {
    months_from_span(first, last, distance, to)
  }

  Span {
    first: day_at(first_tick(first) + distance.least * ticks_per_month),
    last: day_at(last_tick(last) + distance.most * ticks_per_month),
  }
}

fn Hop.bounds(self, first: Day, last: Day) -> Span {
  claim every from: Day, to: Day {
    if first <= from <= last and @leads(from, to) { result.has(to) }
  }

  starts = @from.first_and_last_year(first, last)
  ends = Span { first: starts.first + @years.least, last: starts.last + @years.most }.intersection(
    useful_years
  )
  prove every to: Day, end: AnyYear {
    if @to.span(end).has(to) { useful_years.has(end) }
  } by {
    near_its_year(@to, end, to)
  }

  if starts.is_empty() or ends.is_empty() { return no_days }
  prove every end: AnyYear {
    if ends.has(end) {
      @to.span(ends.first).first <= @to.span(end).first
        and @to.span(end).last <= @to.span(ends.last).last
    }
  } by {
    stretches_rise(@to, ends.first, end)
    stretches_rise(@to, end, ends.last)
  }

  Span { first: @to.span(ends.first).first, last: @to.span(ends.last).last }
}

// Returns the first and the last year in which this stretch has a day from `first` to `last`.
fn Yearly.first_and_last_year(self, first: Day, last: Day) -> Span {
  claim every year: AnyYear, day: Day {
    if first <= day <= last and @span(year).has(day) { result.has(year) }
  }

  var earliest = year_of(first) - 2, latest = year_of(last) + 1
  prove every year: AnyYear, day: Day {
    if first <= day <= last and @span(year).has(day) { earliest <= year <= latest }
  } by {
    near_its_year(self, year, day)
    ticks_rise(first, day)
    ticks_rise(day, last)
  }

  while @span(earliest).last < first { earliest += 1 }
  while @span(latest).first > last { latest -= 1 }
  Span { first: earliest, last: latest }
}

fn Hop.apply(self, days: Days) -> Days {
  claim every to: Day {
    result.has(to) == any from: Day { days.has(from) and @leads(from, to) }
  }

  // Runs of years are joined just as days are, so that no year is visited twice.
  var targets = List<Span>()
  starts = @from.years_touching(days)
  for at, year in starts {
    invariant every end: Day {
      covers(targets, end)
        == any start in starts[..at] { @years.least <= end - start <= @years.most }
    }

    targets.push(Span { first: year + @years.least, last: year + @years.most })
  }

  ends = Days.of(targets)
  found = @to.days_in(ends)
  prove every to: Day, end: AnyYear {
    if @to.span(end).has(to) { -2 <= end <= 10_000 }
  } by {
    near_its_year(@to, end, to)
  }

  found
}

// Returns the years in which this stretch has one of `days`.
fn Yearly.years_touching(self, days: Days) -> List<AnyYear> {
  claim every year: AnyYear, day: Day {
    if days.has(day) and @span(year).has(day) { result.has(year) }
  }

  claim every year in result {
    any day: Day { days.has(day) and @span(year).has(day) }
  }

  var years = List<AnyYear>()
  for at, span in days.spans {
    invariant every year: AnyYear, day: Day {
      if covers(days.spans[..at], day) and @span(year).has(day) { years.has(year) }
    }

    // A stretch reaches at most one year back from its own, and two years on.
    first = year_of(span.first) - 2
    last = year_of(span.last) + 1
    prove every year: AnyYear, day: Day {
      if span.has(day) and @span(year).has(day) { first <= year <= last }
    } by {
      near_its_year(self, year, day)
      ticks_rise(span.first, day)
      ticks_rise(day, span.last)
    }

    for year in first..last + 1 {
      invariant every other: AnyYear, day: Day {
        if first <= other < year and span.has(day) and @span(other).has(day) { years.has(other) }
      }

      shared = @span(year).intersection(span)
      if shared.is_empty() { continue }
      prove days.has(shared.first) and @span(year).has(shared.first)
      years.push(year)
    }
  }

  years
}

// The years whose stretches can reach into the calendar.
const useful_years = Span { first: -2, last: 10_000 }

// Returns the days that this stretch has in any of `years`.
fn Yearly.days_in(self, years: Days) -> Days {
  claim every day: Day {
    result.has(day) == any year: AnyYear {
      useful_years.has(year) and years.has(year) and @span(year).has(day)
    }
  }

  var spans = List<Span>()
  for at, run in years.spans {
    invariant every day: Day {
      covers(spans, day) == any year: AnyYear {
        useful_years.has(year) and covers(years.spans[..at], year) and @span(year).has(day)
      }
    }

    useful = run.intersection(useful_years)
    spec before = spans
    for year in useful.first..useful.last + 1 {
      invariant every day: Day {
        covers(spans, day)
          == (covers(before, day)
            or any done: AnyYear { useful.first <= done < year and @span(done).has(day) })
      }

      spans.push(@span(year))
    }
  }

  Days.of(spans)
}
