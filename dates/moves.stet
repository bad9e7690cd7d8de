// A move leads from a day to the days that a phrase could mean by it, as "the winter after" does.
//
// Every move keeps days in order: if it leads from a to b and from c to d, it also leads from the
// earlier of a and c to the earlier of b and d. The search for a timeline depends on that, so a new
// kind of move has to do the same.

import ./calendar { Season, day_at, first_tick, last_tick, ticks_per_month, year_of }
import ./days { Days, Span, all_time }

// How far a move goes. A negative number goes back in time.
pub data Distance { least: Int, most: Int } where least <= most

pub fn Distance.reversed(self) -> Distance { Distance { least: -@most, most: -@least } }

// A stretch that comes round once a year.
pub type Yearly =
  | during(Season)
  // From the season's first day until it begins again.
  | since_start(Season)
  // From when the season last ended until its last day.
  | until_end(Season)

pub fn Yearly.span(self, year: Int) -> Span {
  match self {
    :during(season) => season.in_year(year).span()
    :since_start(season) => Span {
      first: season.in_year(year).span().first,
      last: season.in_year(year + 1).span().first - 1,
    }
    :until_end(season) => Span {
      first: season.in_year(year - 1).span().last + 1,
      last: season.in_year(year).span().last,
    }
  }
}

// Leads from any day of `from`, in some year, to every day of `to`, a number of years on.
pub data Hop { from: Yearly, to: Yearly, years: Distance }

pub type Move = days(Distance) | months(Distance) | hop(Hop)

// Returns the move that leads from b to a wherever this one leads from a to b.
pub fn Move.reversed(self) -> Move {
  match self {
    :days(distance) => :days(distance.reversed())
    :months(distance) => :months(distance.reversed())
    :hop(hop) => :hop(Hop { from: hop.to, to: hop.from, years: hop.years.reversed() })
  }
}

// Returns every day that the move leads to from any of `days`.
pub fn Move.apply(self, days: Days) -> Days {
  match self {
    :days(distance) => Days.of(days.spans.map(span => add_days(span, distance)))
    :months(distance) => Days.of(days.spans.map(span => add_months(span, distance)))
    :hop(hop) => hop.apply(days)
  }
}

fn add_days(span: Span, distance: Distance) -> Span {
  Span { first: span.first + distance.least, last: span.last + distance.most }
}

fn add_months(span: Span, distance: Distance) -> Span {
  Span {
    first: day_at(first_tick(span.first) + distance.least * ticks_per_month),
    last: day_at(last_tick(span.last) + distance.most * ticks_per_month),
  }
}

// A yearly stretch reaches at most one year back from its own, and two years on.
const season_years = Span { first: -2, last: 10_000 }

fn Hop.apply(self, days: Days) -> Days {
  var targets = List<Span>()
  for span in days.spans {
    for year in year_of(span.first) - 2..year_of(span.last) + 2 {
      if @from.span(year).intersection(span).is_empty() { continue }
      targets.push(Span { first: year + @years.least, last: year + @years.most })
    }
  }

  // Runs of years are joined just as days are, so that no year is visited twice.
  var spans = List<Span>()
  for years in Days.of(targets).spans {
    within_calendar = years.intersection(season_years)
    for year in within_calendar.first..within_calendar.last + 1 { spans.push(@to.span(year)) }
  }

  Days.of(spans)
}
