// A route is one meaning of a phrase: somewhere to start, and the moves to make from there.
//
// Doubt and length are different things. A landmark is one day that we may not know, so a move is
// made from each day that it could be. A period such as the war, or a winter that a move arrived
// at, has length, so "after" counts from its end and "early" takes a part of it. A part says
// roughly where something fell, so it's doubt again, except at an edge that it shares with the
// whole. Length is also doubt where it's too short to count by: "two years after 1923" doesn't say
// which day of 1923 it began on.

part proofs/routes

import time
import ./calendar { AnyYear, Part, Period, Season, days_rise, ticks_per_month, ticks_per_year }
import ./days { Day, Days, Span }
import ./moves { Distance, Hop, Move, Yearly }

// The calendar has fewer days than this, so a larger count couldn't arrive anywhere.
pub const max_count = 4_000_000

// A number that may be vague, as "a few" is.
pub data Count { least: Int, most: Int } where 1 <= least <= most <= max_count

pub table Unit | size: Int | is_in_months: Bool {
  day          | 1         | false
  week         | 7         | false
  month        | 1         | true
  year         | 12        | true
}

// What a phrase rule can do to a date.
pub type Operation =
  | next(Count, Season)
  | previous(Count, Season)
  | same(Season)
  | forward(Count, Unit)
  | back(Count, Unit)
  | within(Count, Unit)
  | after
  | before
  | onward
  | until
  | part(Part)

// The two kinds of step, which decide how a phrase's words may be grouped.
pub type Kind = part_or_same | move

pub fn Operation.kind(self) -> Kind {
  if self is :part(_) | :same(_) { :part_or_same } else { :move }
}

// A landmark is given by its place in the vocabulary.
pub type Start = issue | fixed(Period) | landmark(Size)

pub data Route {
  start: Start,
  moves: List<Move> = [],
  // Whether what the route arrives at has the edges of its whole period or season. A part may not.
  // This goes by its fractions, since rounding can bring its days up to an edge.
  begins_with_whole: Bool = true,
  ends_with_whole: Bool = true,
}

// Whether making each move in turn can lead from one day to another.
pub spec fn leads(moves: [Move], from: Day, to: Day) -> Bool {
  last = moves.last() else return from == to
  any between: Day {
    leads(moves[..moves.size - 1], from, between) and last.leads(between, to)
  }
}

// Returns the days that the route leads to, if it starts on any of `days`.
pub fn Route.destinations(self, days: Days) -> Days {
  claim every to: Day {
    result.has(to) == any from: Day { days.has(from) and leads(@moves, from, to) }
  }

  var reached = days
  for move in @moves { reached = move.apply(reached) }

  reached
}

// Returns the days from which the route could lead to any of `days`.
pub fn Route.origins(self, days: Days) -> Days {
  claim every from: Day, to: Day {
    if days.has(to) and leads(@moves, from, to) { result.has(from) }
  }

  var reached = days
  for at, move in reverse @moves {
    invariant every from: Day, to: Day {
      if days.has(to) and leads(@moves, from, to) {
        any between: Day { reached.has(between) and leads(@moves[..at], from, between) }
      }
    }

    reached = move.reversed().apply(reached)
  }

  reached
}

// Returns a span that has all of the destinations of these days, and may have others.
pub fn Route.destination_bounds(self, days: Span) -> Span {
  claim every from: Day, to: Day {
    if days.has(from) and leads(@moves, from, to) { result.has(to) }
  }

  var reached = days
  for move in @moves { reached = move.bounds(reached) }

  reached
}

// Returns a span that has all of their origins, and may have others.
pub fn Route.origin_bounds(self, days: Span) -> Span {
  claim every from: Day, to: Day {
    if days.has(to) and leads(@moves, from, to) { result.has(from) }
  }

  var reached = days
  for at, move in reverse @moves {
    invariant every from: Day, to: Day {
      if days.has(to) and leads(@moves, from, to) {
        any between: Day { reached.has(between) and leads(@moves[..at], from, between) }
      }
    }

    reached = move.reversed().bounds(reached)
  }

  reached
}

// Returns the route that follows this one and then does `operation`.
pub fn Route.then(self, operation: Operation) -> Route {
  any_days = Count { least: 1, most: max_count }
  match operation {
    :next(count, season) => @end().hop(:since_start(season), season, count.times(1))
    :previous(count, season) =>
      @beginning().hop(:until_end(season), season, count.times(1).reversed())
    :same(season) => @same(season)
    :forward(count, unit) => {
      from = if @fits_in(unit) { self } else { @end() }
      from.slide(unit, count.times(unit.size))
    }
    :back(count, unit) => {
      from = if @fits_in(unit) { self } else { @beginning() }
      from.slide(unit, count.times(unit.size).reversed())
    }
    :within(count, unit) =>
      @slide(unit, Distance { least: -count.most * unit.size, most: count.most * unit.size })
    :after => @end().slide(:day, any_days.times(1))
    :before => @beginning().slide(:day, any_days.times(1).reversed())
    :onward => @slide(:day, Distance { least: 0, most: max_count })
    :until => @slide(:day, Distance { least: -max_count, most: 0 })
    :part(part) => @part(part)
  }
}

// Leaves out what only matters to a further operation.
pub fn Route.finished(self) -> Route { Route { start: @start, moves: @moves } }

// However the seasons are drawn, "the winter after the fire" has no day up to the fire's own, and
// "the winter before" has none from it on.
pub proof fn seasons_keep_their_side(count: Count, season: Season, event: Day, day: Day) {
  spec route = Route { start: :landmark(0) }

  claim if leads(route.then(:next(count, season)).moves, event, day) { day > event }
  claim if leads(route.then(:previous(count, season)).moves, event, day) { day < event }
}

// A step from a part leads just where it would from a landmark that could be on any of the part's
// days, unless it goes away from the whole's own edge and the part isn't short for it.
pub proof fn parts_count_from_every_day(whole: Route, parts: [Part], step: Operation) {
  require step.goes_later() or step.goes_earlier()
  require not step.leaves_edge(parts) or whole.with_parts(parts).is_short_for(step)

  spec route = whole.with_parts(parts)
  spec from_landmark = Route { start: :landmark(0) }.then(step)

  claim route.then(step).start == route.start
  claim every from: Day, to: Day {
    leads(route.then(step).moves, from, to) == any day: Day {
      leads(route.moves, from, day) and leads(from_landmark.moves, day, to)
    }
  }
}

// Any other step away from the whole's own edge is the same as that step from the whole.
pub proof fn parts_keep_the_wholes_edge(
  start: Start,
  moves: List<Move>,
  parts: [Part],
  step: Operation,
) {
  spec whole = Route { start, moves }

  require step.leaves_edge(parts) and not whole.with_parts(parts).is_short_for(step)

  claim whole.with_parts(parts).then(step) == whole.then(step)
}

spec fn Operation.goes_later(self) -> Bool { self is :next(_, _) | :forward(_, _) | :after }

spec fn Operation.goes_earlier(self) -> Bool { self is :previous(_, _) | :back(_, _) | :before }

// Whether this goes later from parts that all end at 1, or earlier from parts that all begin at 0.
spec fn Operation.leaves_edge(self, parts: [Part]) -> Bool {
  (@goes_later() and every part in parts { part.to.numerator == part.to.denominator })
    or (@goes_earlier() and every part in parts { part.from.numerator == 0 })
}

// Whether the step goes forward or back in months or years, and the period is no longer than one.
spec fn is_short_for(period: Period, step: Operation) -> Bool {
  match step {
    :forward(_, :month) | :back(_, :month) => period.last - period.first < 31
    :forward(_, :year) | :back(_, :year) => period.last - period.first < 12 * 31
    else => false
  }
}

spec fn Route.is_short_for(self, step: Operation) -> Bool {
  @arrival() is some(period) and is_short_for(period, step)
}

// Takes the first of the parts, then the second of that, and so on.
spec fn Route.with_parts(self, parts: [Part]) -> Route {
  claim result.beginning() == result or every part in parts { part.from.numerator == 0 }
  claim result.end() == result or every part in parts { part.to.numerator == part.to.denominator }

  last = parts.last() else return self
  @with_parts(parts[..parts.size - 1]).then(:part(last))
}

fn Count.times(self, size: Int) -> Distance {
  Distance { least: @least * size, most: @most * size }
}

fn Route.slide(self, unit: Unit, distance: Distance) -> Route {
  @with_move(if unit.is_in_months { :months(distance) } else { :days(distance) })
}

fn Route.hop(self, from: Yearly, to: Season, years: Distance) -> Route {
  @with_move(:hop(Hop { from, to: :during(to), years }))
}

fn Route.with_move(self, move: Move) -> Route {
  Route { start: @start, moves: copy @moves + [move] }
}

// What a step counts from if it goes earlier.
fn Route.beginning(self) -> Route {
  if @begins_with_whole { @narrowed(period => period.start()) else self } else { self }
}

// What a step counts from if it goes later.
fn Route.end(self) -> Route {
  if @ends_with_whole { @narrowed(period => period.end()) else self } else { self }
}

// Whether the unit is a month or a year, and what the route arrives at is no longer than one.
fn Route.fits_in(self, unit: Unit) -> Bool {
  unit.is_in_months and @arrival() is some(period) and period.size() <= unit.size * ticks_per_month
}

// The period or season that the route arrives at. A single day has none.
fn Route.arrival(self) -> Period? {
  if @moves.last() is some(:hop(hop)) and hop.to is :during(season) { return season }
  if @moves.is_empty() and @start is :fixed(period) { period } else { none }
}

fn Route.part(self, part: Part) -> Route {
  narrowed = @narrowed(period => period.part(part)) else return self
  Route {
    ..narrowed,
    begins_with_whole: @begins_with_whole and part.from.numerator == 0,
    ends_with_whole: @ends_with_whole and part.to.numerator == part.to.denominator,
  }
}

// Narrows the period that the route arrives at. Returns none for a single day, which has no parts.
fn Route.narrowed(self, narrow: fn(Period) -> Period) -> Route? {
  period = narrow(try @arrival())
  var route = copy self
  if @moves.last() is some(:hop(hop)) {
    route.moves[@moves.size - 1] = :hop(Hop { ..hop, to: :during(period) })
  } else {
    route.start = :fixed(period)
  }

  route
}

// Three winters touch the years 1923-24, but "the winter of 1923-24" is the one that lies inside
// them. Where no single season does, each that touches the date is possible.
fn Route.same(self, season: Season) -> Route {
  if @moves.is_empty() and @start is :fixed(measured) {
    period = measured.whole_days()
    first_year = (period.first - season.first).ceil_div(ticks_per_year)
    last_year = (period.last - season.last).floor_div(ticks_per_year)
    if first_year == last_year { return Route { start: :fixed(season.in_year(first_year)) } }
  }

  @hop(:during(season), season, Distance { least: 0, most: 0 })
}
