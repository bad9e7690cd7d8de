// How far each step goes. It's stated for a single day, and then for the day that a period or a
// season is counted from.

part of routes

// The moves that a step makes from a landmark.
pub spec fn Operation.moves(self) -> [Move] { Route { start: :landmark(0) }.then(self).moves }

// Whether a step leads from a landmark that's on the day `event` to `day`.
pub spec fn Operation.leads(self, event: Day, day: Day) -> Bool { leads(@moves(), event, day) }

pub proof fn days_are_counted(count: Count, event: Day, day: Day) {
  claim Operation.after.leads(event, day) == (day > event)
  claim Operation.before.leads(event, day) == (day < event)
  claim Operation.forward(count, :day).leads(event, day)
    == (count.least <= day - event <= count.most)
  claim Operation.back(count, :day).leads(event, day) == (count.least <= event - day <= count.most)
  claim Operation.within(count, :day).leads(event, day)
    == (-count.most <= day - event <= count.most)
}

// Whatever a route arrives at, `onward` has those days and all later ones, and `until` has those
// days and all earlier ones.
pub proof fn open_ends_keep_every_day(route: Route, start: Day, day: Day) {
  claim route.then(:onward).start == route.start and route.then(:until).start == route.start
  claim leads(route.then(:onward).moves, start, day)
    == any own: Day { leads(route.moves, start, own) and own <= day }
  claim leads(route.then(:until).moves, start, day)
    == any own: Day { leads(route.moves, start, own) and day <= own }
}

pub proof fn weeks_are_counted(count: Count, event: Day, day: Day) {
  spec least = 7 * count.least
  spec most = 7 * count.most

  claim Operation.forward(count, :week).leads(event, day) == (least <= day - event <= most)
  claim Operation.back(count, :week).leads(event, day) == (least <= event - day <= most)
  claim Operation.within(count, :week).leads(event, day) == (-most <= day - event <= most)
}

pub proof fn months_are_counted(count: Count, unit: Unit, event: Day, day: Day) {
  require unit is :month | :year

  spec least = if unit is :year { 12 * count.least } else { count.least }
  spec most = if unit is :year { 12 * count.most } else { count.most }
  spec from = time.date_of_epoch_day(event)
  spec to = time.date_of_epoch_day(day)

  claim Operation.forward(count, unit).leads(event, day) == is_months_later(from, to, least, most)
  claim Operation.back(count, unit).leads(event, day) == is_months_later(to, from, least, most) by {
    prove Operation.back(count, unit).moves()
      == [Move.months(Distance { least: -most, most: -least })]
  }

  claim Operation.within(count, unit).leads(event, day) == is_months_later(from, to, -most, most)

  months_by_ticks(Distance { least, most }, event, day)
  months_by_ticks(Distance { least: -most, most: -least }, event, day)
  months_by_ticks(Distance { least: -most, most }, event, day)
}

proof fn months_by_ticks(months: Distance, from: Day, to: Day) {
  claim leads([Move.months(months)], from, to) == is_months_later(
    time.date_of_epoch_day(from),
    time.date_of_epoch_day(to),
    months.least,
    months.most,
  )

  // The move is defined by ticks, and a day's ticks are its date's.
  one_move(:months(months), from, to)
  calendar.ticks_match_dates(from)
  calendar.ticks_match_dates(to)
}

spec fn is_months_later(from: time.Date, to: time.Date, least: Int, most: Int) -> Bool {
  have_months_passed(from, to, least) and have_months_passed(to, from, -most)
}

// The last day of a short month stands for its missing days.
spec fn have_months_passed(from: time.Date, to: time.Date, months: Int) -> Bool {
  gap = (to.year - from.year) * 12 + to.month - from.month
  gap > months
    or (gap == months and (to.day >= from.day or to.day == time.month_length(to.year, to.month)))
}

// The season of `year` is the first to begin after the event, so the count starts there.
pub proof fn seasons_are_counted_on(
  count: Count,
  season: Season,
  event: Day,
  year: NearYear,
  day: Day,
) {
  spec each = Yearly.during(season)

  require each.span(year - 1).first <= event < each.span(year).first

  claim Operation.next(count, season).leads(event, day) == any other: AnyYear {
    count.least <= other - year + 1 <= count.most and each.span(other).has(day)
  }

  prove every other: AnyYear {
    Yearly.since_start(season).span(other).has(event) == (other == year - 1)
  } by {
    days_rise(season.in_year(year).first, season.in_year(other).first)
    days_rise(season.in_year(other + 1).first, season.in_year(year - 1).first)
  }

  prove Yearly.since_start(season).span(year - 1).has(event)
  one_move(:hop(Hop { from: :since_start(season), to: each, years: count.times(1) }), event, day)
}

// The season of `year` is the last to end before the event, so the count starts there.
pub proof fn seasons_are_counted_back(
  count: Count,
  season: Season,
  event: Day,
  year: NearYear,
  day: Day,
) {
  spec each = Yearly.during(season)

  require each.span(year).last < event <= each.span(year + 1).last

  claim Operation.previous(count, season).leads(event, day) == any other: AnyYear {
    count.least <= year - other + 1 <= count.most and each.span(other).has(day)
  }

  prove every other: AnyYear {
    Yearly.until_end(season).span(other).has(event) == (other == year + 1)
  } by {
    days_rise(season.in_year(other).last, season.in_year(year).last)
    days_rise(season.in_year(year + 1).last, season.in_year(other - 1).last)
  }

  prove Yearly.until_end(season).span(year + 1).has(event)
  one_move(
    :hop(Hop { from: :until_end(season), to: each, years: count.times(1).reversed() }),
    event,
    day,
  )
}

// Every day of the calendar lies between two seasons of these years.
pub type NearYear = Int where -10 <= it <= 10_010

pub proof fn the_same_season_has_the_event(season: Season, event: Day, day: Day) {
  spec each = Yearly.during(season)

  claim Operation.same(season).leads(event, day)
    == any year: AnyYear { each.span(year).has(event) and each.span(year).has(day) }

  one_move(:hop(Hop { from: each, to: each, years: Distance { least: 0, most: 0 } }), event, day)
}

proof fn one_move(move: Move, from: Day, to: Day) {
  claim leads([move], from, to) == move.leads(from, to)
}

// Whether a step from a written date or a period leads to `day`.
spec fn Operation.leads_from(self, period: Period, day: Day) -> Bool {
  route = Route { start: :fixed(period) }.then(self)
  route.start is :fixed(start)
    and any from: Day { start.span().has(from) and leads(route.moves, from, day) }
}

// Counting whole years from a year gives all of the year that it arrives at, and no more.
pub proof fn a_year_leads_to_whole_years(year: time.Year, count: Count, day: Day) {
  spec from = Period.of_years(year, year)
  spec gap = time.date_of_epoch_day(day).year - year

  claim Operation.forward(count, :year).leads_from(from, day) == (count.least <= gap <= count.most)
  claim Operation.back(count, :year).leads_from(from, day) == (count.least <= -gap <= count.most)

  months_from_whole_months(from, count.times(12), day)
  months_from_whole_months(from, count.times(12).reversed(), day)
  calendar.ticks_match_dates(day)
}

// So does counting whole months from a month, however long either is.
pub proof fn a_month_leads_to_whole_months(
  year: time.Year,
  month: time.Month,
  count: Count,
  day: Day,
) {
  spec from = Period.of_month(year, month)
  spec to = time.date_of_epoch_day(day)
  spec gap = (to.year - year) * 12 + to.month - month

  claim Operation.forward(count, :month).leads_from(from, day) == (count.least <= gap <= count.most)
  claim Operation.back(count, :month).leads_from(from, day) == (count.least <= -gap <= count.most)

  months_from_whole_months(from, count.times(1), day)
  months_from_whole_months(from, count.times(1).reversed(), day)
  calendar.ticks_match_dates(day)
}

proof fn months_from_whole_months(period: Period, months: Distance, to: Day) {
  require 0 <= period.first and period.last < 10_000 * ticks_per_year
  require period.first % ticks_per_month == 0 and (period.last + 1) % ticks_per_month == 0

  claim (any from: Day {
    period.span().has(from) and leads([Move.months(months)], from, to)
  })
    == (calendar.last_tick(to) >= period.first + months.least * ticks_per_month
      and calendar.first_tick(to) <= period.last + months.most * ticks_per_month)

  days = period.span()
  prove -719_528 <= days.first <= days.last <= 2_932_896 by { days_rise(period.first, period.last) }
  calendar.ticks_of_day(days.first, period.first)
  calendar.ticks_of_day(days.last, period.last)
  prove calendar.first_tick(days.first) == period.first
  prove calendar.last_tick(days.last) == period.last
  moves.months_from_span(days.first, days.last, months, to)
  calendar.ticks_of_day(to, period.first + months.least * ticks_per_month)
  calendar.ticks_of_day(to, period.last + months.most * ticks_per_month)
}

// Whether a step counts from this day of a whole period or season.
spec fn Operation.counts_from(self, period: Period, day: Day) -> Bool {
  whole = period.span()
  if is_short_for(period, self) {
    whole.has(day)
  } else if @goes_later() {
    day == whole.last
  } else if @goes_earlier() {
    day == whole.first
  } else {
    whole.has(day)
  }
}

pub proof fn periods_count_from_their_edge(period: Period, step: Operation, day: Day) {
  require step is not (:part(_) | :same(_))

  spec route = Route { start: :fixed(period) }.then(step)

  claim route.start is :fixed(start) and every from: Day {
    (start.span().has(from) and leads(route.moves, from, day))
      == (step.counts_from(period, from) and step.leads(from, day))
  }
}

// A step from a season that another step arrived at counts from each possible one's own edge, or
// from all of it if it's short for the step.
pub proof fn seasons_count_from_their_edge(
  earlier: Route,
  from: Yearly,
  season: Season,
  years: Distance,
  step: Operation,
) {
  require step is not :part(_)

  spec route = earlier.hop(from, season, years).then(step)
  spec edge = if is_short_for(season, step) {
    season
  } else if step.goes_later() {
    season.end()
  } else if step.goes_earlier() {
    season.start()
  } else {
    season
  }

  claim every year: AnyYear, day: Day {
    edge.in_year(year).span().has(day) == step.counts_from(season.in_year(year), day)
  }

  claim route.start == earlier.start
  claim route.moves == earlier.hop(from, edge, years).moves + step.moves()
}

// A landmark, the issue, and a date that was counted in days or months have no edges, so a step
// counts from every day that they could be.
pub proof fn doubt_counts_from_every_day(route: Route, step: Operation, start: Day, day: Day) {
  require if route.moves.last() is some(move) {
    move is not :hop(_)
  } else {
    route.start is not :fixed(_)
  }

  claim route.then(step).start == route.start
  claim leads(route.then(step).moves, start, day) == any between: Day {
    leads(route.moves, start, between) and step.leads(between, day)
  }
}

// "The winter of" a period, or of a part of one, is the only winter inside it. If there are more
// or none, it's each that touches it.
pub proof fn a_season_is_picked_only_if_alone(
  period: Period,
  begins_with_whole: Bool,
  ends_with_whole: Bool,
  season: Season,
  year: NearYear,
) {
  spec route = Route { start: :fixed(period), begins_with_whole, ends_with_whole }
  spec found = route.then(:same(season))
  spec is_alone = is_inside(season, year, period)
    and not is_inside(season, year - 1, period)
    and not is_inside(season, year + 1, period)

  claim is_alone == (found.moves.is_empty() and found.start == :fixed(season.in_year(year)))
  claim if found.moves.is_empty() {
    found.start is :fixed(picked)
      and (picked.first - season.first).floor_mod(ticks_per_year) == 0
      and picked.last - picked.first == season.last - season.first
  } else {
    found.start == route.start and found.moves == Operation.same(season).moves()
  }

  // The code compares ticks, and the claim compares days.
  inside_by_ticks(season, year, period)

  // The same goes for the seasons on either side.
  inside_by_ticks(season, year - 1, period)
  inside_by_ticks(season, year + 1, period)
}

spec fn is_inside(season: Season, year: AnyYear, period: Period) -> Bool {
  days = season.in_year(year).span()
  period.span().first <= days.first and days.last <= period.span().last
}

proof fn inside_by_ticks(season: Season, year: AnyYear, period: Period) {
  claim is_inside(season, year, period)
    == (period.whole_days().first <= season.first + year * ticks_per_year
      and season.last + year * ticks_per_year <= period.whole_days().last)
}
