// Lemmas that tie a move's work on a whole span to its meaning for single days.

part of moves

proof fn days_from_span(span: Span, distance: Distance) {
  require all_time.first <= span.first <= span.last <= all_time.last
  claim every to: Day {
    (span.first + distance.least <= to <= span.last + distance.most) == any from: Day {
      span.has(from) and distance.least <= to - from <= distance.most
    }
  }
}

pub proof fn months_from_span(first: Day, last: Day, distance: Distance, to: Day) {
  require first <= last

  spec earliest = first_tick(first) + distance.least * ticks_per_month
  spec latest = last_tick(last) + distance.most * ticks_per_month
  claim (day_at(earliest) <= to <= day_at(latest)) == any from: Day {
    first <= from <= last and is_months_apart(distance, from, to)
  }

  ticks_of_day(to, earliest)
  ticks_of_day(to, latest)
  prove every from: Day {
    if first <= from <= last {
      first_tick(first) <= first_tick(from) and last_tick(from) <= last_tick(last)
    }
  } by {
    ticks_rise(first, from)
    ticks_rise(from, last)
  }

  // If any day of the span leads to `to`, this one does.
  back = first_tick(to) - distance.most * ticks_per_month
  nearest = min(max(day_at(back), first), last)
  ticks_of_day(nearest, back)
}

proof fn near_its_year(stretch: Yearly, year: AnyYear, day: Day) {
  claim if stretch.span(year).has(day) { year - 1 <= year_of(day) <= year + 2 }

  season = match stretch {
    :during(season) | :since_start(season) | :until_end(season) => season
  }

  ticks_of_day(day, season.first + year * ticks_per_year)
  ticks_of_day(day, season.first + (year + 1) * ticks_per_year)
  ticks_of_day(day, season.last + year * ticks_per_year)
  ticks_of_day(day, season.last + (year - 1) * ticks_per_year)
}

proof fn stretches_rise(stretch: Yearly, earlier: AnyYear, later: AnyYear) {
  claim if earlier <= later {
    stretch.span(earlier).first <= stretch.span(later).first
      and stretch.span(earlier).last <= stretch.span(later).last
  }

  season = match stretch {
    :during(season) | :since_start(season) | :until_end(season) => season
  }

  (from, to) = (earlier * ticks_per_year, later * ticks_per_year)
  days_rise(season.first + from, season.first + to)
  days_rise(season.last + from, season.last + to)
  days_rise(season.first + from + ticks_per_year, season.first + to + ticks_per_year)
  days_rise(season.last + from - ticks_per_year, season.last + to - ticks_per_year)
}
