// With so few days, generated spans often touch and overlap.
type Near = Int where 0 <= it <= 20

fn days_of(ends: [(Near, Near)]) -> Days {
  Days.of(ends.map(((first, last)) => Span { first, last }))
}

fn is_in_any(ends: [(Near, Near)], day: Int) -> Bool {
  ends.any(((first, last)) => first <= day <= last)
}

fn is_in_order(days: Days) -> Bool {
  days.spans.all(span => span.first <= span.last)
    and every i in 1..days.spans.size { days.spans[i - 1].last + 1 < days.spans[i].first }
}

test "spans that touch are joined, and a gap of one day is kept" {
  expect days_of([(7, 9), (1, 3), (4, 5)]).spans
    == [Span { first: 1, last: 5 }, Span { first: 7, last: 9 }]
}

test "days beyond the calendar are left out" {
  expect Days.of([Span { first: Int.min_value(), last: Int.max_value() }]).spans == [all_time]
  expect time.Date.from_day_number(all_time.first).text() == "0000-01-01"
  expect time.Date.from_day_number(all_time.last).text() == "9999-12-31"
}

test "unions and intersections have the right days" (a: List<(Near, Near)>, b: List<(Near, Near)>) {
  either = days_of(a).union(days_of(b))
  both = days_of(a).intersection(days_of(b))
  expect is_in_order(either) and is_in_order(both)
  for day in -1..=21 {
    expect either.has(day) == (is_in_any(a, day) or is_in_any(b, day))
    expect both.has(day) == (is_in_any(a, day) and is_in_any(b, day))
  }

  expect both.earliest() == List.filled_by(21, day => day).filter(day => both.has(day)).min()
}
