import ./days { all_time }
import ./samples { show_span, third, winter }

test "every day of the calendar agrees with the standard library" {
  set_time_limit(120s)
  for day in all_time.first..=all_time.last {
    date = time.Date.from_day_number(day)
    is_month_end = date.day == time.days_in_month(date.year, date.month)
    expect year_of(day) == date.year
    expect first_tick(day) == tick(date.year, date.month, date.day)
    expect last_tick(day) == tick(date.year, date.month, if is_month_end { 31 } else { date.day })
    expect day_at(first_tick(day)) == day and day_at(last_tick(day)) == day
  }
}

test "a winter spans two years, and ends on the leap day if there is one" {
  expect show_span(winter.in_year(1922).span()) == "1922-12-01..1923-02-28"
  expect show_span(winter.in_year(1923).span()) == "1923-12-01..1924-02-29"
  expect show_span(winter.in_year(1899).span()) == "1899-12-01..1900-02-28"
}

test "the thirds of a period fall on whole months" {
  expect show_span(winter.part(third(1)).in_year(1923).span()) == "1924-01-01..1924-01-31"
  expect show_span(winter.part(third(2)).in_year(1923).span()) == "1924-02-01..1924-02-29"
  expect show_span(Period.of_years(1920, 1929).part(third(0)).span()) == "1920-01-01..1923-04-30"
}

test "a part lies within its period" (first: u16, size: u16, part: Part) {
  whole = Period { first, last: Int(first) + size }
  expect whole.first <= whole.part(part).first and whole.part(part).last <= whole.last
}
