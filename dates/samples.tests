// Lets tests write and read days as dates.

import time
import ./calendar { Fraction, MonthDay, Part, Period }
import ./days { Day, Days, Span }
import ./routes { Count }

pub const one = Count { least: 1, most: 1 }
pub const winter = Period.of_season(MonthDay { month: 12, day: 1 }, MonthDay { month: 2, day: 29 })
pub const summer = Period.of_season(MonthDay { month: 6, day: 1 }, MonthDay { month: 8, day: 31 })

pub fn day(date: Str) -> Day {
  (time.Date.parse(date) else panic("not a date")).day_number()
}

pub fn between(first: Str, last: Str) -> Days {
  Days.of([Span { first: day(first), last: day(last) }])
}

pub fn third(index: Int) -> Part {
  Part {
    from: Fraction { numerator: index, denominator: 3 },
    to: Fraction { numerator: index + 1, denominator: 3 },
  }
}

pub fn show_span(span: Span) -> Text {
  "{time.Date.from_day_number(span.first)}..{time.Date.from_day_number(span.last)}"
}

pub fn show(days: Days) -> Text { days.spans.map(show_span).join(" ") }
