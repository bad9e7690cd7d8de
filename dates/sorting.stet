// Chooses the day to sort an article by: the middle of those of its phrase's days that count.

import time
import ./days { Day, Days, Span, covers }

// About 55 years. The two centuries of '45 are further apart than this.
const longest_gap = 20_000

// Whether `day` is the one to sort these spans by, in an issue whose last day is `issue_end`.
pub spec fn is_sort_day(spans: [Span], issue_end: Int, day: Int) -> Bool {
  any counting: Days {
    is_middle(counting.spans, day)
      and every other: Day { counting.has(other) == counts(spans, issue_end, other) }
  }
}

// Whether `day` counts toward that.
pub spec fn counts(spans: [Span], issue_end: Int, day: Day) -> Bool {
  has_past = any past: Day { covers(spans, past) and past <= issue_end }
  is_cut_off = any later: Day { day < later <= issue_end and ends_long_gap(spans, later) }
  covers(spans, day) and (not has_past or (day <= issue_end and not is_cut_off))
}

// Whether the spans have `day`, and lack more than 20,000 days in a row just before it.
spec fn ends_long_gap(spans: [Span], day: Day) -> Bool {
  covers(spans, day) and every earlier: Day {
    if covers(spans, earlier) and earlier < day { day - earlier - 1 > 20_000 }
  }
}

// Whether `day` is in these tidy spans, and each other day in them is further from halfway between
// their ends, or else as far and later.
spec fn is_middle(spans: [Span], day: Int) -> Bool {
  covers(spans, day) and every other: Day {
    if covers(spans, other) {
      (first, last) = (spans[0].first, spans[spans.size - 1].last)
      (imbalance(first, day, last), day) <= (imbalance(first, other, last), Int(other))
    }
  }
}

// How much nearer a day is to one end than to the other, which is twice its distance from halfway.
spec fn imbalance(first: Int, day: Int, last: Int) -> Int { ((day - first) - (last - day)).abs() }

pub fn sort_day(days: Days, issue_end: Int) -> time.Date {
  proved require not days.is_empty()
  claim is_sort_day(days.spans, issue_end, result.day_number())

  time.Date.from_day_number(middle(counted(days, issue_end)))
}

fn counted(days: Days, issue_end: Int) -> Days {
  claim every day: Day { result.has(day) == counts(days.spans, issue_end, day) }
  claim result.is_empty() == days.is_empty()

  if not (days.earliest() is some(earliest) and earliest <= issue_end) { return days }

  prove every span in days.spans, day: Day {
    if span.first < day <= span.last { days.has(day - 1) and not ends_long_gap(days.spans, day) }
  }

  var first = days.spans[0].first
  for at in 1..days.spans.size {
    invariant first == days.spans[0].first or ends_long_gap(days.spans, first)
    invariant first <= issue_end and days.has(first) and first <= days.spans[at - 1].first
    invariant every later: Day {
      if first < later <= min(issue_end, days.spans[at - 1].last) {
        not ends_long_gap(days.spans, later)
      }
    }

    span = days.spans[at]
    gap = span.first - days.spans[at - 1].last - 1
    if span.first <= issue_end and gap > longest_gap { first = span.first }
  }

  days.intersection(Days.of([Span { first, last: issue_end }]))
}

// Returns the one of the days that's nearest to halfway between the first and the last, or the
// earlier of two. Halfway itself may be in a gap.
fn middle(days: Days) -> Day {
  proved require not days.is_empty()
  claim is_middle(days.spans, result)

  // Distances are doubled, since halfway may fall between two days.
  twice_halfway = days.spans[0].first + days.spans[days.spans.size - 1].last
  var nearest = days.spans[0].first
  for span in days.spans {
    day = twice_halfway.floor_div(2).clamp(span.first, span.last)
    if (2 * day - twice_halfway).abs() < (2 * nearest - twice_halfway).abs() { nearest = day }
  }

  nearest
}
