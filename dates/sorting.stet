// Decides which of a phrase's days count toward the day to sort its article by.

import ./days { Day, Days, Span, covers }

// About 55 years. The two centuries of '45 are further apart than this.
const longest_gap = 20_000

// Whether `day` counts, in an issue whose last day is `issue_end`.
pub spec fn counts(spans: [Span], issue_end: Int, day: Day) -> Bool {
  has_past = any past: Day { covers(spans, past) and past <= issue_end }
  is_cut_off = any later: Day { day < later <= issue_end and ends_long_gap(spans, later) }
  covers(spans, day) and (not has_past or (day <= issue_end and not is_cut_off))
}

// Whether the spans have `day`, and lack more than 20,000 days in a row just before it.
spec fn ends_long_gap(spans: [Span], day: Day) -> Bool {
  covers(spans, day) and every earlier: Day {
    if covers(spans, earlier) and earlier < day { day - earlier - 1 > 20_000 }
  }
}

pub fn counted(days: Days, issue_end: Int) -> Days {
  claim every day: Day { result.has(day) == counts(days.spans, issue_end, day) }
  claim result.is_empty() == days.is_empty()

  if not (days.earliest() is some(earliest) and earliest <= issue_end) { return days }

  prove every span in days.spans, day: Day {
    if span.first < day <= span.last { days.has(day - 1) and not ends_long_gap(days.spans, day) }
  }

  var first = days.spans[0].first
  for at in 1..days.spans.size {
    invariant first == days.spans[0].first or ends_long_gap(days.spans, first)
    invariant first <= issue_end and days.has(first) and first <= days.spans[at - 1].first
    invariant every later: Day {
      if first < later <= min(issue_end, days.spans[at - 1].last) {
        not ends_long_gap(days.spans, later)
      }
    }

    span = days.spans[at]
    gap = span.first - days.spans[at - 1].last - 1
    if span.first <= issue_end and gap > longest_gap { first = span.first }
  }

  days.intersection(Days.of([Span { first, last: issue_end }]))
}
