// Sets of days, kept as ranges. Everything that the library knows about a date is such a set.

import time

// Days are counted from 1970-01-01, and cover the years 0 to 9999.
pub type Day = time.DayNumber

// Both ends are included. A span whose ends are the wrong way round has no days.
pub data Span { first: Int, last: Int }

pub const all_time = Span { first: -719_528, last: 2_932_896 }
pub const no_days = Span { first: 1, last: 0 }

pub fn Span.has(self, day: Int) -> Bool { @first <= day <= @last }

pub fn Span.is_empty(self) -> Bool { @first > @last }

pub fn Span.intersection(self, other: Span) -> Span {
  Span { first: max(@first, other.first), last: min(@last, other.last) }
}

// Returns the shortest span that has the days of both.
pub fn Span.hull(self, other: Span) -> Span {
  if other.is_empty() { return self }
  if @is_empty() { return other }
  Span { first: min(@first, other.first), last: max(@last, other.last) }
}

// The spans are in order, and at least one day separates each from the next. So two sets with the
// same days are equal.
pub type Days { pub readonly spans: List<Span> = [] }
  claim is_tidy(@spans)

pub spec fn is_tidy(spans: [Span]) -> Bool {
  (every span in spans { all_time.first <= span.first <= span.last <= all_time.last })
    and every i in 0..spans.size, j in 0..i { spans[j].last + 1 < spans[i].first }
}

pub spec fn covers(spans: [Span], day: Int) -> Bool {
  any span in spans { span.first <= day <= span.last }
}

// Returns the days that are in any of `spans`, leaving out those that the calendar doesn't have.
pub fn Days.of(spans: [Span]) -> Days {
  claim every day: Day { result.has(day) == covers(spans, day) }

  var days = Days {}
  sorted = spans.sorted_by(span => span.first)
  for at, span in sorted {
    invariant every day: Day { days.has(day) == covers(sorted[..at], day) }

    days.add_last(span.intersection(all_time))
  }

  days
}

fn Days.add_last(edit self, span: Span) {
  proved require all_time.first <= span.first and span.last <= all_time.last
  proved require every kept in @spans { kept.first <= span.first }
  claim every kept in @spans { kept.first <= span.first }
  claim every day: Day { @has(day) == ((old self).has(day) or span.has(day)) }

  if span.is_empty() { return }

  if @spans.last() is some(previous) and span.first <= previous.last + 1 {
    @spans[@spans.size - 1] = Span { first: previous.first, last: max(previous.last, span.last) }
  } else {
    @spans.push(span)
  }
}

pub fn Days.has(self, day: Int) -> Bool {
  claim result == covers(@spans, day)

  @spans.any(span => span.has(day))
}

pub fn Days.is_empty(self) -> Bool {
  claim result == every day: Day { not @has(day) }

  @spans.is_empty()
}

pub fn Days.earliest(self) -> Day? {
  claim if result is some(day) { @has(day) }

  (try @spans.first()).first
}

// Returns the shortest span that has all of these days.
pub fn Days.hull(self) -> Span {
  claim every day: Day {
    if @has(day) { result.has(day) }
  }

  if @is_empty() { no_days } else { @spans[0].hull(@spans[@spans.size - 1]) }
}

pub fn Days.union(self, other: Days) -> Days {
  claim every day: Day { result.has(day) == (@has(day) or other.has(day)) }

  Days.of(copy @spans + other.spans)
}

pub fn Days.union_of(sets: [Days]) -> Days {
  claim every day: Day {
    result.has(day) == any days in sets { days.has(day) }
  }

  var all = Days {}
  for days in sets { all = all.union(days) }

  all
}

pub fn Days.intersection(self, other: Days) -> Days {
  claim every day: Day { result.has(day) == (@has(day) and other.has(day)) }

  var common = List<Span>(), mine = 0, theirs = 0
  while mine < @spans.size and theirs < other.spans.size {
    invariant every span in common {
      every day in span.first..=span.last { @has(day) and other.has(day) }
    }

    invariant every i in 0..@spans.size, j in 0..other.spans.size {
      if (i < mine or j < theirs) and not @spans[i].intersection(other.spans[j]).is_empty() {
        common.has(@spans[i].intersection(other.spans[j]))
      }
    }

    invariant if mine < @spans.size and theirs < other.spans.size {
      every span in common {
        span.last + 1 < max(@spans[mine].first, other.spans[theirs].first)
      }
    }

    overlap = @spans[mine].intersection(other.spans[theirs])
    if not overlap.is_empty() { common.push(overlap) }
    if @spans[mine].last < other.spans[theirs].last { mine += 1 } else { theirs += 1 }
  }

  Days { spans: common }
}
