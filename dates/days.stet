// Sets of days, kept as ranges. Everything that the library knows about a date is such a set.

import time

// Days are counted from 1970-01-01, and cover the years 0 to 9999.
pub type Day = time.DayNumber

// Both ends are included. A span whose ends are the wrong way round has no days.
pub data Span { first: Int, last: Int }

pub const all_time = Span { first: -719_528, last: 2_932_896 }

pub fn Span.has(self, day: Int) -> Bool { @first <= day <= @last }

pub fn Span.is_empty(self) -> Bool { @first > @last }

pub fn Span.intersection(self, other: Span) -> Span {
  Span { first: max(@first, other.first), last: min(@last, other.last) }
}

// The spans are in order, and at least one day separates each from the next. So two sets with the
// same days are equal.
pub type Days { pub readonly spans: List<Span> = [] }

// Returns the days that are in any of `spans`, leaving out those that the calendar doesn't have.
pub fn Days.of(spans: [Span]) -> Days {
  var days = Days {}
  for span in spans.sorted_by(span => span.first) { days.add_last(span.intersection(all_time)) }
  days
}

// `span` mustn't begin before the last span that's already here.
fn Days.add_last(edit self, span: Span) {
  if span.is_empty() { return }

  if @spans.last() is some(previous) and span.first <= previous.last + 1 {
    @spans[@spans.size - 1] = Span { first: previous.first, last: max(previous.last, span.last) }
  } else {
    @spans.push(span)
  }
}

pub fn Days.has(self, day: Int) -> Bool { @spans.any(span => span.has(day)) }

pub fn Days.is_empty(self) -> Bool { @spans.is_empty() }

pub fn Days.earliest(self) -> Day? { (try @spans.first()).first }

pub fn Days.union(self, other: Days) -> Days { Days.of(copy @spans + other.spans) }

pub fn Days.intersection(self, other: Days) -> Days {
  var common = List<Span>(), mine = 0, theirs = 0
  while mine < @spans.size and theirs < other.spans.size {
    overlap = @spans[mine].intersection(other.spans[theirs])
    if not overlap.is_empty() { common.push(overlap) }
    if @spans[mine].last < other.spans[theirs].last { mine += 1 } else { theirs += 1 }
  }

  Days { spans: common }
}
