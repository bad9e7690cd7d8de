// What's stated about landmarks, and which of their days one such fact rules out.
//
// Landmarks are numbered from 0. A timeline is a list that gives each of them one day.
//
// A fact can narrow a landmark's set of days, or just its span, from the first of those to the
// last. That's coarser, but costs the same however many years there are, since it lists no seasons.

import ../dates/days { Day, Days, Span, no_days }
import ../dates/routes { Route, leads }

// One thing that's said of a landmark: it's on some days, or a route leads to it from another
// landmark, its anchor.
pub type Tie = on(Days) | from(Size, Route)

// One reading of what's stated about a landmark. It holds if all of its ties hold together.
pub data Way { ties: List<Tie> }

// A fact holds if any one of its ways does. `line` is the statement that it came from.
pub data Fact { line: Int, subject: Size, ways: List<Way> }

pub fn Tie.anchor(self) -> Size? {
  if self is :from(anchor, _) { anchor } else { none }
}

pub fn Way.has_anchor(self, anchor: Size) -> Bool { @ties.any(tie => tie.anchor() == anchor) }

pub fn Fact.landmarks(self) -> List<Size> {
  var found: List<Size> = [@subject]
  for way in @ways {
    for tie in way.ties {
      if tie.anchor() is some(anchor) { found.push(anchor) }
    }
  }

  found
}

pub spec fn Tie.is_true(self, subject: Size, timeline: [Day]) -> Bool {
  subject < timeline.size and match self {
    :on(days) => days.has(timeline[subject])
    :from(anchor, route) =>
      anchor < timeline.size and leads(route.moves, timeline[anchor], timeline[subject])
  }
}

pub spec fn Way.is_true(self, subject: Size, timeline: [Day]) -> Bool {
  subject < timeline.size and every tie in @ties { tie.is_true(subject, timeline) }
}

pub spec fn Fact.is_true(self, timeline: [Day]) -> Bool {
  any way in @ways { way.is_true(@subject, timeline) }
}

pub spec fn all_true(facts: [Fact], timeline: [Day]) -> Bool {
  every fact in facts { fact.is_true(timeline) }
}

pub spec fn is_within(timeline: [Day], landmark_count: Size, covered: Days) -> Bool {
  timeline.size == landmark_count and every day in timeline { covered.has(day) }
}

// Whether each landmark's day is one of its possible days.
pub spec fn fits(timeline: [Day], possible: [Days]) -> Bool {
  timeline.size == possible.size and every at in 0..possible.size { possible[at].has(timeline[at]) }
}

pub spec fn fits_spans(timeline: [Day], spans: [Span]) -> Bool {
  timeline.size == spans.size and every at in 0..spans.size { spans[at].has(timeline[at]) }
}

pub spec fn is_narrower(now: [Days], before: [Days]) -> Bool {
  now.size == before.size and every at in 0..now.size {
    every day: Day {
      if now[at].has(day) { before[at].has(day) }
    }
  }
}

pub fn Fact.holds(self, timeline: [Day]) -> Bool {
  claim result == @is_true(timeline)

  day = timeline[@subject]
  @ways.any(way => way.ties.all(tie => tie.allows(day, timeline)))
}

fn Tie.allows(self, day: Day, timeline: [Day]) -> Bool {
  claim every subject in 0..timeline.size {
    if timeline[subject] == day { result == @is_true(subject, timeline) }
  }

  match self {
    :on(days) => days.has(day)
    :from(anchor, route) => {
      start = Days.of([Span { first: timeline[anchor], last: timeline[anchor] }])
      route.destinations(start).has(day)
    }
  }
}

// Returns those of the subject's possible days that it could be on in this way.
fn Way.subject_days(self, subject: Size, possible: [Days]) -> Days {
  claim subject < possible.size and every day: Day {
    if result.has(day) { possible[subject].has(day) }
  }

  claim every timeline: List<Day> {
    if fits(timeline, possible) and @is_true(subject, timeline) { result.has(timeline[subject]) }
  }

  var days = possible[subject]
  for tie in @ties {
    days = match tie {
      :on(given) => days.intersection(given)
      :from(anchor, route) => days.intersection(route.destinations(possible[anchor]))
    }
  }

  days
}

// The same for spans.
fn Way.subject_span(self, subject: Size, spans: [Span]) -> Span {
  claim every timeline: List<Day> {
    if fits_spans(timeline, spans) and @is_true(subject, timeline) { result.has(timeline[subject]) }
  }

  var span = spans[subject]
  for tie in @ties {
    span = match tie {
      :on(given) => given.intersection(Days.of([span])).hull()
      :from(anchor, route) => span.intersection(route.destination_bounds(spans[anchor]))
    }
  }

  span
}

// Returns those of an anchor's possible days from which this way leads to `subject_days`.
fn Way.anchor_days(self, anchor: Size, subject_days: Days, possible: [Days]) -> Days {
  claim anchor < possible.size and every day: Day {
    if result.has(day) { possible[anchor].has(day) }
  }

  claim every timeline: List<Day>, subject: Size {
    if fits(timeline, possible)
        and @is_true(subject, timeline)
        and subject_days.has(timeline[subject]) {
      result.has(timeline[anchor])
    }
  }

  var days = possible[anchor]
  if subject_days.is_empty() { return Days.of([]) }

  for tie in @ties {
    if tie is :from(other, route) and other == anchor {
      days = days.intersection(route.origins(subject_days))
    }
  }

  days
}

// The same for spans.
fn Way.anchor_span(self, anchor: Size, subject_span: Span, spans: [Span]) -> Span {
  claim every timeline: List<Day>, subject: Size {
    if fits_spans(timeline, spans)
        and @is_true(subject, timeline)
        and subject_span.has(timeline[subject]) {
      result.has(timeline[anchor])
    }
  }

  var span = spans[anchor]
  for tie in @ties {
    if tie is :from(other, route) and other == anchor {
      span = span.intersection(route.origin_bounds(subject_span))
    }
  }

  span
}

// Takes away the days that this fact rules out, and returns the landmarks that lost any.
pub fn Fact.narrow(self, edit possible: [Days]) -> List<Size> {
  claim is_narrower(possible, old possible)
  claim every timeline: List<Day> {
    if fits(timeline, old possible) and @is_true(timeline) { fits(timeline, possible) }
  }

  by_way = @ways.map(way => way.subject_days(@subject, possible))
  subject_days = Days.union_of(by_way)

  var narrowed = List<Size>()
  if subject_days != possible[@subject] { narrowed.push(@subject) }
  possible[@subject] = subject_days

  for anchor in @common_anchors(by_way) {
    anchor_days = Days.union_of(
      List.filled_by(@ways.size, at => @ways[at].anchor_days(anchor, by_way[at], possible))
    )

    if anchor_days != possible[anchor] { narrowed.push(anchor) }
    possible[anchor] = anchor_days
  }

  narrowed
}

// Returns what `narrow` would leave of one landmark, as far as the spans show.
pub fn Fact.narrowed_span(self, landmark: Size, spans: [Span]) -> Span {
  claim every timeline: List<Day> {
    if fits_spans(timeline, spans) and @is_true(timeline) and landmark < spans.size {
      result.has(timeline[landmark])
    }
  }

  var span = no_days
  for way in @ways {
    subject_span = way.subject_span(@subject, spans)
    if landmark == @subject {
      span = span.hull(subject_span)
    } else if not subject_span.is_empty() {
      span = span.hull(way.anchor_span(landmark, subject_span, spans))
    }
  }

  span
}

// What's known of a subject only limits an anchor if there's no way left that does without it.
// `by_way` has the subject's days in each way.
fn Fact.common_anchors(self, by_way: [Days]) -> List<Size> {
  first = by_way.find_where(days => not days.is_empty()) else return []
  var anchors = @ways[first].ties.filter_map(tie => tie.anchor())
  for at, way in @ways {
    if not by_way[at].is_empty() { anchors.retain(anchor => way.has_anchor(anchor)) }
  }

  anchors
}
