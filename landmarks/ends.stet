// Narrows landmarks by just their first and last days.
//
// Facts that go round in a circle may take away just a day in each pass, and a pass that lists a
// season in every year is slow. A pass over the ends costs the same however many years there are.
// It only takes away days that those passes would, so the landmarks end up with the same ones.

import ../dates/days { Day, Days, Span, no_days }
import ./facts { Fact, Way, all_true, fits, is_narrower }

spec fn lies_in(timeline: [Day], spans: [Span]) -> Bool {
  timeline.size == spans.size and every at in 0..spans.size { spans[at].has(timeline[at]) }
}

// Each of `turns` is the position of a fact, and a landmark for it to narrow. They're taken again
// and again until none moves an end, or a landmark has no day. `on_narrowed` gets each that does.
pub fn narrow(
  facts: [Fact],
  turns: [(Size, Size)],
  edit possible: [Days],
  on_narrowed: fn(Size, Size),
) {
  claim is_narrower(possible, old possible)
  claim every timeline: List<Day> {
    if fits(timeline, old possible) and all_true(facts, timeline) { fits(timeline, possible) }
  }

  for landmark, span in settled(facts, turns, possible.map(days => days.hull()), on_narrowed) {
    possible[landmark] = possible[landmark].intersection(Days.of([span]))
  }
}

fn settled(
  facts: [Fact],
  turns: [(Size, Size)],
  take spans: List<Span>,
  on_narrowed: fn(Size, Size),
) -> List<Span> {
  claim result.size == (old spans).size
  claim every timeline: List<Day> {
    if lies_in(timeline, old spans) and all_true(facts, timeline) { lies_in(timeline, result) }
  }

  var has_moved = true
  while has_moved {
    has_moved = false
    for (index, landmark) in turns {
      span = by_fact(facts[index], landmark, spans)
      if span == spans[landmark] { continue }
      spans[landmark] = span
      on_narrowed(index, landmark)
      if span.is_empty() { return spans }
      has_moved = true
    }
  }

  spans
}

// Returns what the fact leaves of a landmark's span.
fn by_fact(fact: Fact, landmark: Size, spans: [Span]) -> Span {
  claim every timeline: List<Day> {
    if lies_in(timeline, spans) and fact.is_true(timeline) and landmark < spans.size {
      result.has(timeline[landmark])
    }
  }

  var span = no_days
  for way in fact.ways {
    subject_span = of_subject(way, fact.subject, spans)
    if landmark == fact.subject {
      span = span.hull(subject_span)
    } else if not subject_span.is_empty() {
      span = span.hull(of_anchor(way, landmark, subject_span, spans))
    }
  }

  span
}

fn of_subject(way: Way, subject: Size, spans: [Span]) -> Span {
  claim every timeline: List<Day> {
    if lies_in(timeline, spans) and way.is_true(subject, timeline) { result.has(timeline[subject]) }
  }

  var span = spans[subject]
  for tie in way.ties {
    span = match tie {
      :on(given) => given.intersection(Days.of([span])).hull()
      :from(anchor, route) => span.intersection(route.destination_bounds(spans[anchor]))
    }
  }

  span
}

fn of_anchor(way: Way, anchor: Size, subject_span: Span, spans: [Span]) -> Span {
  claim every timeline: List<Day>, subject: Size {
    if lies_in(timeline, spans)
        and way.is_true(subject, timeline)
        and subject_span.has(timeline[subject]) {
      result.has(timeline[anchor])
    }
  }

  var span = spans[anchor]
  for tie in way.ties {
    if tie is :from(other, route) and other == anchor {
      span = span.intersection(route.origin_bounds(subject_span))
    }
  }

  span
}
