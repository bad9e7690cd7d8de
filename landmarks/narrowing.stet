// Works out the days that each landmark could be on, by applying all the facts again and again.

import ../dates/days { Day, Days, Span }
import ./circles
import ./facts { Fact, Way, all_true, fits, fits_spans, is_narrower, is_within }

// `possible` has each landmark's days. If one was left with none, the others may be unfinished.
pub data Narrowed { possible: List<Days>, has_days: Bool }

// Narrows landmarks that could each be on any of the `covered` days. Each time that a fact narrows
// a landmark, `on_narrowed` gets the two of them.
pub fn from_covered(
  landmark_count: Size,
  facts: [Fact],
  covered: Days,
  on_narrowed: fn(Size, Size),
) -> Narrowed {
  claim result.possible.size == landmark_count
  claim every timeline: List<Day> {
    if is_within(timeline, landmark_count, covered) and all_true(facts, timeline) {
      result.has_days and fits(timeline, result.possible)
    }
  }

  var possible = List.filled(landmark_count, covered)
  all_due = List.filled(facts.size, true)
  has_days = Network(landmark_count, facts).narrow(edit possible, all_due, on_narrowed)
  Narrowed { possible, has_days }
}

pub type Network {
  pub readonly facts: List<Fact>,
  // For each landmark, the facts that mention it.
  mentions: List<List<Size>>,
}

pub fn Network.new(landmark_count: Size, take facts: List<Fact>) -> Network {
  claim result.facts == old facts

  var mentions = List.filled(landmark_count, List<Size>())
  for index, fact in facts {
    for landmark in fact.landmarks() { mentions[landmark].push(index) }
  }

  Network { facts, mentions }
}

// The ways may only have anchors that the fact began with.
pub fn Network.set_ways(edit self, index: Size, take ways: List<Way>) { @facts[index].ways = ways }

// A circle that's still going after this many passes has just its spans narrowed.
const slow_passes = 32

// Applies the facts until none rules out any more days. Returns false if a landmark has none left.
// `is_due` marks the facts that may have something to rule out. Each time that a fact narrows a
// landmark, `on_narrowed` gets the two of them.
pub fn Network.narrow(
  self,
  edit possible: [Days],
  take is_due: List<Bool>,
  on_narrowed: fn(Size, Size),
) -> Bool {
  // No day is ruled out that a landmark could really have been on.
  claim every timeline: List<Day> {
    if fits(timeline, old possible) and all_true(@facts, timeline) {
      result and fits(timeline, possible)
    }
  }

  claim is_narrower(possible, old possible)

  var turns = List<Size>(), passes = 0, next_look = 0, recent = Set<(Size, Size)>()
  while is_due.has(true) {
    invariant every timeline: List<Day> {
      if fits(timeline, old possible) and all_true(@facts, timeline) { fits(timeline, possible) }
    }

    if not turns.any(index => is_due[index]) {
      turns = List.filled_by(@facts.size, index => Size(index))
      (passes, next_look) = (0, 8)
      recent.clear()
    }

    for index in turns {
      if not is_due[index] { continue }
      is_due[index] = false
      for landmark in @facts[index].narrow(edit possible) {
        on_narrowed(index, landmark)
        if possible[landmark].is_empty() { return false }
        _ = recent.add((index, landmark))
        for other in @mentions[landmark] { is_due[other] = true }
      }
    }

    // Passes go each way in turn, so that both ends of a long chain are heard in two of them.
    turns.reverse()
    passes += 1

    // Facts that narrow one another may take away just a day in each pass, so all the others wait
    // until they've finished. A longer circle takes more passes to show.
    if passes == next_look {
      circling = circles.among(@mentions.size, @facts, recent)
      if passes >= slow_passes {
        moving = recent.filter(((index, _)) => circling.has(index))
        narrow_spans(@facts, moving.keys(), edit possible, on_narrowed)
        for (_, landmark) in moving {
          if possible[landmark].is_empty() { return false }
          for other in @mentions[landmark] { is_due[other] = true }
        }
      }

      if not circling.is_empty() { turns = circling }
      recent.clear()
      next_look *= 2
    }
  }

  true
}

// Each of `moving` is the position of a fact, and a landmark for it to narrow. They're applied to
// the spans again and again, until none changes or a landmark has no day. That only takes away days
// that plain passes would, so the landmarks end up with the same ones.
fn narrow_spans(
  facts: [Fact],
  moving: [(Size, Size)],
  edit possible: [Days],
  on_narrowed: fn(Size, Size),
) {
  claim is_narrower(possible, old possible)
  claim every timeline: List<Day> {
    if fits(timeline, old possible) and all_true(facts, timeline) { fits(timeline, possible) }
  }

  for landmark, span in settled_spans(
    facts,
    moving,
    possible.map(days => days.hull()),
    on_narrowed,
  ) {
    possible[landmark] = possible[landmark].intersection(Days.of([span]))
  }
}

fn settled_spans(
  facts: [Fact],
  moving: [(Size, Size)],
  take spans: List<Span>,
  on_narrowed: fn(Size, Size),
) -> List<Span> {
  claim result.size == (old spans).size
  claim every timeline: List<Day> {
    if fits_spans(timeline, old spans) and all_true(facts, timeline) {
      fits_spans(timeline, result)
    }
  }

  var has_moved = true
  while has_moved {
    has_moved = false
    for (index, landmark) in moving {
      span = facts[index].narrowed_span(landmark, spans)
      if span == spans[landmark] { continue }
      spans[landmark] = span
      on_narrowed(index, landmark)
      if span.is_empty() { return spans }
      has_moved = true
    }
  }

  spans
}
