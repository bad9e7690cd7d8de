// Works out the days that each landmark could be on, by applying all the facts again and again.
//
// Plain passes over the facts would be enough. But facts that go round in a circle may take away
// just a day in each pass, so there are two shortcuts for them, in `Network.hurry_circles`.

import ../dates/days { Day, Days, Span }
import ./circles
import ./facts { Fact, Way, all_true, fits, fits_spans, is_narrower, is_within }

// `possible` has each landmark's days. If one was left with none, the others may be unfinished.
pub data Narrowed { possible: List<Days>, has_days: Bool }

// Narrows landmarks that could each be on any of the `covered` days. Each time that a fact narrows
// a landmark, `on_narrowed` gets the two of them.
pub fn from_covered(
  landmark_count: Size,
  facts: [Fact],
  covered: Days,
  on_narrowed: fn(Size, Size),
) -> Narrowed {
  claim result.possible.size == landmark_count
  claim every timeline: List<Day> {
    if is_within(timeline, landmark_count, covered) and all_true(facts, timeline) {
      result.has_days and fits(timeline, result.possible)
    }
  }

  var possible = List.filled(landmark_count, covered)
  all_due = List.filled(facts.size, true)
  has_days = Network(landmark_count, facts).narrow(edit possible, all_due, on_narrowed)
  Narrowed { possible, has_days }
}

pub type Network {
  pub readonly facts: List<Fact>,
  // For each landmark, the facts that mention it.
  mentions: List<List<Size>>,
}

pub fn Network.new(landmark_count: Size, take facts: List<Fact>) -> Network {
  claim result.facts == old facts

  var mentions = List.filled(landmark_count, List<Size>())
  for index, fact in facts {
    for landmark in fact.landmarks() { mentions[landmark].push(index) }
  }

  Network { facts, mentions }
}

// The ways may only have anchors that the fact began with.
pub fn Network.set_ways(edit self, index: Size, take ways: List<Way>) { @facts[index].ways = ways }

// Most vocabularies have settled before this many passes, so circles aren't looked for until then.
const first_look = 8

// A circle that's still going after this many passes is narrowed by its spans.
const slow_passes = 32

// Which facts are applied next, and when to look for circles.
type Schedule {
  // For each fact, whether it may have something to rule out.
  is_due: List<Bool>,
  // The facts that a pass goes over, in order.
  turns: List<Size> = [],
  passes: Int = 0,
  next_look: Int = first_look,
  // Each fact that has narrowed a landmark since the last look, with that landmark.
  recent: Set<(Size, Size)> = Set(),
}

// Gives every fact a turn again.
fn Schedule.restart(edit self) {
  @turns = List.filled_by(@is_due.size, index => Size(index))
  @passes = 0
  @next_look = first_look
  @recent.clear()
}

fn Schedule.has_due_turn(self) -> Bool { @turns.any(index => @is_due[index]) }

fn Schedule.make_due(edit self, facts: [Size]) {
  for index in facts { @is_due[index] = true }
}

// Applies the facts until none rules out any more days. Returns false if a landmark has none left.
// `is_due` marks the facts that may have something to rule out. Each time that a fact narrows a
// landmark, `on_narrowed` gets the two of them.
pub fn Network.narrow(
  self,
  edit possible: [Days],
  take is_due: List<Bool>,
  on_narrowed: fn(Size, Size),
) -> Bool {
  // No day is ruled out that a landmark could really have been on.
  claim every timeline: List<Day> {
    if fits(timeline, old possible) and all_true(@facts, timeline) {
      result and fits(timeline, possible)
    }
  }

  claim is_narrower(possible, old possible)

  var schedule = Schedule { is_due }
  while schedule.is_due.has(true) {
    invariant every timeline: List<Day> {
      if fits(timeline, old possible) and all_true(@facts, timeline) { fits(timeline, possible) }
    }

    if not schedule.has_due_turn() { schedule.restart() }
    if not @pass(edit schedule, edit possible, on_narrowed) { return false }
    if schedule.passes != schedule.next_look { continue }
    if not @hurry_circles(edit schedule, edit possible, on_narrowed) { return false }
  }

  true
}

// Applies each fact that has a turn and is due. Returns false if a landmark has no day left.
fn Network.pass(
  self,
  edit schedule: Schedule,
  edit possible: [Days],
  on_narrowed: fn(Size, Size),
) -> Bool {
  claim is_narrower(possible, old possible)
  claim every timeline: List<Day> {
    if fits(timeline, old possible) and all_true(@facts, timeline) {
      result and fits(timeline, possible)
    }
  }

  for turn in 0..schedule.turns.size {
    index = schedule.turns[turn]
    if not schedule.is_due[index] { continue }
    schedule.is_due[index] = false
    for landmark in @facts[index].narrow(edit possible) {
      on_narrowed(index, landmark)
      if possible[landmark].is_empty() { return false }
      _ = schedule.recent.add((index, landmark))
      schedule.make_due(@mentions[landmark])
    }
  }

  // Passes go each way in turn, so that both ends of a long chain are heard in two of them.
  schedule.turns.reverse()
  schedule.passes += 1
  true
}

// Looks for facts that have been narrowing one another, and takes the two shortcuts. Returns false
// if a landmark has no day left.
fn Network.hurry_circles(
  self,
  edit schedule: Schedule,
  edit possible: [Days],
  on_narrowed: fn(Size, Size),
) -> Bool {
  claim is_narrower(possible, old possible)
  claim every timeline: List<Day> {
    if fits(timeline, old possible) and all_true(@facts, timeline) {
      result and fits(timeline, possible)
    }
  }

  circling = circles.among(@mentions.size, @facts, schedule.recent)

  // A pass that lists a season in every year is slow, and one over the spans isn't.
  if schedule.passes >= slow_passes {
    moving = schedule.recent.filter(((index, _)) => circling.has(index)).keys()
    narrow_spans(@facts, moving, edit possible, on_narrowed)
    for (_, landmark) in moving {
      if possible[landmark].is_empty() { return false }
      schedule.make_due(@mentions[landmark])
    }
  }

  // All the other facts wait until these have finished.
  if not circling.is_empty() { schedule.turns = circling }

  // A longer circle takes more passes to show.
  schedule.next_look *= 2
  schedule.recent.clear()
  true
}

// Each of `moving` is the position of a fact, and a landmark for it to narrow. They're applied to
// the spans again and again, until none changes or a landmark has no day. That only takes away days
// that plain passes would, so the landmarks end up with the same ones.
fn narrow_spans(
  facts: [Fact],
  moving: [(Size, Size)],
  edit possible: [Days],
  on_narrowed: fn(Size, Size),
) {
  claim is_narrower(possible, old possible)
  claim every timeline: List<Day> {
    if fits(timeline, old possible) and all_true(facts, timeline) { fits(timeline, possible) }
  }

  for landmark, span in settled_spans(
    facts,
    moving,
    possible.map(days => days.hull()),
    on_narrowed,
  ) {
    possible[landmark] = possible[landmark].intersection(Days.of([span]))
  }
}

fn settled_spans(
  facts: [Fact],
  moving: [(Size, Size)],
  take spans: List<Span>,
  on_narrowed: fn(Size, Size),
) -> List<Span> {
  claim result.size == (old spans).size
  claim every timeline: List<Day> {
    if fits_spans(timeline, old spans) and all_true(facts, timeline) {
      fits_spans(timeline, result)
    }
  }

  var has_moved = true
  while has_moved {
    has_moved = false
    for (index, landmark) in moving {
      span = facts[index].narrowed_span(landmark, spans)
      if span == spans[landmark] { continue }
      spans[landmark] = span
      on_narrowed(index, landmark)
      if span.is_empty() { return spans }
      has_moved = true
    }
  }

  spans
}
