// Works out the days that each landmark could be on, from what's stated about them.
//
// Landmarks are numbered from 0. A timeline is a list that gives each of them one day.

import ../dates/days { Day, Days, Span }
import ../dates/routes { Route, leads }
import ./circles

// One reading of what's stated about a landmark: it's on some days, or a route leads to it from
// another landmark, its anchor.
pub type Way = on(Days) | from(Size, Route)

// A fact holds if any one of its ways does. `line` is the statement that it came from.
pub data Fact { line: Int, subject: Size, ways: List<Way> }

pub fn Way.anchor(self) -> Size? {
  if self is :from(anchor, _) { anchor } else { none }
}

pub fn Fact.landmarks(self) -> List<Size> { [@subject] + @ways.filter_map(way => way.anchor()) }

pub spec fn Way.is_true(self, subject: Size, timeline: [Day]) -> Bool {
  subject < timeline.size and match self {
    :on(days) => days.has(timeline[subject])
    :from(anchor, route) =>
      anchor < timeline.size and leads(route.moves, timeline[anchor], timeline[subject])
  }
}

pub spec fn Fact.is_true(self, timeline: [Day]) -> Bool {
  any way in @ways { way.is_true(@subject, timeline) }
}

pub spec fn all_true(facts: [Fact], timeline: [Day]) -> Bool {
  every fact in facts { fact.is_true(timeline) }
}

// Whether each landmark's day is one of its possible days.
pub spec fn fits(timeline: [Day], possible: [Days]) -> Bool {
  timeline.size == possible.size and every at in 0..possible.size { possible[at].has(timeline[at]) }
}

pub spec fn is_narrower(now: [Days], before: [Days]) -> Bool {
  now.size == before.size and every at in 0..now.size {
    every day: Day {
      if now[at].has(day) { before[at].has(day) }
    }
  }
}

pub fn Fact.holds(self, timeline: [Day]) -> Bool {
  claim result == @is_true(timeline)

  @ways.any(way => match way {
    :on(days) => days.has(timeline[@subject])
    :from(anchor, route) => {
      start = Days.of([Span { first: timeline[anchor], last: timeline[anchor] }])
      route.destinations(start).has(timeline[@subject])
    }
  })
}

// Returns the days that the subject could be on in this way.
fn Way.days(self, possible: [Days]) -> Days {
  claim every timeline: List<Day>, subject: Size {
    if fits(timeline, possible) and @is_true(subject, timeline) { result.has(timeline[subject]) }
  }

  match self {
    :on(days) => days
    :from(anchor, route) => route.destinations(possible[anchor])
  }
}

// Takes away the days that this fact rules out, and returns the landmarks that lost any.
fn Fact.narrow(self, edit possible: [Days]) -> List<Size> {
  claim is_narrower(possible, old possible)
  claim every timeline: List<Day> {
    if fits(timeline, old possible) and @is_true(timeline) { fits(timeline, possible) }
  }

  var subject_days = Days.of([]), open_ways = List<Way>()
  for at, way in @ways {
    invariant every day: Day {
      if subject_days.has(day) { @subject < possible.size and possible[@subject].has(day) }
    }

    invariant every done in @ways[..at], timeline: List<Day> {
      if fits(timeline, possible) and done.is_true(@subject, timeline) {
        subject_days.has(timeline[@subject]) and open_ways.has(done)
      }
    }

    days = way.days(possible).intersection(possible[@subject])
    if days.is_empty() { continue }
    subject_days = subject_days.union(days)
    open_ways.push(way)
  }

  var narrowed = List<Size>()
  if subject_days != possible[@subject] { narrowed.push(@subject) }
  possible[@subject] = subject_days

  (anchor, origins) = common_anchor(open_ways, subject_days) else return narrowed
  anchor_days = origins.intersection(possible[anchor])
  if anchor_days != possible[anchor] { narrowed.push(anchor) }
  possible[anchor] = anchor_days
  narrowed
}

// What's known of a subject only limits an anchor if there's no way that does without it. Returns
// that anchor, and the days from which some way leads to `subject_days`.
fn common_anchor(ways: [Way], subject_days: Days) -> (Size, Days)? {
  claim if result is some((anchor, origins)) {
    every way in ways, timeline: List<Day>, subject: Size {
      if way.is_true(subject, timeline) and subject_days.has(timeline[subject]) {
        anchor < timeline.size and origins.has(timeline[anchor])
      }
    }
  }

  anchor = try ways.first()?.anchor()
  var origins = Days.of([])
  for way in ways {
    :from(other, route) = way else return none
    if other != anchor { return none }
    origins = origins.union(route.origins(subject_days))
  }

  (anchor, origins)
}

pub type Network {
  pub readonly facts: List<Fact>,
  // For each landmark, the facts that mention it.
  mentions: List<List<Size>>,
}

pub fn Network.new(landmark_count: Size, take facts: List<Fact>) -> Network {
  claim result.facts == old facts

  var mentions = List.filled(landmark_count, List<Size>())
  for index, fact in facts {
    for landmark in fact.landmarks() { mentions[landmark].push(index) }
  }

  Network { facts, mentions }
}

// The ways may only have anchors that the fact began with.
pub fn Network.set_ways(edit self, index: Size, take ways: List<Way>) { @facts[index].ways = ways }

// Applies the facts until none rules out any more days. Returns false if a landmark has none left.
// `is_due` marks the facts that may have something to rule out. Each time that a fact narrows a
// landmark, `on_narrowed` gets the two of them.
pub fn Network.narrow(
  self,
  edit possible: [Days],
  take is_due: List<Bool>,
  on_narrowed: fn(Size, Size),
) -> Bool {
  // No day is ruled out that a landmark could really have been on.
  claim every timeline: List<Day> {
    if fits(timeline, old possible) and all_true(@facts, timeline) {
      result and fits(timeline, possible)
    }
  }

  claim is_narrower(possible, old possible)

  var turns = List<Size>(), passes = 0, next_look = 0, recent = Set<(Size, Size)>()
  while is_due.has(true) {
    invariant every timeline: List<Day> {
      if fits(timeline, old possible) and all_true(@facts, timeline) { fits(timeline, possible) }
    }

    if not turns.any(index => is_due[index]) {
      turns = List.filled_by(@facts.size, index => Size(index))
      (passes, next_look) = (0, 8)
      recent.clear()
    }

    for index in turns {
      if not is_due[index] { continue }
      is_due[index] = false
      for landmark in @facts[index].narrow(edit possible) {
        on_narrowed(index, landmark)
        if possible[landmark].is_empty() { return false }
        _ = recent.add((index, landmark))
        for other in @mentions[landmark] { is_due[other] = true }
      }
    }

    // Passes go each way in turn, so that both ends of a long chain are heard in two of them.
    turns.reverse()
    passes += 1

    // Facts that narrow one another may take away just a day in each pass, so all the others wait
    // until they've finished. A longer circle takes more passes to show.
    if passes == next_look {
      circling = circles.among(@mentions.size, @facts, recent)
      if not circling.is_empty() { turns = circling }
      recent.clear()
      next_look *= 2
    }
  }

  true
}
