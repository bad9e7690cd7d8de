// Works out the days that each landmark could be on, from what's stated about them.
//
// Landmarks are numbered from 0. A timeline is a list that gives each of them one day.

import ../dates/days { Day, Days, Span }
import ../dates/routes { Route }

// One reading of what's stated about a landmark: it's on some days, or a route leads to it from
// another landmark, its anchor.
pub type Way = on(Days) | from(Size, Route)

// A fact holds if any one of its ways does. `line` is the statement that it came from.
pub data Fact { line: Int, subject: Size, ways: List<Way> }

pub fn Way.anchor(self) -> Size? {
  if self is :from(anchor, _) { anchor } else { none }
}

pub fn Fact.landmarks(self) -> List<Size> { [@subject] + @ways.filter_map(way => way.anchor()) }

pub fn Fact.holds(self, timeline: [Day]) -> Bool {
  @ways.any(way => match way {
    :on(days) => days.has(timeline[@subject])
    :from(anchor, route) => {
      start = Days.of([Span { first: timeline[anchor], last: timeline[anchor] }])
      route.destinations(start).has(timeline[@subject])
    }
  })
}

// Returns the days that the subject could be on in this way.
fn Way.days(self, possible: [Days]) -> Days {
  match self {
    :on(days) => days
    :from(anchor, route) => route.destinations(possible[anchor])
  }
}

// Takes away the days that this fact rules out, and returns the landmarks that lost any.
fn Fact.narrow(self, edit possible: [Days]) -> List<Size> {
  var subject_days = Days.of([]), open_ways = List<Way>()
  for way in @ways {
    days = way.days(possible).intersection(possible[@subject])
    if days.is_empty() { continue }
    subject_days = subject_days.union(days)
    open_ways.push(way)
  }

  var narrowed = List<Size>()
  if subject_days != possible[@subject] { narrowed.push(@subject) }
  possible[@subject] = subject_days

  // What's known of the subject only limits an anchor if there's no way that does without it.
  anchor = open_ways.first()?.anchor() else return narrowed
  var origins = Days.of([])
  for way in open_ways {
    :from(other, route) = way else return narrowed
    if other != anchor { return narrowed }
    origins = origins.union(route.origins(subject_days))
  }

  anchor_days = origins.intersection(possible[anchor])
  if anchor_days != possible[anchor] { narrowed.push(anchor) }
  possible[anchor] = anchor_days
  narrowed
}

pub type Network {
  pub readonly facts: List<Fact>,
  // For each landmark, the facts that mention it.
  mentions: List<List<Size>>,
}

pub fn Network.new(landmark_count: Size, take facts: List<Fact>) -> Network {
  var mentions = List.filled(landmark_count, List<Size>())
  for index, fact in facts {
    for landmark in fact.landmarks() { mentions[landmark].push(index) }
  }

  Network { facts, mentions }
}

// The ways may only have anchors that the fact began with.
pub fn Network.set_ways(edit self, index: Size, take ways: List<Way>) { @facts[index].ways = ways }

// Applies the facts until none rules out any more days. Returns false if a landmark has none left.
// `is_due` marks the facts that may have something to rule out. Each time that a fact narrows a
// landmark, `on_narrowed` gets the two of them.
pub fn Network.narrow(
  self,
  edit possible: [Days],
  take is_due: List<Bool>,
  on_narrowed: fn(Size, Size),
) -> Bool {
  // Passes go each way in turn, so that both ends of a long chain are heard in two of them.
  var is_forward = true
  while is_due.has(true) {
    for step in 0..@facts.size {
      index = if is_forward { step } else { @facts.size - 1 - step }
      if not is_due[index] { continue }
      is_due[index] = false
      for landmark in @facts[index].narrow(edit possible) {
        if possible[landmark].is_empty() { return false }
        on_narrowed(index, landmark)
        for other in @mentions[landmark] { is_due[other] = true }
      }
    }

    is_forward = not is_forward
  }

  true
}
