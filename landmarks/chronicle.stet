// What a vocabulary establishes about its landmarks.

import ../dates/days { Day, Days, Span }
import ../dates/routes { Route, leads }
import ./facts { Fact, all_true, fits, is_within }
import ./narrowing
import ./search { are_all_needed, are_in_conflict, is_impossible }

// The lines of statements that can't all be true.
pub data Conflict { lines: Set<Int> }

pub type Chronicle {
  // For each landmark, the days that it could be on.
  pub readonly possible: List<Days>,
  // For each landmark, the facts that ruled out some of its days.
  narrowed_by: List<Set<Size>>,
  // For each landmark, whether the covered years ruled out some of its days.
  pub readonly is_cut: List<Bool>,
  facts: List<Fact>,
  pub readonly covered: Days,
}
  // Whatever really happened, each landmark's day is among its possible ones.
  claim every timeline: List<Day> {
    if @could_be(timeline) { fits(timeline, @possible) }
  }

// Whether a timeline agrees with all that the vocabulary states.
pub spec fn Chronicle.could_be(self, timeline: [Day]) -> Bool {
  is_within(timeline, @possible.size, @covered) and all_true(@facts, timeline)
}

pub fn Chronicle.new(landmark_count: Size, facts: [Fact], covered: Days) -> Chronicle {
  claim fails == is_impossible(landmark_count, facts, covered)
  claim if fails Conflict(conflict) {
    are_in_conflict(conflict.lines, landmark_count, facts, covered)
      and are_all_needed(conflict.lines, landmark_count, facts, covered)
  }

  claim if succeeds {
    result.facts == facts and result.covered == covered and result.possible.size == landmark_count
  }

  if search.find_conflict(landmark_count, facts, covered) is some(lines) { fail Conflict { lines } }

  // The search's choices aren't kept, since they're only one of the ways that things could be.
  var narrowed_by = List.filled(landmark_count, Set<Size>())
  narrowed = narrowing.from_covered(landmark_count, facts, covered, (fact, landmark) => {
    _ = narrowed_by[landmark].add(fact)
  })

  if not narrowed.has_days { panic("narrowing keeps the timeline that the search found") }
  is_cut = cut_by_years(narrowed.possible, facts, covered)
  Chronicle { possible: narrowed.possible, narrowed_by, is_cut, facts, covered }
}

const days_per_century = 36_525

// Tells which landmarks would have more days if another century were covered on each side. The
// whole calendar would be slow, since it has 10,000 of each season.
fn cut_by_years(possible: [Days], facts: [Fact], covered: Days) -> List<Bool> {
  wider = Days.of(covered.spans.map(span => Span {
    first: span.first - days_per_century,
    last: span.last + days_per_century,
  }))

  uncut = narrowing.from_covered(possible.size, facts, wider, (_, _) => {})
  if not uncut.has_days { panic("wider years keep every timeline") }
  List.filled_by(possible.size, landmark => uncut.possible[landmark] != possible[landmark])
}

// Returns the days that a route could lead to from a landmark.
pub fn Chronicle.follow(self, landmark: Size, route: Route) -> Days {
  // **Uncertainty carries.** Whatever really happened, the date that follows from it is here.
  claim every timeline: List<Day>, day: Day {
    if @could_be(timeline) and leads(route.moves, timeline[landmark], day) { result.has(day) }
  }

  // And no day is here unless it follows from one of the landmark's.
  claim every day: Day {
    if result.has(day) {
      any from: Day {
        @possible[landmark].has(from) and leads(route.moves, from, day)
      }
    }
  }

  route.destinations(@possible[landmark])
}

// Returns the lines that a landmark's days rest on: first those that narrowed it, then those that
// narrowed the other landmarks in them, and so on.
pub fn Chronicle.evidence(self, landmark: Size) -> Set<Int> {
  var lines = Set<Int>(), seen = Set.of([landmark]), pending = Deque<Size>()
  pending.push_back(landmark)
  while pending.pop_front() is some(next) {
    for index in @narrowed_by[next] {
      _ = lines.add(@facts[index].line)
      for other in @facts[index].landmarks() {
        if seen.add(other) { pending.push_back(other) }
      }
    }
  }

  lines
}
