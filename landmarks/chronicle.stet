// What a vocabulary establishes about its landmarks.

import ../dates/days { Days }
import ./facts { Fact, Network }
import ./search

// The lines of statements that can't all be true, in order.
pub data Conflict { lines: List<Int> }

pub type Chronicle {
  // For each landmark, the days that it could be on.
  pub readonly possible: List<Days>,
  // For each landmark, the facts that ruled out some of its days.
  narrowed_by: List<Set<Size>>,
  facts: List<Fact>,
}

pub fn Chronicle.new(landmark_count: Size, facts: [Fact], covered: Days) -> Chronicle {
  if search.find_conflict(landmark_count, facts, covered) is some(lines) {
    fail Conflict { lines: lines.keys().sorted() }
  }

  // The search's choices aren't kept, since they're only one of the ways that things could be.
  var possible = List.filled(landmark_count, covered)
  var narrowed_by = List.filled(landmark_count, Set<Size>())
  is_possible = Network(landmark_count, facts)
    .narrow(edit possible, List.filled(facts.size, true), (fact, landmark) => {
      _ = narrowed_by[landmark].add(fact)
    })

  if not is_possible { panic("narrowing keeps the timeline that the search found") }
  Chronicle { possible, narrowed_by, facts }
}

// Returns the lines that a landmark's days rest on: first those that narrowed it, then those that
// narrowed the other landmarks in them, and so on.
pub fn Chronicle.evidence(self, landmark: Size) -> Set<Int> {
  var lines = Set<Int>(), seen = Set.of([landmark]), pending = Deque<Size>()
  pending.push_back(landmark)
  while pending.pop_front() is some(next) {
    for index in @narrowed_by[next] {
      _ = lines.add(@facts[index].line)
      for other in @facts[index].landmarks() {
        if seen.add(other) { pending.push_back(other) }
      }
    }
  }

  lines
}
