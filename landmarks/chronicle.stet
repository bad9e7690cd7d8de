// What a vocabulary establishes about its landmarks.

import ../dates/days { Days }
import ./facts { Fact, Network }
import ./search

// The lines of statements that can't all be true, in order.
pub data Conflict { lines: List<Int> }

pub type Chronicle {
  // For each landmark, the days that it could be on.
  pub readonly possible: List<Days>,
}

pub fn Chronicle.new(landmark_count: Size, facts: [Fact], covered: Days) -> Chronicle {
  if search.find_conflict(landmark_count, facts, covered) is some(lines) {
    fail Conflict { lines: lines.keys().sorted() }
  }

  // The search's choices aren't kept, since they're only one of the ways that things could be.
  var possible = List.filled(landmark_count, covered)
  network = Network(landmark_count, facts)
  if not network.narrow(edit possible, List.filled(facts.size, true), (_, _) => {}) {
    panic("narrowing keeps the timeline that the search found")
  }

  Chronicle { possible }
}
