// Decides whether the facts about landmarks can all be true, and finds the conflict if they can't.

import ../dates/days { Day, Days }
import ./circles
import ./facts { Fact, all_true, fits, is_within }
import ./narrowing { Network }

// Whether every timeline goes against something that's stated on these lines.
pub spec fn are_in_conflict(
  lines: Set<Int>,
  landmark_count: Size,
  facts: [Fact],
  covered: Days,
) -> Bool {
  every timeline: List<Day> {
    if is_within(timeline, landmark_count, covered) {
      any fact in facts { lines.has(fact.line) and not fact.is_true(timeline) }
    }
  }
}

// Whether the conflict goes away when any one of these lines is left out.
pub spec fn are_all_needed(
  lines: Set<Int>,
  landmark_count: Size,
  facts: [Fact],
  covered: Days,
) -> Bool {
  every line in lines { is_needed(line, lines, landmark_count, facts, covered) }
}

// Whether some timeline satisfies all of `lines` apart from `line`.
pub spec fn is_needed(
  line: Int,
  lines: Set<Int>,
  landmark_count: Size,
  facts: [Fact],
  covered: Days,
) -> Bool {
  any timeline: List<Day> {
    is_within(timeline, landmark_count, covered) and every fact in facts {
      if lines.has(fact.line) and fact.line != line { fact.is_true(timeline) }
    }
  }
}

pub spec fn is_impossible(landmark_count: Size, facts: [Fact], covered: Days) -> Bool {
  every timeline: List<Day> {
    not (is_within(timeline, landmark_count, covered) and all_true(facts, timeline))
  }
}

// Returns a timeline in which every fact holds, if there's one whose days are all in `covered`.
pub fn find_timeline(landmark_count: Size, facts: [Fact], covered: Days) -> List<Day>? {
  claim if result is some(timeline) {
    is_within(timeline, landmark_count, covered) and all_true(facts, timeline)
  }

  claim if result is none { is_impossible(landmark_count, facts, covered) }

  var search = Search {
    network: Network(landmark_count, facts),
    failures: List.filled(facts.size, 0),
  }

  possible = List.filled(landmark_count, covered)

  search.run(possible, List.filled(facts.size, true), 0)
}

type Search {
  network: Network,
  // For each fact, how often all of its ways have failed.
  failures: List<Int>,
}

// Moves keep days in order. So once narrowing has finished, the earliest days satisfy every fact
// that has one way, whatever ties it has, and the search only has to choose among the others' ways.
fn Search.run(
  edit self,
  take possible: List<Days>,
  take is_due: List<Bool>,
  latest: Size,
) -> List<Day>? {
  spec facts = old @network.facts

  claim @network.facts == facts
  claim if result is some(timeline) { fits(timeline, old possible) and all_true(facts, timeline) }
  claim if result is none {
    every timeline: List<Day> {
      not (fits(timeline, old possible) and all_true(facts, timeline))
    }
  }

  if not @network.narrow(edit possible, is_due, (_, _) => {}) { return none }

  timeline = possible.map(days => days.earliest() else panic("narrowing left a day"))
  broken = @broken_fact(timeline, latest) else return timeline
  index = @most_failed_fact() else broken
  ways = @network.facts[index].ways
  if ways.size < 2 { panic("the earliest days satisfy a fact that has one way") }

  var found: List<Day>? = none
  for at, way in ways {
    invariant every tried in ways[..at], other: List<Day> {
      not (fits(other, possible)
        and all_true(facts, other)
        and tried.is_true(facts[index].subject, other))
    }

    @network.set_ways(index, [way])

    found = @run(copy possible, List.filled_by(@failures.size, other => other == index), index)
    if found is not none { break }
  }

  @network.set_ways(index, ways)
  if found is none { @failures[index] += 1 }
  found
}

// Starts from the latest choice, since the facts just before that probably still hold.
fn Search.broken_fact(self, timeline: [Day], latest: Size) -> Size? {
  claim if result is none { all_true(@network.facts, timeline) }

  facts = @network.facts[..]
  facts[latest..].find_where(fact => not fact.holds(timeline)).map(at => latest + at)
    else facts[..latest].find_where(fact => not fact.holds(timeline))
}

// Facts that have failed before are chosen first. Otherwise a conflict among a few of them would be
// found again under every combination of the choices that have nothing to do with it.
fn Search.most_failed_fact(self) -> Size? {
  var best: Size? = none, most = 0
  for index, failures in @failures {
    if failures > most and @network.facts[index].ways.size > 1 { (best, most) = (index, failures) }
  }

  best
}

// Returns the lines of some statements that can't all be true, although they can if any one of
// them is left out. Returns none if there's no conflict.
pub fn find_conflict(landmark_count: Size, facts: [Fact], covered: Days) -> Set<Int>? {
  claim (result is not none) == is_impossible(landmark_count, facts, covered)
  claim if result is some(lines) { are_in_conflict(lines, landmark_count, facts, covered) }
  claim if result is some(lines) { are_all_needed(lines, landmark_count, facts, covered) }

  circle = whole_statements(circles.suggest(landmark_count, facts), facts)
  if find_timeline(landmark_count, circle, covered) is none {
    return smallest_conflict(landmark_count, circle, covered)
  }

  if find_timeline(landmark_count, facts, covered) is not none { return none }
  likeliest_conflict(landmark_count, facts, covered)
}

// Starts from as few facts as it can. Leaving lines out leaves landmarks undated, and a search
// among many of those is slow.
fn likeliest_conflict(landmark_count: Size, facts: [Fact], covered: Days) -> Set<Int> {
  proved require is_impossible(landmark_count, facts, covered)
  claim are_in_conflict(result, landmark_count, facts, covered)
  claim are_all_needed(result, landmark_count, facts, covered)

  blamed = whole_statements(blame(landmark_count, facts, covered), facts)
  if find_timeline(landmark_count, blamed, covered) is none {
    return smallest_conflict(landmark_count, blamed, covered)
  }

  smallest_conflict(landmark_count, facts, covered)
}

// If narrowing alone leaves a landmark with no day, returns the positions of the facts that led up
// to that, in the order that they were applied.
fn blame(landmark_count: Size, facts: [Fact], covered: Days) -> List<Size> {
  var history = List<(Size, Size)>()
  narrowed = narrowing.from_covered(landmark_count, facts, covered, (fact, landmark) => {
    history.push((fact, landmark))
  })

  if narrowed.has_days { return [] }

  var matters = narrowed.possible.map(days => days.is_empty()), blamed = List<Size>()
  for (index, landmark) in reverse history {
    if not matters[landmark] { continue }
    blamed.push(index)
    for other in facts[index].landmarks() { matters[other] = true }
  }

  blamed.reversed()
}

// Returns the chosen facts, and then the others that come from the same lines.
fn whole_statements(chosen: [Size], facts: [Fact]) -> List<Fact> {
  claim every fact in result { facts.has(fact) }
  claim every kept in result, fact in facts {
    if fact.line == kept.line { result.has(fact) }
  }

  lines = Set.of(chosen.map(index => facts[index].line))
  var indexes = Set.of(chosen)
  for index, fact in facts {
    invariant every kept in indexes { kept < facts.size and lines.has(facts[kept].line) }
    invariant every done in 0..index {
      if lines.has(facts[done].line) { indexes.has(done) }
    }

    if lines.has(fact.line) { _ = indexes.add(index) }
  }

  indexes.keys().map(index => facts[index])
}

// Drops lines in batches that halve in size, and so clears many innocent ones with each search.
fn smallest_conflict(landmark_count: Size, facts: [Fact], covered: Days) -> Set<Int> {
  proved require is_impossible(landmark_count, facts, covered)
  claim are_in_conflict(result, landmark_count, facts, covered)
  claim are_all_needed(result, landmark_count, facts, covered)
  claim every line in result {
    any fact in facts { fact.line == line }
  }

  var suspects = Set.of(facts.map(fact => fact.line)), batch_size = max(suspects.size, 2)
  while batch_size > 1 {
    invariant are_in_conflict(suspects, landmark_count, facts, covered)
    invariant batch_size > 1 or are_all_needed(suspects, landmark_count, facts, covered)

    batch_size = batch_size.ceil_div(2)
    lines = suspects.keys()
    for batch in lines.chunks(batch_size) {
      invariant are_in_conflict(suspects, landmark_count, facts, covered)
      invariant every waiting in _rest.remaining() { waiting.size <= batch_size }
      invariant batch_size > 1 or every line in suspects {
        is_needed(line, suspects, landmark_count, facts, covered)
          or any waiting in _rest.remaining() { waiting.has(line) }
      }

      others = suspects.difference(Set.of(batch))
      remaining = facts.filter(fact => others.has(fact.line))
      if find_timeline(landmark_count, remaining, covered) is none { suspects = others }
    }
  }

  suspects
}
