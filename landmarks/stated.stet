// Turns a vocabulary's `landmark` and `order` statements into facts.

import ../dates/days { Day, Days }
import ../dates/routes { Route, leads }
import ../language/lexicon { Lexicon }
import ../language/phrases { Grammar }
import ../language/statements { Entry }
import ./facts { Fact, Tie, Way, all_true }

// Whether a statement is true of a timeline. Only `landmark` and `order` statements can be false.
pub spec fn is_true(entry: Entry, grammar: Grammar, timeline: [Day]) -> Bool {
  opaque
  match (entry.keyword, entry.value) {
    (:order, _) => is_in_order(entry, grammar.lexicon, timeline)
    (:landmark, some(phrase)) => subject_of(entry, grammar.lexicon) returns subject
      and readings_of(phrase, entry, grammar) returns readings
      and is_dated(subject, readings, timeline)
    else => true
  }
}

// Any reading will do, but one with a route from the landmark itself only if they all have one.
pub spec fn is_dated(subject: Size, readings: [List<Route>], timeline: [Day]) -> Bool {
  has_other = any routes in readings { not starts_from(subject, routes) }
  subject < timeline.size and any routes in readings {
    not (has_other and starts_from(subject, routes))
      and reaches(routes, timeline, timeline[subject])
  }
}

pub spec fn starts_from(landmark: Size, routes: [Route]) -> Bool {
  any route in routes { route.start == :landmark(landmark) }
}

// Whether all of a reading's routes lead to `day`, in one and the same timeline.
pub spec fn reaches(routes: [Route], timeline: [Day], day: Day) -> Bool {
  every route in routes { route_reaches(route, timeline, day) }
}

// Whether a route leads to `day`, from a period or from its landmark's day in the timeline.
pub spec fn route_reaches(route: Route, timeline: [Day], day: Day) -> Bool {
  match route.start {
    :issue => false
    :fixed(period) => any from: Day { period.span().has(from) and leads(route.moves, from, day) }
    :landmark(anchor) => anchor < timeline.size and leads(route.moves, timeline[anchor], day)
  }
}

pub spec fn is_in_order(entry: Entry, lexicon: Lexicon, timeline: [Day]) -> Bool {
  ordered_landmarks(entry, lexicon) returns landmarks and every at in 1..landmarks.size {
    landmarks[at - 1] < timeline.size
      and landmarks[at] < timeline.size
      and timeline[landmarks[at - 1]] < timeline[landmarks[at]]
  }
}

pub spec fn breaks_fact(timeline: [Day], line: Int, facts: [Fact]) -> Bool {
  any fact in facts { fact.line == line and not fact.is_true(timeline) }
}

pub spec fn breaks_statement(
  timeline: [Day],
  line: Int,
  entries: [Entry],
  grammar: Grammar,
) -> Bool {
  any entry in entries {
    entry.statement.line == line and not is_true(entry, grammar, timeline)
  }
}

pub fn read(entries: [Entry], grammar: Grammar) -> List<Fact> {
  // The facts of each line say just what's stated on it, no more and no less.
  claim if succeeds {
    every timeline: List<Day>, line: Int {
      breaks_fact(timeline, line, result) == breaks_statement(timeline, line, entries, grammar)
    }
  }

  var facts = List<Fact>()
  for entry in entries { facts.append(facts_of(entry, grammar)) }

  // With plain dates first, the other facts start from a few days and not from every year.
  facts.sort_by(fact => fact.landmarks().size > 1)
  facts
}

fn facts_of(entry: Entry, grammar: Grammar) -> List<Fact> {
  claim if succeeds {
    every fact in result { fact.line == entry.statement.line }
  }

  claim if succeeds {
    every timeline: List<Day> {
      all_true(result, timeline) == is_true(entry, grammar, timeline)
    }
  }

  if entry.keyword is :order { return order_facts(entry, grammar.lexicon) }
  if entry.keyword is :landmark and entry.value is some(phrase) {
    return [date_fact(entry, phrase, grammar)]
  }

  []
}

fn subject_of(entry: Entry, lexicon: Lexicon) -> Size { lexicon.landmarks[lexicon.names(entry)[0]] }

fn readings_of(phrase: Str, entry: Entry, grammar: Grammar) -> List<List<Route>> {
  claim fails == grammar.parse(phrase).is_empty()
  claim if succeeds {
    result == grammar.parse(phrase).map(parse => parse.last.routes)
  }

  readings = grammar.parse(phrase).map(parse => parse.last.routes)
  if readings.is_empty() {
    fail entry.mistake("the vocabulary has no way to read \"{phrase}\"")
  }

  readings
}

fn date_fact(entry: Entry, phrase: Str, grammar: Grammar) -> Fact {
  claim if succeeds { result.line == entry.statement.line }
  claim if succeeds {
    subject_of(entry, grammar.lexicon) returns subject
      and readings_of(phrase, entry, grammar) returns readings
      and every timeline: List<Day> {
        result.is_true(timeline) == is_dated(subject, readings, timeline)
      }
  }

  subject = subject_of(entry, grammar.lexicon)
  var readings = readings_of(phrase, entry, grammar)
  if readings.any(routes => routes.any(route => route.start is :issue)) {
    fail entry.mistake("a landmark has no issue to count from, so write that date out")
  }

  // "landmark the harvest of 1921 = the harvest of 1921" would otherwise be true of any day.
  if readings.any(routes => not counts_from(subject, routes)) {
    readings.retain(routes => not counts_from(subject, routes))
  }

  Fact { line: entry.statement.line, subject, ways: ways_of(readings) }
}

fn counts_from(landmark: Size, routes: [Route]) -> Bool {
  claim result == starts_from(landmark, routes)

  routes.any(route => route.start == :landmark(landmark))
}

// The readings that name no landmark become one way between them.
fn ways_of(readings: [List<Route>]) -> List<Way> {
  claim every timeline: List<Day>, subject: Size {
    if subject < timeline.size {
      (any way in result { way.is_true(subject, timeline) })
        == any routes in readings { reaches(routes, timeline, timeline[subject]) }
    }
  }

  var ways = List<Way>(), days = Days.of([])
  for at, routes in readings {
    invariant every timeline: List<Day>, subject: Size {
      if subject < timeline.size {
        (days.has(timeline[subject]) or any way in ways { way.is_true(subject, timeline) })
          == any done in readings[..at] { reaches(done, timeline, timeline[subject]) }
      }
    }

    way = way_of(routes)
    if way.ties is [:on(given)] { days = days.union(given) } else { ways.push(way) }
  }

  if not days.is_empty() { ways.push(Way { ties: [:on(days)] }) }
  ways
}

// The routes that start from a written date or a period become one tie between them.
fn way_of(routes: [Route]) -> Way {
  claim every timeline: List<Day>, subject: Size {
    if subject < timeline.size {
      result.is_true(subject, timeline) == reaches(routes, timeline, timeline[subject])
    }
  }

  var ties = List<Tie>(), days: Days? = none
  for at, route in routes {
    invariant every timeline: List<Day>, subject: Size {
      if subject < timeline.size {
        ((days is not some(given) or given.has(timeline[subject]))
            and every tie in ties { tie.is_true(subject, timeline) })
          == reaches(routes[..at], timeline, timeline[subject])
      }
    }

    match route.start {
      :issue => panic("a date that counts from the issue was refused")
      :fixed(period) => {
        reached = route.destinations(period.days())
        days = if days is some(so_far) { so_far.intersection(reached) } else { reached }
      }
      :landmark(anchor) => ties.push(:from(anchor, route))
    }
  }

  if days is some(given) { ties.push(:on(given)) }
  Way { ties }
}

fn ordered_landmarks(entry: Entry, lexicon: Lexicon) -> List<Size> {
  // No name is passed over.
  claim if succeeds { result.size == entry.subject.parts('<').size }

  names = entry.subject.split('<').list()
  if names.size < 2 or entry.value is not none {
    fail entry.mistake("expected landmarks from earliest to latest, as in: order fire < flood")
  }

  names.map(name => landmark_named(name.trim(), entry, lexicon))
}

fn order_facts(entry: Entry, lexicon: Lexicon) -> List<Fact> {
  claim if succeeds {
    every fact in result { fact.line == entry.statement.line }
  }

  claim if succeeds {
    every timeline: List<Day> {
      all_true(result, timeline) == is_in_order(entry, lexicon, timeline)
    }
  }

  landmarks = ordered_landmarks(entry, lexicon)
  List.filled_by(landmarks.size - 1, at => {
    after = Route { start: :landmark(landmarks[at]) }.then(:after)
    Fact {
      line: entry.statement.line,
      subject: landmarks[at + 1],
      ways: [Way { ties: [:from(landmarks[at], after)] }],
    }
  })
}

fn landmark_named(name: Str, entry: Entry, lexicon: Lexicon) -> Size {
  var found = List<Size>()
  for term in lexicon.starts.named(lexicon.words(name)) {
    if term.value is :landmark(landmark) { found.push_unique(landmark) }
  }

  match found {
    [landmark] => landmark
    [] => fail entry.mistake("no landmark is named \"{name}\"")
    else =>
      fail entry.mistake("several landmarks are named \"{name}\", so use the first name of one")
  }
}
