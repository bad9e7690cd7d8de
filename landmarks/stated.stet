// Turns a vocabulary's `landmark` and `order` statements into facts.

import ../dates/days { Day, Days }
import ../dates/routes { Route, leads }
import ../language/lexicon { Lexicon }
import ../language/phrases { Grammar }
import ../language/statements { Entry }
import ./facts { Fact, Way, all_true }

// Whether a statement is true of a timeline. Only `landmark` and `order` statements can be false.
pub spec fn is_true(entry: Entry, grammar: Grammar, timeline: [Day]) -> Bool {
  opaque
  match (entry.keyword, entry.value) {
    (:order, _) => is_in_order(entry, grammar.lexicon, timeline)
    (:landmark, some(phrase)) => subject_of(entry, grammar.lexicon) returns subject
      and readings_of(phrase, entry, grammar) returns readings
      and is_dated(subject, readings, timeline)
    else => true
  }
}

// Any reading will do, but one that dates the landmark from itself only if there's no other kind.
pub spec fn is_dated(subject: Size, readings: [Route], timeline: [Day]) -> Bool {
  has_other = any route in readings { route.start != :landmark(subject) }
  subject < timeline.size and any route in readings {
    not (has_other and route.start == :landmark(subject))
      and reaches(route, timeline, timeline[subject])
  }
}

// Whether a route leads to `day`, from a period or from its landmark's day in the timeline.
pub spec fn reaches(route: Route, timeline: [Day], day: Day) -> Bool {
  match route.start {
    :issue => false
    :fixed(period) => any from: Day { period.span().has(from) and leads(route.moves, from, day) }
    :landmark(anchor) => anchor < timeline.size and leads(route.moves, timeline[anchor], day)
  }
}

pub spec fn is_in_order(entry: Entry, lexicon: Lexicon, timeline: [Day]) -> Bool {
  ordered_landmarks(entry, lexicon) returns landmarks and every at in 1..landmarks.size {
    landmarks[at - 1] < timeline.size
      and landmarks[at] < timeline.size
      and timeline[landmarks[at - 1]] < timeline[landmarks[at]]
  }
}

pub spec fn breaks_fact(timeline: [Day], line: Int, facts: [Fact]) -> Bool {
  any fact in facts { fact.line == line and not fact.is_true(timeline) }
}

pub spec fn breaks_statement(
  timeline: [Day],
  line: Int,
  entries: [Entry],
  grammar: Grammar,
) -> Bool {
  any entry in entries {
    entry.statement.line == line and not is_true(entry, grammar, timeline)
  }
}

pub fn read(entries: [Entry], grammar: Grammar) -> List<Fact> {
  // The facts of each line say just what's stated on it, no more and no less.
  claim if succeeds {
    every timeline: List<Day>, line: Int {
      breaks_fact(timeline, line, result) == breaks_statement(timeline, line, entries, grammar)
    }
  }

  var facts = List<Fact>()
  for entry in entries { facts.append(facts_of(entry, grammar)) }

  // With plain dates first, the other facts start from a few days and not from every year.
  facts.sort_by(fact => fact.landmarks().size > 1)
  facts
}

fn facts_of(entry: Entry, grammar: Grammar) -> List<Fact> {
  claim if succeeds {
    every fact in result { fact.line == entry.statement.line }
  }

  claim if succeeds {
    every timeline: List<Day> {
      all_true(result, timeline) == is_true(entry, grammar, timeline)
    }
  }

  if entry.keyword is :order { return order_facts(entry, grammar.lexicon) }
  if entry.keyword is :landmark and entry.value is some(phrase) {
    return [date_fact(entry, phrase, grammar)]
  }

  []
}

fn subject_of(entry: Entry, lexicon: Lexicon) -> Size { lexicon.landmarks[lexicon.names(entry)[0]] }

fn readings_of(phrase: Str, entry: Entry, grammar: Grammar) -> List<Route> {
  claim fails == grammar.parse(phrase).is_empty()
  claim if succeeds {
    result == grammar.parse(phrase).map(parse => parse.last.route)
  }

  routes = grammar.parse(phrase).map(parse => parse.last.route)
  if routes.is_empty() {
    fail entry.mistake("the vocabulary has no way to read \"{phrase}\"")
  }

  routes
}

fn date_fact(entry: Entry, phrase: Str, grammar: Grammar) -> Fact {
  claim if succeeds { result.line == entry.statement.line }
  claim if succeeds {
    subject_of(entry, grammar.lexicon) returns subject
      and readings_of(phrase, entry, grammar) returns readings
      and every timeline: List<Day> {
        result.is_true(timeline) == is_dated(subject, readings, timeline)
      }
  }

  subject = subject_of(entry, grammar.lexicon)
  var routes = readings_of(phrase, entry, grammar)

  // "landmark the harvest of 1921 = the harvest of 1921" would otherwise be true of any day.
  if routes.any(route => route.start != :landmark(subject)) {
    routes.retain(route => route.start != :landmark(subject))
  }

  Fact { line: entry.statement.line, subject, ways: ways_of(routes, entry) }
}

// The routes that start from a written date or a period become one way between them.
fn ways_of(routes: [Route], entry: Entry) -> List<Way> {
  claim if succeeds {
    every timeline: List<Day>, subject: Size {
      if subject < timeline.size {
        (any way in result { way.is_true(subject, timeline) })
          == any route in routes { reaches(route, timeline, timeline[subject]) }
      }
    }
  }

  var ways = List<Way>(), days = Days.of([])
  for at, route in routes {
    invariant every timeline: List<Day>, subject: Size {
      if subject < timeline.size {
        (days.has(timeline[subject]) or any way in ways { way.is_true(subject, timeline) })
          == any done in routes[..at] { reaches(done, timeline, timeline[subject]) }
      }
    }

    match route.start {
      :issue => fail entry.mistake("a landmark has no issue to count from, so write that date out")
      :fixed(period) => days = days.union(route.destinations(Days.of([period.span()])))
      :landmark(anchor) => ways.push(Way { ties: [:from(anchor, route)] })
    }
  }

  if not days.is_empty() { ways.push(Way { ties: [:on(days)] }) }
  ways
}

fn ordered_landmarks(entry: Entry, lexicon: Lexicon) -> List<Size> {
  // No name is passed over.
  claim if succeeds { result.size == entry.subject.parts('<').size }

  names = entry.subject.split('<').list()
  if names.size < 2 or entry.value is not none {
    fail entry.mistake("expected landmarks from earliest to latest, as in: order fire < flood")
  }

  names.map(name => landmark_named(name.trim(), entry, lexicon))
}

fn order_facts(entry: Entry, lexicon: Lexicon) -> List<Fact> {
  claim if succeeds {
    every fact in result { fact.line == entry.statement.line }
  }

  claim if succeeds {
    every timeline: List<Day> {
      all_true(result, timeline) == is_in_order(entry, lexicon, timeline)
    }
  }

  landmarks = ordered_landmarks(entry, lexicon)
  List.filled_by(landmarks.size - 1, at => {
    after = Route { start: :landmark(landmarks[at]) }.then(:after)
    Fact {
      line: entry.statement.line,
      subject: landmarks[at + 1],
      ways: [Way { ties: [:from(landmarks[at], after)] }],
    }
  })
}

fn landmark_named(name: Str, entry: Entry, lexicon: Lexicon) -> Size {
  var found = List<Size>()
  for term in lexicon.starts.named(lexicon.words(name)) {
    if term.value is :landmark(landmark) { found.push_unique(landmark) }
  }

  match found {
    [landmark] => landmark
    [] => fail entry.mistake("no landmark is named \"{name}\"")
    else =>
      fail entry.mistake("several landmarks are named \"{name}\", so use the first name of one")
  }
}
