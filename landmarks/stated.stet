// Turns a vocabulary's `landmark` and `order` statements into facts.

import ../dates/days { Days }
import ../dates/routes { Route }
import ../language/lexicon { Lexicon }
import ../language/phrases { Grammar }
import ../language/statements { Entry }
import ./facts { Fact, Way }

pub fn read(entries: [Entry], grammar: Grammar) -> List<Fact> {
  var facts = List<Fact>()
  for entry in entries {
    if entry.keyword is :order { facts.append(order_facts(entry, grammar.lexicon)) }
    if entry.keyword is :landmark and entry.value is some(phrase) {
      facts.push(date_fact(entry, phrase, grammar))
    }
  }

  // With plain dates first, the other facts start from a few days and not from every year.
  facts.sort_by(fact => fact.landmarks().size > 1)
  facts
}

fn date_fact(entry: Entry, phrase: Str, grammar: Grammar) -> Fact {
  subject = grammar.lexicon.landmarks[grammar.lexicon.names(entry)[0]]
  var routes = grammar.parse(phrase).map(parse => parse.last.route)
  if routes.is_empty() {
    fail entry.mistake("the vocabulary has no way to read \"{phrase}\"")
  }

  // "landmark the harvest of 1921 = the harvest of 1921" would otherwise be true of any day.
  if routes.any(route => route.start != :landmark(subject)) {
    routes.retain(route => route.start != :landmark(subject))
  }

  var ways = List<Way>(), days = Days.of([])
  for route in routes {
    match route.start {
      :issue => fail entry.mistake("a landmark has no issue to count from, so write that date out")
      :fixed(period) => days = days.union(route.destinations(Days.of([period.span()])))
      :landmark(anchor) => ways.push(:from(anchor, route))
    }
  }

  if not days.is_empty() { ways.push(:on(days)) }
  Fact { line: entry.statement.line, subject, ways }
}

fn order_facts(entry: Entry, lexicon: Lexicon) -> List<Fact> {
  names = entry.subject.split('<').list()
  if names.size < 2 or entry.value is not none {
    fail entry.mistake("expected landmarks from earliest to latest, as in: order fire < flood")
  }

  landmarks = names.map(name => landmark_named(name.trim(), entry, lexicon))
  List.filled_by(landmarks.size - 1, at => {
    after = Route { start: :landmark(landmarks[at]) }.then(:after)
    Fact {
      line: entry.statement.line,
      subject: landmarks[at + 1],
      ways: [:from(landmarks[at], after)],
    }
  })
}

fn landmark_named(name: Str, entry: Entry, lexicon: Lexicon) -> Size {
  words = lexicon.words(name)
  if lexicon.landmarks.get(words) is some(landmark) { return landmark }

  var found = List<Size>()
  for term in lexicon.starts.named(words) {
    if term.value is :landmark(landmark) { found.push_unique(landmark) }
  }

  match found {
    [landmark] => landmark
    [] => fail entry.mistake("no landmark is named \"{name}\"")
    else =>
      fail entry.mistake("several landmarks are named \"{name}\", so use the first name of one")
  }
}
