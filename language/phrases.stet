// Finds every way to read a phrase.
//
// A rule has at most one {when} or {date}, so a reading is a name or a date with rules wrapped
// around it. Each run of words is examined once, however many rules lead to it.

import ../dates/routes { Route }
import ./lexicon { Lexicon, Term, Terms }
import ./rules { Filling, Piece, Rule, Slot }
import ./statements { Entry, Statement }
import ./written

pub data Grammar { lexicon: Lexicon, rules: List<Rule> }

pub fn Grammar.new(entries: [Entry]) -> Grammar {
  lexicon = Lexicon(entries)
  rules = entries.filter(entry => entry.keyword is :phrase).map(entry => Rule(entry, lexicon))
  Grammar { lexicon, rules }
}

pub type Source = written_date | name | issue_date | rule

// What some of a phrase's words mean, and the statements that say so.
pub data Stage { words: Text, source: Source, statements: List<Statement>, route: Route }

// One way to read a phrase. Each stage builds on the one before, and the last covers all the words.
pub data Parse { earlier: List<Stage>, last: Stage }

// Some of a phrase's words, up to but not including `to`.
data Run { from: Size, to: Size }

// A rule's pattern, matched as far as the word `at`.
data Match {
  rule: Size,
  at: Size,
  inner: Run? = none,
  needs_plain_date: Bool = false,
  filling: Filling = Filling {},
  statements: List<Statement> = [],
}

// Returns one parse for each meaning that the phrase has.
pub fn Grammar.parse(self, phrase: Str) -> List<Parse> {
  words = @lexicon.words(phrase)
  whole = Run { from: 0, to: words.size }

  var matches = Map<Run, List<Match>>(), pending: List<Run> = [whole]
  while pending.pop() is some(run) {
    if matches.has(run) { continue }
    found = @matches(words[..run.to], run.from)
    pending.extend(found.filter_map(each => each.inner))
    matches[run] = found
  }

  // A {when} is shorter than the run that it's in, so its parses are ready in time.
  var parses = Map<Run, List<Parse>>()
  for run in matches.keys().sorted_by(run => run.to - run.from) {
    var found = @simple_parses(words[run.from..run.to])
    text = words[run.from..run.to].join(" ")
    for each in matches[run] {
      inner = if each.inner is some(inner) { parses[inner] } else { [issue_date()] }
      for parse in inner {
        if each.needs_plain_date and parse.last.source is :rule { continue }
        found.push(parse.extended(text, @rules[each.rule], each))
      }
    }

    // Two parts with the same days only differ if a rule goes on to count from them.
    var routes = Set<Route>()
    found.retain(
      parse => routes.add(if run == whole { parse.last.route.finished() } else { parse.last.route })
    )
    parses[run] = found
  }

  parses[whole]
}

fn begin(take stage: Stage) -> Parse { Parse { earlier: [], last: stage } }

fn issue_date() -> Parse {
  begin(Stage { words: "", source: :issue_date, statements: [], route: Route { start: :issue } })
}

fn Grammar.simple_parses(self, words: [Text]) -> List<Parse> {
  text = words.join(" ")
  var found = List<Parse>()
  for period in written.periods(words, @lexicon.years.value) {
    route = Route { start: :fixed(period) }
    found.push(begin(Stage { words: text, source: :written_date, statements: [], route }))
  }

  for term in @lexicon.starts.named(words) {
    route = Route { start: term.value }
    found.push(begin(Stage { words: text, source: :name, statements: [term.statement], route }))
  }

  found
}

fn Parse.extended(self, words: Str, rule: Rule, found: Match) -> Parse {
  var route = @last.route
  for operation in rule.operations(found.filling) { route = route.then(operation) }
  Parse {
    earlier: @earlier + [@last],
    last: Stage { words, source: :rule, statements: rule.statements + found.statements, route },
  }
}

// Returns each way that a rule matches all of the words that begin at `from`.
fn Grammar.matches(self, words: [Text], from: Size) -> List<Match> {
  var complete = List<Match>()
  for index, rule in @rules {
    var partial: List<Match> = [Match { rule: index, at: from }]
    for piece in rule.pattern {
      partial = partial.flat_map(each => each.advance(piece, words, @lexicon))
    }

    complete.append(partial.filter(each => each.at == words.size))
  }

  complete
}

// "twenty one to twenty five" is as long as a written number gets.
const longest_written_number = 5

fn Match.advance(self, piece: Piece, words: [Text], lexicon: Lexicon) -> List<Match> {
  rest = words[@at..]
  match piece {
    :words(runs) => runs
      .filter(run => rest.first_items(run.size) == run[..])
      .map(run => Match { ..self, at: @at + run.size })
    :slot(:when | :date) => List.filled_by(rest.size, index => {
      to = @at + index + 1
      Match {
        ..self,
        at: to,
        inner: Run { from: @at, to },
        needs_plain_date: piece is :slot(:date),
      }
    })
    :slot(:season) => @fill(rest, lexicon.seasons, season => Filling { ..@filling, season })
    :slot(:part) => @fill(rest, lexicon.parts, part => Filling { ..@filling, part })
    :slot(:number) => {
      var found = @fill(rest, lexicon.numbers, number => Filling { ..@filling, number })
      for size in 1..=min(rest.size, longest_written_number) {
        number = written.count(rest[..size]) else continue
        found.push(Match { ..self, at: @at + size, filling: Filling { ..@filling, number } })
      }

      found
    }
  }
}

// Returns a match for each meaning of each name that `rest` begins with.
fn Match.fill<T: Plain + Owned>(
  self,
  rest: [Text],
  terms: Terms<T>,
  fill: fn(T) -> Filling,
) -> List<Match> {
  var found = List<Match>()
  for size in 1..=min(rest.size, terms.longest) {
    for term in terms.named(rest[..size]) {
      statements = @statements + [term.statement]
      found.push(Match { ..self, at: @at + size, filling: fill(term.value), statements })
    }
  }

  found
}
