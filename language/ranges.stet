// Finds ranges whose ends have rules of their own, such as "late 1923 to the spring of 1925".

import ../dates/calendar { Period, first_tick, last_tick, ticks_per_year }
import ../dates/days { Days }
import ../dates/routes { Operation, Route }
import ./matching { Focus, Match, Matcher }
import ./parses { Parse }
import ./statements { Statement }
import ./wording { Run }
import ./written { Bound, Years }

// Finds the ranges in one phrase.
pub type RangeFinder {
  matcher: read Matcher,
  // What each run could mean as an end. Its parses wouldn't do, since the '05 of "1995 to early
  // '05" has a meaning there that it doesn't have alone.
  ends: Map<Focus, List<End>> = Map(),
}

pub fn RangeFinder.new(matcher: Matcher) -> RangeFinder { RangeFinder { matcher } }

// Returns none unless the words are two ends that are joined as a range, each of them a written
// date or a part or a season of one. Even then there may be no parse, as for "late 1925 to 1923".
pub fn RangeFinder.parses(edit self, run: Run, text: Str) -> List<Parse>? {
  var found = List<Parse>(), is_range = false
  for (left, right) in cuts(run, @matcher.wording.words_of(run)) {
    if not (@is_end(left) and @is_end(right)) { continue }
    is_range = true
    for from in @ends[left] {
      found.append(
        @ends[right].filter_map(to => join(from, to, text, @matcher.lexicon.years.value))
      )
    }
  }

  if is_range { found } else { none }
}

// Returns each way to cut a run, which has these words, into two ends. Each needs a year in it.
fn cuts(run: Run, words: [Text]) -> List<(Focus, Focus)> {
  first = words.find_where(word => written.begins_with_year(word)) else return []
  last = words.find_last_where(word => written.begins_with_year(word)) else return []

  var found = List<(Focus, Focus)>()
  for joint in first + 1..last {
    start = written.range_start(words, joint) else continue
    left = Run { from: run.from + start, to: run.from + joint }
    right = Run { from: left.to + 1, to: run.to }
    found.push((Focus { run: left }, Focus { run: right }))
  }

  found
}

fn RangeFinder.is_end(edit self, outer: Focus) -> Bool {
  if @ends.get(outer) is some(known) { return not known.is_empty() }

  for (focus, matches) in @matcher.inside_out(outer, @ends) {
    @ends[focus] = @meanings(focus.run, matches)
  }

  not @ends[outer].is_empty()
}

// The date in each of the matches has to have been examined.
fn RangeFinder.meanings(self, run: Run, matches: [Match]) -> List<End> {
  var found = written.bounds(@matcher.wording.words_of(run)).map(date => End(date))
  for each in matches {
    inner = @matcher.only_date(each, none) else continue
    rule = @matcher.rules[each.rule]
    (steps, statements) = (rule.operations(each.filling), rule.statements + each.definitions)
    for end in @ends[inner] {
      if each.needs_plain_date and not end.is_plain() { continue }
      if end.then(steps, statements) is some(next) { found.push(next) }
    }
  }

  distinct(found)
}

// One meaning of a range's end: a written date, and the parts and seasons that were taken of it.
type End {
  date: Bound,
  route: Route,
  first_step: Operation? = none,
  statements: List<Statement> = [],
}

fn End.new(date: Bound) -> End { End { date, route: Route { start: :fixed(date.period) } } }

// Whether it's just the written date, with no rule around it.
fn End.is_plain(self) -> Bool { @statements.is_empty() }

// Returns none if a rule with these steps can't be in an end.
fn End.then(self, steps: [Operation], statements: [Statement]) -> End? {
  var end = copy self
  for step in steps {
    if step.kind() is :move { return none }
    end.route = end.route.then(step)
    end.first_step = end.first_step else step
  }

  for statement in statements { end.statements.push_unique(statement) }
  end
}

// Keeps the first of the ends that would make the same ranges.
fn distinct(take ends: List<End>) -> List<End> {
  var seen = Set<(Bound, Route, Operation?)>()
  ends.retain(end => seen.add((end.date, end.route, end.first_step)))
  ends
}

// Two plain ends are left to written.periods.
fn join(from: End, to: End, words: Str, years: Years) -> Parse? {
  if from.is_plain() and to.is_plain() { return none }
  if written.range(from.date, to.date, years) is none or is_one_season(from, to) { return none }

  first = (try from.days().spans.first()).first
  last = (try to.days().spans.last()).last
  if last < first { return none }

  period = Period { first: first_tick(first), last: last_tick(last) }
  statements = Set.of(from.statements + to.statements).keys()
  Parse {
    ..Parse(:fixed(period), words, :written_date, statements),
    end_routes: (from.route.finished(), to.route.finished()),
  }
}

// "The winter of 1923 to 1924" names the two years of one winter.
fn is_one_season(from: End, to: End) -> Bool {
  from.first_step is some(:same(season))
    and season.last >= ticks_per_year
    and from.date.period.size() == ticks_per_year
    and to.date.period == from.date.period.in_year(1)
    and to.is_plain()
}

fn End.days(self) -> Days {
  :fixed(period) = @route.start else panic("a route keeps its kind of start")
  @route.destinations(period.days())
}
