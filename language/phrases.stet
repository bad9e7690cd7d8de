// Finds every way to read a phrase.
//
// A reading is a name or a date with rules wrapped around it, and a rule with an {other} is wrapped
// around two readings. Each run of words is examined once in each of its contexts, however many
// rules lead to it. The date may be a range whose ends have rules of their own, and those are read
// in the same way.

import ../dates/routes { Kind, Operation, Route }
import ./contexts { Context, Kinds }
import ./lexicon { Lexicon, Term, Terms }
import ./ranges { End, Joined }
import ./rules { Filling, Piece, Rule, Slot }
import ./statements { Entry, Statement }
import ./wording { Wording }
import ./written

pub data Grammar { lexicon: Lexicon, rules: List<Rule> }

pub fn Grammar.new(entries: [Entry]) -> Grammar {
  lexicon = Lexicon(entries)
  rules = entries.filter(entry => entry.keyword is :phrase).map(entry => Rule(entry, lexicon))
  Grammar { lexicon, rules }
}

pub type Source = written_date | name | issue_date | rule

// What some of a phrase's words mean, and the statements that say so. It has the days that all of
// its routes lead to. There's one route, unless `and` made it.
pub data Stage { words: Text, source: Source, statements: List<Statement>, routes: List<Route> }

// What each end of a range means.
pub type Ends = (Route, Route)

// One way to read a phrase. Each stage builds on earlier ones, and the last covers all the words.
pub data Parse {
  earlier: List<Stage>,
  last: Stage,
  // Given if it starts from a range that has rules at its ends.
  ends: Ends? = none,
  // If `and` made it, the numbers that its chart gave to its pieces, in order and without repeats.
  pieces: List<Size> = [],
}

// Some ways to read the same words.
data Readings {
  parses: List<Parse> = [],
  // The steps of any of them, or of one that was left out as a repeat. Those from the issue and at
  // a range's ends don't count.
  kinds: Kinds = Kinds {},
}

fn Readings.add(edit self, take more: Readings) {
  if more.parses.is_empty() { return }
  @kinds = @kinds.union(more.kinds)
  @parses.append(take more.parses)
}

// Some of a phrase's words, up to but not including `to`.
data Run {
  from: Size,
  to: Size,
  // Only two-date rules need this. Where none is tried, it's left out, so that the same words
  // aren't examined in several contexts.
  context: Context? = none,
}

// A rule's pattern, matched as far as the word `at`.
data Match {
  rule: Size,
  at: Size,
  // Whether the word before that is one that the pattern spells out, and not a slot's.
  follows_spelled: Bool = false,
  inner: Run? = none,
  other: Run? = none,
  needs_plain_date: Bool = false,
  filling: Filling = Filling {},
  statements: List<Statement> = [],
}

// Returns the {when} or {date} of a rule that has no {other}. `run` is what the rule matched.
fn Match.only_date(self, run: Run, rule: Rule) -> Run? {
  if @other is not none { return none }
  context = run.context.map(around => around.of_first_date(rule, rule.operations(@filling)))
  Run { ..try @inner, context }
}

// What has been found out so far about the runs of one phrase.
type Chart {
  grammar: read Grammar,
  wording: read Wording,
  readings: Map<Run, Readings> = Map(),
  // What a run could mean as a range's end. Its parses wouldn't do, since the '05 of "1995 to early
  // '05" has a meaning there that it doesn't have alone.
  ends: Map<Run, List<End>> = Map(),
  // A number for each piece that `and` has joined.
  pieces: Map<(Route, Ends?), Size> = Map(),
}

// Returns one parse for each meaning that the phrase has.
pub fn Grammar.parse(self, phrase: Str) -> List<Parse> {
  wording = Wording(phrase, @lexicon)
  has_joints = @rules.any(rule => rule.joint is not none)
  context: Context? = if has_joints { Context {} } else { none }
  whole = Run { from: 0, to: wording.words.size, context }
  var chart = Chart { grammar: self, wording }
  chart.find_parses(whole)
  (chart.readings.swap_remove(whole) else panic("its parses were just found")).parses
}

fn Chart.find_parses(edit self, outer: Run) {
  matches = @grammar.matches_within(@wording, outer, @readings)

  // A {when} is shorter than the run that it's in, so its parses are ready in time.
  for run in shortest_first(matches) {
    if @readings.has(run) { continue }

    text = @wording.text(run.from, run.to)
    var found = Readings { parses: @grammar.simple_parses(@wording, run, text) }
    sides = @range_sides(run)
    for each in matches[run] {
      rule = @grammar.rules[each.rule]
      if rule.joint is none {
        found.add(@one_date_readings(run, text, rule, each))
      } else if sides.is_empty() {
        found.add(@two_date_readings(run, text, rule, each))
      }
    }

    for (left, right) in sides {
      for from in @ends[left] {
        joined = @ends[right].filter_map(to => ranges.join(from, to, @grammar.lexicon.years.value))
        found.parses.append(joined.map(range => range_parse(text, range)))
      }
    }

    // A half of an `or` is then left with no reading if the next step can't count from it.
    if run.context?.next_step is some(kind) { found.parses.retain(parse => parse.can_take(kind)) }

    found.parses = distinct(take found.parses, run.to - run.from == @wording.words.size)
    @readings[run] = found
  }
}

fn Chart.one_date_readings(self, run: Run, text: Str, rule: Rule, found: Match) -> Readings {
  steps = rule.operations(found.filling)
  if found.only_date(run, rule) is some(inner) {
    @readings[inner].extended(text, steps, rule, found)
  } else {
    Readings { parses: extended([issue_date()], text, steps, rule, found) }
  }
}

// The {other} is only examined if the {when} can be read. Otherwise every run between two joints
// would be, in any long phrase.
fn Chart.two_date_readings(edit self, run: Run, text: Str, rule: Rule, found: Match) -> Readings {
  around = run.context else panic("two-date rules are only tried in a context")
  (some(when), some(other)) = (found.inner, found.other) else panic("the rule has both slots")
  steps = rule.operations(found.filling)
  context = around.of_first_date(rule, steps)
  firsts = @half(Run { ..when, context }, text, steps, rule, found)
  if firsts.parses.is_empty() { return Readings {} }

  more = rule.other_operations(found.filling)
  seconds = @half(Run { ..other, context: around.before(more) }, text, more, rule, found)
  if seconds.parses.is_empty() { return Readings {} }

  is_led_into = context.leading != Kinds {}
  if is_led_into and context.belongs_to_first(@kinds_in(when), @kinds_in(other)) {
    return Readings {}
  }

  kinds = firsts.kinds.union(seconds.kinds)
  if rule.joint == :either {
    return Readings { parses: firsts.parses + seconds.parses, kinds }
  }

  var pairs = List<Parse>()
  for first in firsts.parses {
    for second in seconds.parses { pairs.push(@both(first, second)) }
  }

  Readings { parses: pairs, kinds }
}

// Returns the kinds of step that the words have as a phrase by themselves.
fn Chart.kinds_in(edit self, words: Run) -> Kinds {
  run = Run { ..words, context: Context {} }
  if not @readings.has(run) { @find_parses(run) }
  @readings[run].kinds
}

// Each half's last stage is the rule's own, so those two become one.
fn Chart.both(edit self, first: Parse, second: Parse) -> Parse {
  var pieces = @pieces_of(first) + @pieces_of(second)
  pieces.sort()
  pieces.dedup()
  Parse {
    earlier: first.earlier + second.earlier,
    last: Stage { ..first.last, routes: first.last.routes + second.last.routes },
    pieces,
  }
}

fn Chart.pieces_of(edit self, half: Parse) -> List<Size> {
  [route] = half.last.routes else return half.pieces
  count = @pieces.size
  [@pieces.get_or_insert((route.finished(), copy half.ends), count)]
}

// Returns the readings of one slot of a two-date rule, with that half's steps taken.
fn Chart.half(
  edit self,
  run: Run,
  text: Str,
  steps: [Operation],
  rule: Rule,
  found: Match,
) -> Readings {
  if not @readings.has(run) { @find_parses(run) }
  @readings[run].extended(text, steps, rule, found)
}

// Keeps one parse for each route, and one for each set of pieces. Ranges whose ends have different
// meanings are all kept, unless the route needs no rule at an end, as that of "in 1923 to March
// 1925" doesn't.
fn distinct(take parses: List<Parse>, is_finished: Bool) -> List<Parse> {
  var plain = Set<Route>(), joined = Set<(Route, Ends)>(), paired = Set<List<Size>>()
  parses.sort_by(parse => parse.ends is not none)
  parses.retain(parse => {
    [only] = parse.last.routes else return paired.add(parse.pieces)

    // Two parts with the same days only differ if a rule goes on to count from them.
    route = if is_finished { only.finished() } else { only }
    ends = parse.ends else return plain.add(route)
    not plain.has(route) and joined.add((route, ends))
  })

  parses
}

// Returns the matches of a run, of the {when} or {date} in each that has one date, and so on. It
// leaves out the runs that are already `known`.
fn Grammar.matches_within<T: Owned>(
  self,
  wording: Wording,
  outer: Run,
  known: Map<Run, T>,
) -> Map<Run, List<Match>> {
  var matches = Map<Run, List<Match>>(), pending: List<Run> = [outer]
  while pending.pop() is some(run) {
    if matches.has(run) or known.has(run) { continue }
    found = @matches(wording, run)
    pending.extend(found.filter_map(each => each.only_date(run, @rules[each.rule])))
    matches[run] = found
  }

  matches
}

fn shortest_first(matches: Map<Run, List<Match>>) -> List<Run> {
  matches.keys().sorted_by(run => run.to - run.from)
}

// Returns each way to cut the run into the two ends of a range. Each needs a year in it.
fn Run.sides(self, phrase: [Text]) -> List<(Run, Run)> {
  words = phrase[@from..@to]
  first = words.find_where(word => written.begins_with_year(word)) else return []
  last = words.find_last_where(word => written.begins_with_year(word)) else return []

  var found = List<(Run, Run)>()
  for joint in first + 1..last {
    start = written.range_start(words, joint) else continue
    found.push(
      (Run { from: @from + start, to: @from + joint }, Run { from: @from + joint + 1, to: @to })
    )
  }

  found
}

// Returns those of the run's sides that are both a written date, or a part or a season of one.
fn Chart.range_sides(edit self, run: Run) -> List<(Run, Run)> {
  var found = List<(Run, Run)>()
  for (left, right) in run.sides(@wording.words) {
    if @is_end(left) and @is_end(right) { found.push((left, right)) }
  }

  found
}

fn Chart.is_end(edit self, run: Run) -> Bool {
  if not @ends.has(run) { @find_ends(run) }
  not @ends[run].is_empty()
}

fn Chart.find_ends(edit self, outer: Run) {
  matches = @grammar.matches_within(@wording, outer, @ends)
  for run in shortest_first(matches) {
    var found = written.bounds(@wording.words[run.from..run.to]).map(date => End(date))
    for each in matches[run] {
      rule = @grammar.rules[each.rule]
      inner = each.only_date(run, rule) else continue
      (steps, statements) = (rule.operations(each.filling), rule.statements + each.statements)
      for end in @ends[inner] {
        if each.needs_plain_date and not end.is_plain() { continue }
        if end.then(steps, statements) is some(next) { found.push(next) }
      }
    }

    @ends[run] = ranges.distinct(found)
  }
}

fn range_parse(words: Str, range: Joined) -> Parse {
  route = Route { start: :fixed(range.period) }
  last = Stage { words, source: :written_date, statements: range.statements, routes: [route] }
  Parse { earlier: [], last, ends: range.ends }
}

fn begin(take stage: Stage) -> Parse { Parse { earlier: [], last: stage } }

fn issue_date() -> Parse {
  route = Route { start: :issue }
  begin(Stage { words: "", source: :issue_date, statements: [], routes: [route] })
}

fn Grammar.simple_parses(self, wording: Wording, run: Run, text: Str) -> List<Parse> {
  var found = List<Parse>()
  for period in written.periods(wording.words[run.from..run.to], @lexicon.years.value) {
    route = Route { start: :fixed(period) }
    found.push(begin(Stage { words: text, source: :written_date, statements: [], routes: [route] }))
  }

  for term in wording.named(@lexicon.starts, run.from, run.to) {
    route = Route { start: term.value }
    found.push(begin(Stage {
      words: text,
      source: :name,
      statements: [term.statement],
      routes: [route],
    }))
  }

  found
}

fn Readings.extended(self, words: Str, steps: [Operation], rule: Rule, found: Match) -> Readings {
  // A {date} takes none of the readings that have steps.
  kinds = if found.needs_plain_date { Kinds(steps) } else { @kinds.union(Kinds(steps)) }
  Readings { parses: extended(@parses, words, steps, rule, found), kinds }
}

// Wraps a rule that takes these steps around each of the parses that it can count from.
fn extended(
  parses: [Parse],
  words: Str,
  steps: [Operation],
  rule: Rule,
  found: Match,
) -> List<Parse> {
  parses.filter_map(parse => parse.extended(words, steps, rule, found))
}

// No step counts from what `and` made, and the "late" of "late 1923 to early 1925" belongs to the
// first end.
fn Parse.can_take(self, step: Kind) -> Bool {
  [route] = @last.routes else return false
  not (@ends is not none and route.moves.is_empty() and step is :part_or_same)
}

fn Parse.extended(self, words: Str, steps: [Operation], rule: Rule, found: Match) -> Parse? {
  if found.needs_plain_date and @last.source is :rule { return none }
  if steps.first() is some(step) and not @can_take(step.kind()) { return none }

  var routes = @last.routes
  for step in steps { routes[0] = routes[0].then(step) }

  Parse {
    earlier: @earlier + [@last],
    last: Stage { words, source: :rule, statements: rule.statements + found.statements, routes },
    ends: @ends,
    pieces: @pieces,
  }
}

// Returns each way that a rule matches all of a run's words.
fn Grammar.matches(self, wording: Wording, run: Run) -> List<Match> {
  var complete = List<Match>()
  for index, rule in @rules {
    if rule.joint is some(joint) and not (run.context is some(around) and around.allows(joint)) {
      continue
    }

    var partial: List<Match> = [Match { rule: index, at: run.from }]
    for at, piece in rule.pattern {
      if partial.is_empty() { break }
      later = rule.pattern[at + 1..]
      partial = partial.flat_map(each => each.advance(piece, later, wording, run.to, @lexicon))
    }

    partial.retain(each => each.at == run.to and not each.takes_across_dash(rule, wording, run))
    complete.append(partial)
  }

  complete
}

// Whether it would take one side of "mid-late" from the other, as the rule "{part}-{when}" could.
fn Match.takes_across_dash(self, rule: Rule, wording: Wording, run: Run) -> Bool {
  date = @inner else return false
  has_dash = (run.from < date.from and wording.divides_alike(date.from - 1))
    or (date.to < run.to and wording.divides_alike(date.to))
  has_dash and Kinds(rule.operations(@filling)).has_part_or_same
}

// "twenty one to twenty five" is as long as a written number gets.
const longest_written_number = 5

// Matches one more piece, with words that come before `end`.
fn Match.advance(
  self,
  piece: Piece,
  later: [Piece],
  wording: Wording,
  end: Size,
  lexicon: Lexicon,
) -> List<Match> {
  match piece {
    :words(runs) => runs.filter_map(run => @spell(run, wording, end))
    :slot(:when | :date) => @date_runs(later, wording, end).map(run => Match {
      ..@after_slot(run.to),
      inner: run,
      needs_plain_date: piece is :slot(:date),
    })
    :slot(:other) =>
      @date_runs(later, wording, end).map(run => Match { ..@after_slot(run.to), other: run })
    :slot(:season) => @fill(wording, end, lexicon.seasons, season => Filling { ..@filling, season })
    :slot(:part) => @fill(wording, end, lexicon.parts, part => Filling { ..@filling, part })
    :slot(:number) => {
      var found = @fill(wording, end, lexicon.numbers, number => Filling { ..@filling, number })
      for to in @at + 1..=min(end, @at + longest_written_number) {
        number = wording.count(@at, to) else continue
        found.push(Match { ..@after_slot(to), filling: Filling { ..@filling, number } })
      }

      // The month needn't be in this run, or fill a slot.
      found.retain(each => not written.begins_with_day(wording.words[each.at - 1..]))
      found
    }
  }
}

fn Match.after_slot(self, at: Size) -> Match { Match { ..self, at, follows_spelled: false } }

fn Match.spell(self, words: [Text], wording: Wording, end: Size) -> Match? {
  if words.is_empty() { return self }
  at = try wording.spelled_end(words, @at, @follows_spelled)
  if at <= end { Match { ..self, at, follows_spelled: true } } else { none }
}

// Returns the runs that a date could have here. It has to take all that the `later` pieces can't.
fn Match.date_runs(self, later: [Piece], wording: Wording, end: Size) -> List<Run> {
  most_left = later.sum(piece => match piece {
    :words(runs) => wording.most_matched_by(runs.max_by(run => run.size)?.size else 0)
    :slot(_) => end
  })

  first_end = max(@at + 1, end - most_left)
  List.filled_by(end + 1 - first_end, index => Run { from: @at, to: first_end + index })
}

// Returns a match for each meaning of each name that comes next.
fn Match.fill<T: Plain + Owned>(
  self,
  wording: Wording,
  end: Size,
  terms: Terms<T>,
  fill: fn(T) -> Filling,
) -> List<Match> {
  var found = List<Match>()
  for to in @at + 1..=min(end, wording.furthest_end(@at, terms.longest)) {
    for term in wording.named(terms, @at, to) {
      statements = @statements + [term.statement]
      found.push(Match { ..@after_slot(to), filling: fill(term.value), statements })
    }
  }

  found
}
