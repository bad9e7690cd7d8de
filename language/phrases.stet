// Finds every way to read a phrase.
//
// A reading is a name or a date with rules wrapped around it, and a rule with an {other} is wrapped
// around two readings. Each run of words is examined once in each of its contexts, however many
// rules lead to it. The date may be a range whose ends have rules of their own, and those are read
// in the same way.

import ../dates/routes { Kind, Operation, Route }
import ./contexts { Context, Kinds }
import ./lexicon { Lexicon }
import ./matching { Focus, Match, Matcher }
import ./ranges { End, Joined }
import ./rules { Rule }
import ./statements { Entry, Statement }
import ./wording { Run, Wording }
import ./written

pub data Grammar { lexicon: Lexicon, rules: List<Rule> }

pub fn Grammar.new(entries: [Entry]) -> Grammar {
  lexicon = Lexicon(entries)
  rules = entries.filter(entry => entry.keyword is :phrase).map(entry => Rule(entry, lexicon))
  Grammar { lexicon, rules }
}

pub type Source = written_date | name | issue_date | rule

// What some of a phrase's words mean, and the statements that say so. It has the days that all of
// its routes lead to. There's one route, unless `and` made it.
pub data Stage { words: Text, source: Source, statements: List<Statement>, routes: List<Route> }

// What each end of a range means.
pub type Ends = (Route, Route)

// One way to read a phrase. Each stage builds on earlier ones, and the last covers all the words.
pub data Parse {
  earlier: List<Stage>,
  last: Stage,
  // Given if it starts from a range that has rules at its ends.
  ends: Ends? = none,
  // If `and` made it, the numbers that its chart gave to its pieces, in order and without repeats.
  pieces: List<Size> = [],
}

// Some ways to read the same words.
data Readings {
  parses: List<Parse> = [],
  // The steps of any of them, or of one that was left out as a repeat. Those from the issue and at
  // a range's ends don't count.
  kinds: Kinds = Kinds {},
}

fn Readings.add(edit self, take more: Readings) {
  if more.parses.is_empty() { return }
  @kinds = @kinds.union(more.kinds)
  @parses.append(take more.parses)
}

// What has been found out so far about the runs of one phrase.
type Chart {
  grammar: read Grammar,
  wording: read Wording,
  matcher: read Matcher,
  readings: Map<Focus, Readings> = Map(),
  // What a run could mean as a range's end. Its parses wouldn't do, since the '05 of "1995 to early
  // '05" has a meaning there that it doesn't have alone.
  ends: Map<Focus, List<End>> = Map(),
  // A number for each piece that `and` has joined.
  pieces: Map<(Route, Ends?), Size> = Map(),
}

// Returns one parse for each meaning that the phrase has.
pub fn Grammar.parse(self, phrase: Str) -> List<Parse> {
  wording = Wording(phrase, @lexicon)
  has_joints = @rules.any(rule => rule.joint is not none)
  context: Context? = if has_joints { Context {} } else { none }
  whole = Focus { run: Run { from: 0, to: wording.words.size }, context }
  matcher = Matcher { rules: @rules, lexicon: @lexicon, wording }
  var chart = Chart { grammar: self, wording, matcher }
  chart.find_parses(whole)
  (chart.readings.swap_remove(whole) else panic("its parses were just found")).parses
}

fn Chart.find_parses(edit self, outer: Focus) {
  for (focus, matches) in @matcher.inside_out(outer, @readings) {
    if @readings.has(focus) { continue }

    run = focus.run
    text = @wording.text(run)
    var found = Readings { parses: @grammar.simple_parses(@wording, run, text) }
    cuts = @range_sides(run)
    for each in matches {
      rule = @grammar.rules[each.rule]
      if rule.joint is none {
        found.add(@one_date_readings(focus, text, rule, each))
      } else if cuts.is_empty() {
        found.add(@two_date_readings(focus, text, rule, each))
      }
    }

    for (left, right) in cuts {
      for from in @ends[Focus { run: left }] {
        joined = @ends[Focus { run: right }].filter_map(
          to => ranges.join(from, to, @grammar.lexicon.years.value)
        )
        found.parses.append(joined.map(range => range_parse(text, range)))
      }
    }

    // A half of an `or` is then left with no reading if the next step can't count from it.
    if focus.context?.next_step is some(kind) { found.parses.retain(parse => parse.can_take(kind)) }

    found.parses = distinct(take found.parses, run.size() == @wording.words.size)
    @readings[focus] = found
  }
}

fn Chart.one_date_readings(self, focus: Focus, text: Str, rule: Rule, found: Match) -> Readings {
  steps = rule.operations(found.filling)
  if @matcher.only_date(found, focus.context) is some(inner) {
    @readings[inner].extended(text, steps, rule, found)
  } else {
    Readings { parses: extended([issue_date()], text, steps, rule, found) }
  }
}

// The {other} is only examined if the {when} can be read. Otherwise every run between two joints
// would be, in any long phrase.
fn Chart.two_date_readings(
  edit self,
  focus: Focus,
  text: Str,
  rule: Rule,
  found: Match,
) -> Readings {
  around = focus.context else panic("two-date rules are only tried in a context")
  (some(when), some(other)) = (found.inner, found.other) else panic("the rule has both slots")
  steps = rule.operations(found.filling)
  context = around.of_first_date(rule, steps)
  firsts = @half(Focus { run: when, context }, text, steps, rule, found)
  if firsts.parses.is_empty() { return Readings {} }

  more = rule.other_operations(found.filling)
  seconds = @half(Focus { run: other, context: around.before(more) }, text, more, rule, found)
  if seconds.parses.is_empty() { return Readings {} }

  is_led_into = context.leading != Kinds {}
  if is_led_into and context.belongs_to_first(@kinds_in(when), @kinds_in(other)) {
    return Readings {}
  }

  kinds = firsts.kinds.union(seconds.kinds)
  if rule.joint == :either {
    return Readings { parses: firsts.parses + seconds.parses, kinds }
  }

  var pairs = List<Parse>()
  for first in firsts.parses {
    for second in seconds.parses { pairs.push(@both(first, second)) }
  }

  Readings { parses: pairs, kinds }
}

// Returns the kinds of step that the words have as a phrase by themselves.
fn Chart.kinds_in(edit self, run: Run) -> Kinds {
  focus = Focus { run, context: Context {} }
  if not @readings.has(focus) { @find_parses(focus) }
  @readings[focus].kinds
}

// Each half's last stage is the rule's own, so those two become one.
fn Chart.both(edit self, first: Parse, second: Parse) -> Parse {
  var pieces = @pieces_of(first) + @pieces_of(second)
  pieces.sort()
  pieces.dedup()
  Parse {
    earlier: first.earlier + second.earlier,
    last: Stage { ..first.last, routes: first.last.routes + second.last.routes },
    pieces,
  }
}

fn Chart.pieces_of(edit self, half: Parse) -> List<Size> {
  [route] = half.last.routes else return half.pieces
  count = @pieces.size
  [@pieces.get_or_insert((route.finished(), copy half.ends), count)]
}

// Returns the readings of one slot of a two-date rule, with that half's steps taken.
fn Chart.half(
  edit self,
  focus: Focus,
  text: Str,
  steps: [Operation],
  rule: Rule,
  found: Match,
) -> Readings {
  if not @readings.has(focus) { @find_parses(focus) }
  @readings[focus].extended(text, steps, rule, found)
}

// Keeps one parse for each route, and one for each set of pieces. Ranges whose ends have different
// meanings are all kept, unless the route needs no rule at an end, as that of "in 1923 to March
// 1925" doesn't.
fn distinct(take parses: List<Parse>, is_finished: Bool) -> List<Parse> {
  var plain = Set<Route>(), joined = Set<(Route, Ends)>(), paired = Set<List<Size>>()
  parses.sort_by(parse => parse.ends is not none)
  parses.retain(parse => {
    [only] = parse.last.routes else return paired.add(parse.pieces)

    // Two parts with the same days only differ if a rule goes on to count from them.
    route = if is_finished { only.finished() } else { only }
    ends = parse.ends else return plain.add(route)
    not plain.has(route) and joined.add((route, ends))
  })

  parses
}

// Returns each way to cut the run into the two ends of a range. Each needs a year in it.
fn sides(run: Run, phrase: [Text]) -> List<(Run, Run)> {
  words = phrase[run.from..run.to]
  first = words.find_where(word => written.begins_with_year(word)) else return []
  last = words.find_last_where(word => written.begins_with_year(word)) else return []

  var found = List<(Run, Run)>()
  for joint in first + 1..last {
    start = written.range_start(words, joint) else continue
    found.push(
      (
        Run { from: run.from + start, to: run.from + joint },
        Run { from: run.from + joint + 1, to: run.to },
      )
    )
  }

  found
}

// Returns those of the run's sides that are both a written date, or a part or a season of one.
fn Chart.range_sides(edit self, run: Run) -> List<(Run, Run)> {
  var found = List<(Run, Run)>()
  for (left, right) in sides(run, @wording.words) {
    if @is_end(left) and @is_end(right) { found.push((left, right)) }
  }

  found
}

fn Chart.is_end(edit self, run: Run) -> Bool {
  focus = Focus { run }
  if not @ends.has(focus) { @find_ends(focus) }
  not @ends[focus].is_empty()
}

fn Chart.find_ends(edit self, outer: Focus) {
  for (focus, matches) in @matcher.inside_out(outer, @ends) {
    var found = written.bounds(@wording.words_of(focus.run)).map(date => End(date))
    for each in matches {
      rule = @grammar.rules[each.rule]
      inner = @matcher.only_date(each, none) else continue
      (steps, statements) = (rule.operations(each.filling), rule.statements + each.definitions)
      for end in @ends[inner] {
        if each.needs_plain_date and not end.is_plain() { continue }
        if end.then(steps, statements) is some(next) { found.push(next) }
      }
    }

    @ends[focus] = ranges.distinct(found)
  }
}

fn range_parse(words: Str, range: Joined) -> Parse {
  route = Route { start: :fixed(range.period) }
  last = Stage { words, source: :written_date, statements: range.statements, routes: [route] }
  Parse { earlier: [], last, ends: range.ends }
}

fn begin(take stage: Stage) -> Parse { Parse { earlier: [], last: stage } }

fn issue_date() -> Parse {
  route = Route { start: :issue }
  begin(Stage { words: "", source: :issue_date, statements: [], routes: [route] })
}

fn Grammar.simple_parses(self, wording: Wording, run: Run, text: Str) -> List<Parse> {
  var found = List<Parse>()
  for period in written.periods(wording.words_of(run), @lexicon.years.value) {
    route = Route { start: :fixed(period) }
    found.push(begin(Stage { words: text, source: :written_date, statements: [], routes: [route] }))
  }

  for term in wording.named(@lexicon.starts, run) {
    route = Route { start: term.value }
    found.push(begin(Stage {
      words: text,
      source: :name,
      statements: [term.statement],
      routes: [route],
    }))
  }

  found
}

fn Readings.extended(self, words: Str, steps: [Operation], rule: Rule, found: Match) -> Readings {
  // A {date} takes none of the readings that have steps.
  kinds = if found.needs_plain_date { Kinds(steps) } else { @kinds.union(Kinds(steps)) }
  Readings { parses: extended(@parses, words, steps, rule, found), kinds }
}

// Wraps a rule that takes these steps around each of the parses that it can count from.
fn extended(
  parses: [Parse],
  words: Str,
  steps: [Operation],
  rule: Rule,
  found: Match,
) -> List<Parse> {
  parses.filter_map(parse => parse.extended(words, steps, rule, found))
}

// No step counts from what `and` made, and the "late" of "late 1923 to early 1925" belongs to the
// first end.
fn Parse.can_take(self, step: Kind) -> Bool {
  [route] = @last.routes else return false
  not (@ends is not none and route.moves.is_empty() and step is :part_or_same)
}

fn Parse.extended(self, words: Str, steps: [Operation], rule: Rule, found: Match) -> Parse? {
  if found.needs_plain_date and @last.source is :rule { return none }
  if steps.first() is some(step) and not @can_take(step.kind()) { return none }

  var routes = @last.routes
  for step in steps { routes[0] = routes[0].then(step) }

  Parse {
    earlier: @earlier + [@last],
    last: Stage { words, source: :rule, statements: rule.statements + found.definitions, routes },
    ends: @ends,
    pieces: @pieces,
  }
}
