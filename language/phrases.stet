// Finds every way to read a phrase.
//
// A reading is a name or a date with rules wrapped around it, and a rule with an {other} is wrapped
// around two readings. Each run of words is examined once in each of its contexts, however many
// rules lead to it. The date may be a range whose ends have rules of their own, and those are read
// in the same way.

import ./contexts { Context, Kinds }
import ./lexicon { Lexicon }
import ./matching { Focus, Match, Matcher }
import ./parses { Pairer, Parse, Wrapper }
import ./ranges { End, Joined }
import ./rules { Rule }
import ./statements { Entry }
import ./wording { Run, Wording }
import ./written

pub data Grammar { lexicon: Lexicon, rules: List<Rule> }

pub fn Grammar.new(entries: [Entry]) -> Grammar {
  lexicon = Lexicon(entries)
  rules = entries.filter(entry => entry.keyword is :phrase).map(entry => Rule(entry, lexicon))
  Grammar { lexicon, rules }
}

// Some ways to read the same words.
data Readings {
  parses: List<Parse> = [],
  // The steps of any of them, or of one that was left out as a repeat. Those from the issue and at
  // a range's ends don't count.
  kinds: Kinds = Kinds {},
}

fn Readings.add(edit self, take more: Readings) {
  if more.parses.is_empty() { return }
  @kinds = @kinds.union(more.kinds)
  @parses.append(take more.parses)
}

// Wraps a rule around each of the parses that it can count from.
fn Readings.wrapped_in(self, wrapper: Wrapper) -> Readings {
  // A {date} takes none of the readings that have steps.
  own = Kinds(wrapper.steps)
  kinds = if wrapper.found.needs_plain_date { own } else { @kinds.union(own) }
  Readings { parses: @parses.filter_map(parse => wrapper.wrap(parse)), kinds }
}

// What has been found out so far about the runs of one phrase.
type Chart {
  grammar: read Grammar,
  wording: read Wording,
  matcher: read Matcher,
  readings: Map<Focus, Readings> = Map(),
  // What a run could mean as a range's end. Its parses wouldn't do, since the '05 of "1995 to early
  // '05" has a meaning there that it doesn't have alone.
  ends: Map<Focus, List<End>> = Map(),
  pairer: Pairer = Pairer(),
}

// Returns one parse for each meaning that the phrase has.
pub fn Grammar.parse(self, phrase: Str) -> List<Parse> {
  wording = Wording(phrase, @lexicon)
  has_joints = @rules.any(rule => rule.joint is not none)
  context: Context? = if has_joints { Context {} } else { none }
  whole = Focus { run: Run { from: 0, to: wording.words.size }, context }
  matcher = Matcher { rules: @rules, lexicon: @lexicon, wording }
  var chart = Chart { grammar: self, wording, matcher }
  chart.find_parses(whole)
  (chart.readings.swap_remove(whole) else panic("its parses were just found")).parses
}

fn Chart.find_parses(edit self, outer: Focus) {
  for (focus, matches) in @matcher.inside_out(outer, @readings) {
    if @readings.has(focus) { continue }

    run = focus.run
    text = @wording.text(run)
    var found = Readings { parses: @grammar.simple_parses(@wording, run, text) }
    cuts = @range_sides(run)
    for each in matches {
      rule = @grammar.rules[each.rule]
      wrapper = Wrapper { words: text, rule, found: each, steps: rule.operations(each.filling) }
      if rule.joint is none {
        found.add(@one_date_readings(focus.context, wrapper))
      } else if cuts.is_empty() {
        found.add(@two_date_readings(focus.context, wrapper))
      }
    }

    for (left, right) in cuts {
      for from in @ends[Focus { run: left }] {
        joined = @ends[Focus { run: right }].filter_map(
          to => ranges.join(from, to, @grammar.lexicon.years.value)
        )
        found.parses.append(joined.map(range => range_parse(text, range)))
      }
    }

    // A half of an `or` is then left with no reading if the next step can't count from it.
    if focus.context?.next_step is some(kind) { found.parses.retain(parse => parse.can_take(kind)) }

    found.parses = parses.distinct(take found.parses, run.size() == @wording.words.size)
    @readings[focus] = found
  }
}

fn Chart.one_date_readings(self, context: Context?, wrapper: Wrapper) -> Readings {
  if @matcher.only_date(wrapper.found, context) is some(inner) {
    return @readings[inner].wrapped_in(wrapper)
  }

  from_issue = wrapper.wrap(Parse(:issue, "", :issue_date)) else return Readings {}
  Readings { parses: [from_issue] }
}

// `wrapper` has the steps of the {when}. The {other} is only examined if that can be read.
// Otherwise every run between two joints would be, in any long phrase.
fn Chart.two_date_readings(edit self, context: Context?, wrapper: Wrapper) -> Readings {
  (rule, found) = (wrapper.rule, wrapper.found)
  around = context else panic("two-date rules are only tried in a context")
  (some(when), some(other)) = (found.inner, found.other) else panic("the rule has both slots")

  first_context = around.of_first_date(rule, wrapper.steps)
  firsts = @half(Focus { run: when, context: first_context }, wrapper)
  if firsts.parses.is_empty() { return Readings {} }

  steps = rule.other_operations(found.filling)
  seconds = @half(Focus { run: other, context: around.before(steps) }, Wrapper { ..wrapper, steps })
  if seconds.parses.is_empty() { return Readings {} }

  is_led_into = first_context.leading != Kinds {}
  if is_led_into and first_context.belongs_to_first(@kinds_in(when), @kinds_in(other)) {
    return Readings {}
  }

  kinds = firsts.kinds.union(seconds.kinds)
  if rule.joint == :either {
    return Readings { parses: firsts.parses + seconds.parses, kinds }
  }

  Readings { parses: @pairer.pair_all(firsts.parses, seconds.parses), kinds }
}

// Returns the kinds of step that the words have as a phrase by themselves.
fn Chart.kinds_in(edit self, run: Run) -> Kinds {
  focus = Focus { run, context: Context {} }
  if not @readings.has(focus) { @find_parses(focus) }
  @readings[focus].kinds
}

// Returns the readings of one slot of a two-date rule, with that half's steps taken.
fn Chart.half(edit self, focus: Focus, wrapper: Wrapper) -> Readings {
  if not @readings.has(focus) { @find_parses(focus) }
  @readings[focus].wrapped_in(wrapper)
}

// Returns each way to cut the run into the two ends of a range. Each needs a year in it.
fn sides(run: Run, phrase: [Text]) -> List<(Run, Run)> {
  words = phrase[run.from..run.to]
  first = words.find_where(word => written.begins_with_year(word)) else return []
  last = words.find_last_where(word => written.begins_with_year(word)) else return []

  var found = List<(Run, Run)>()
  for joint in first + 1..last {
    start = written.range_start(words, joint) else continue
    found.push(
      (
        Run { from: run.from + start, to: run.from + joint },
        Run { from: run.from + joint + 1, to: run.to },
      )
    )
  }

  found
}

// Returns those of the run's sides that are both a written date, or a part or a season of one.
fn Chart.range_sides(edit self, run: Run) -> List<(Run, Run)> {
  var found = List<(Run, Run)>()
  for (left, right) in sides(run, @wording.words) {
    if @is_end(left) and @is_end(right) { found.push((left, right)) }
  }

  found
}

fn Chart.is_end(edit self, run: Run) -> Bool {
  focus = Focus { run }
  if not @ends.has(focus) { @find_ends(focus) }
  not @ends[focus].is_empty()
}

fn Chart.find_ends(edit self, outer: Focus) {
  for (focus, matches) in @matcher.inside_out(outer, @ends) {
    var found = written.bounds(@wording.words_of(focus.run)).map(date => End(date))
    for each in matches {
      rule = @grammar.rules[each.rule]
      inner = @matcher.only_date(each, none) else continue
      (steps, statements) = (rule.operations(each.filling), rule.statements + each.definitions)
      for end in @ends[inner] {
        if each.needs_plain_date and not end.is_plain() { continue }
        if end.then(steps, statements) is some(next) { found.push(next) }
      }
    }

    @ends[focus] = ranges.distinct(found)
  }
}

fn range_parse(words: Str, range: Joined) -> Parse {
  Parse {
    ..Parse(:fixed(range.period), words, :written_date, range.statements),
    end_routes: range.ends,
  }
}

fn Grammar.simple_parses(self, wording: Wording, run: Run, text: Str) -> List<Parse> {
  periods = written.periods(wording.words_of(run), @lexicon.years.value)
  var found = periods.map(period => Parse(:fixed(period), text, :written_date))
  for term in wording.named(@lexicon.starts, run) {
    found.push(Parse(term.value, text, :name, [term.statement]))
  }

  found
}
