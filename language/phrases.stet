// Finds every way to read a phrase.
//
// A reading is a name or a date with rules wrapped around it, and a rule with an {other} is wrapped
// around two readings. Each run of words is examined once in each of its contexts, however many
// rules lead to it.

import ./contexts { Context, Kinds }
import ./lexicon { Lexicon }
import ./matching { Focus, Match, Matcher }
import ./parses { Pairer, Parse, Wrapper }
import ./ranges { RangeFinder }
import ./rules { Rule }
import ./statements { Entry }
import ./wording { Run, Wording }
import ./written

pub data Grammar { lexicon: Lexicon, rules: List<Rule> }

pub fn Grammar.new(entries: [Entry]) -> Grammar {
  lexicon = Lexicon(entries)
  rules = entries.filter(entry => entry.keyword is :phrase).map(entry => Rule(entry, lexicon))
  Grammar { lexicon, rules }
}

// Returns one parse for each meaning that the phrase has.
pub fn Grammar.parse(self, phrase: Str) -> List<Parse> {
  wording = Wording(phrase, @lexicon)
  has_joints = @rules.any(rule => rule.joint is not none)
  context: Context? = if has_joints { Context {} } else { none }
  whole = Focus { run: Run { from: 0, to: wording.words.size }, context }

  matcher = Matcher { rules: @rules, lexicon: @lexicon, wording }
  var chart = Chart { matcher, ranges: RangeFinder(matcher) }
  chart.examine(whole)
  (chart.readings.swap_remove(whole) else panic("its parses were just found")).parses
}

// Some ways to read the same words.
data Readings {
  parses: List<Parse> = [],
  // The steps of any of them, or of one that was left out as a repeat. Those from the issue and at
  // a range's ends don't count.
  kinds: Kinds = Kinds {},
}

fn Readings.add(edit self, take more: Readings) {
  if more.parses.is_empty() { return }
  @kinds = @kinds.union(more.kinds)
  @parses.append(take more.parses)
}

// Wraps a rule around each of the parses that it can count from.
fn Readings.wrapped_in(self, wrapper: Wrapper) -> Readings {
  // A {date} takes none of the readings that have steps.
  own = Kinds(wrapper.steps)
  kinds = if wrapper.found.needs_plain_date { own } else { @kinds.union(own) }
  Readings { parses: @parses.filter_map(parse => wrapper.wrap(parse)), kinds }
}

// What has been found out so far about the runs of one phrase.
type Chart {
  matcher: read Matcher,
  ranges: RangeFinder,
  pairer: Pairer = Pairer(),
  readings: Map<Focus, Readings> = Map(),
}

// Makes sure that the chart has these words' readings. Those of each rule's date are found first.
fn Chart.examine(edit self, outer: Focus) {
  if @readings.has(outer) { return }

  for (focus, matches) in @matcher.inside_out(outer, @readings) {
    // It may have been examined since, as a half of a two-date rule.
    if @readings.has(focus) { continue }

    var found = @all_readings(focus, matches)
    found.parses = @kept(take found.parses, focus)
    @readings[focus] = found
  }
}

// Reads the words as a date or a name, then by each rule, and then as a range with a rule at an
// end.
fn Chart.all_readings(edit self, focus: Focus, matches: [Match]) -> Readings {
  text = @matcher.wording.text(focus.run)
  as_range = @ranges.parses(focus.run, text)

  var found = Readings { parses: @dates_and_names(focus.run, text) }
  for each in matches {
    rule = @matcher.rules[each.rule]

    // No two-date rule is tried on a written range.
    if rule.joint is not none and as_range is not none { continue }

    wrapper = Wrapper { words: text, rule, found: each, steps: rule.operations(each.filling) }
    found.add(
      if rule.joint is none {
        @one_date_readings(focus.context, wrapper)
      } else {
        @two_date_readings(focus.context, wrapper)
      }
    )
  }

  found.parses.append(take as_range else [])
  found
}

// Leaves out the repeats, and any parse that the next step can't count from. A half of an `or` may
// then have none.
fn Chart.kept(self, take found: List<Parse>, focus: Focus) -> List<Parse> {
  if focus.context?.next_step is some(kind) { found.retain(parse => parse.can_take(kind)) }
  parses.distinct(found, is_finished: focus.run.size() == @matcher.wording.words.size)
}

fn Chart.dates_and_names(self, run: Run, text: Str) -> List<Parse> {
  (wording, lexicon) = (@matcher.wording, @matcher.lexicon)
  periods = written.periods(wording.words_of(run), lexicon.years.value)
  var found = periods.map(period => Parse(:fixed(period), text, :written_date))
  for term in wording.named(lexicon.starts, run) {
    found.push(Parse(term.value, text, :name, [term.statement]))
  }

  found
}

fn Chart.one_date_readings(self, context: Context?, wrapper: Wrapper) -> Readings {
  if @matcher.only_date(wrapper.found, context) is some(inner) {
    return @readings[inner].wrapped_in(wrapper)
  }

  from_issue = wrapper.wrap(Parse(:issue, "", :issue_date)) else return Readings {}
  Readings { parses: [from_issue] }
}

// `wrapper` has the steps of the {when}. The {other} is only examined if that can be read.
// Otherwise every run between two joints would be, in any long phrase.
fn Chart.two_date_readings(edit self, context: Context?, wrapper: Wrapper) -> Readings {
  (rule, found) = (wrapper.rule, wrapper.found)
  around = context else panic("two-date rules are only tried in a context")
  (some(when), some(other)) = (found.inner, found.other) else panic("the rule has both slots")

  first_context = around.of_first_date(rule, wrapper.steps)
  firsts = @half(Focus { run: when, context: first_context }, wrapper)
  if firsts.parses.is_empty() { return Readings {} }

  steps = rule.other_operations(found.filling)
  seconds = @half(Focus { run: other, context: around.before(steps) }, Wrapper { ..wrapper, steps })
  if seconds.parses.is_empty() { return Readings {} }

  is_led_into = first_context.leading != Kinds {}
  if is_led_into and first_context.belongs_to_first(@kinds_in(when), @kinds_in(other)) {
    return Readings {}
  }

  kinds = firsts.kinds.union(seconds.kinds)
  if rule.joint == :either {
    return Readings { parses: firsts.parses + seconds.parses, kinds }
  }

  Readings { parses: @pairer.pair_all(firsts.parses, seconds.parses), kinds }
}

// Returns the readings of one slot of a two-date rule, with that half's steps taken.
fn Chart.half(edit self, focus: Focus, wrapper: Wrapper) -> Readings {
  @examine(focus)
  @readings[focus].wrapped_in(wrapper)
}

// Returns the kinds of step that the words have as a phrase by themselves.
fn Chart.kinds_in(edit self, run: Run) -> Kinds {
  focus = Focus { run, context: Context {} }
  @examine(focus)
  @readings[focus].kinds
}
