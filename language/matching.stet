// Matches the rules' patterns against runs of a phrase's words.
//
// A slot for a date takes any run that the rest of its pattern leaves. Whether those words can be
// read is left to the caller.

import ./contexts { Context, Kinds }
import ./lexicon { Lexicon, Terms }
import ./rules { Filling, Piece, Rule }
import ./statements { Statement }
import ./wording { Run, Wording }
import ./written

// A run of words, and the context that it's read in.
pub data Focus {
  run: Run,
  // Only two-date rules need this. Where none is tried, it's left out, so that the same words
  // aren't examined in several contexts.
  context: Context? = none,
}

// A rule, and what a phrase put in its slots.
pub data Match {
  // Its place among the rules.
  rule: Size,
  // The words of its {when} or {date}.
  inner: Run? = none,
  other: Run? = none,
  needs_plain_date: Bool = false,
  filling: Filling = Filling {},
  // The statements that gave the filling.
  definitions: List<Statement> = [],
}

pub data Matcher { rules: [Rule], lexicon: read Lexicon, wording: read Wording }

// Returns the {when} or {date} of a rule that has no {other}. `around` is the rule's own context.
pub fn Matcher.only_date(self, found: Match, around: Context?) -> Focus? {
  if found.other is not none { return none }
  rule = @rules[found.rule]
  context = around.map(each => each.of_first_date(rule, rule.operations(found.filling)))
  Focus { run: try found.inner, context }
}

// Returns the matches of `outer`, of the {when} or {date} in each that has one date, and so on. The
// shortest runs come first, so a rule's date comes before the rule. It leaves out what's `known`.
pub fn Matcher.inside_out<T: Owned>(
  self,
  outer: Focus,
  known: Map<Focus, T>,
) -> List<(Focus, List<Match>)> {
  var found = List<(Focus, List<Match>)>(), seen = Set<Focus>(), pending: List<Focus> = [outer]
  while pending.pop() is some(focus) {
    if known.has(focus) or not seen.add(focus) { continue }
    matches = @matches(focus)
    pending.extend(matches.filter_map(each => @only_date(each, focus.context)))
    found.push((focus, matches))
  }

  found.sort_by(((focus, _)) => focus.run.size())
  found
}

// A pattern that's matched as far as the word `at`.
data Partial {
  found: Match,
  at: Size,
  // Whether the pattern spelled out the word before, and didn't take it for a slot.
  follows_spelled: Bool = false,
}

// Returns each way that a rule matches all of the words.
fn Matcher.matches(self, focus: Focus) -> List<Match> {
  run = focus.run
  var complete = List<Match>()
  for index, rule in @rules {
    if rule.joint is some(joint) and not (focus.context is some(around) and around.allows(joint)) {
      continue
    }

    var partials: List<Partial> = [Partial { found: Match { rule: index }, at: run.from }]
    for at, piece in rule.pattern {
      if partials.is_empty() { break }
      partials = partials.flat_map(each => @advance(each, piece, rule.pattern[at + 1..], run.to))
    }

    for each in take partials {
      if each.at == run.to and @is_allowed(each.found, run) { complete.push(take each.found) }
    }
  }

  complete
}

fn Matcher.is_allowed(self, found: Match, run: Run) -> Bool {
  date = found.inner else return true
  @wording.may_take_part_or_season(date, run)
    or not Kinds(@rules[found.rule].operations(found.filling)).has_part_or_same
}

// Matches one more piece, with words that come before `end`.
fn Matcher.advance(self, from: Partial, piece: Piece, later: [Piece], end: Size) -> List<Partial> {
  found = from.found
  match piece {
    :words(choices) => choices.filter_map(words => @spell(from, words, end))
    :slot(:when | :date) => @date_runs(from.at, later, end).map(run => Partial {
      found: Match { ..found, inner: run, needs_plain_date: piece is :slot(:date) },
      at: run.to,
    })
    :slot(:other) => @date_runs(from.at, later, end)
      .map(run => Partial { found: Match { ..found, other: run }, at: run.to })
    :slot(:season) =>
      @fill(from, end, @lexicon.seasons, season => Filling { ..found.filling, season })
    :slot(:part) => @fill(from, end, @lexicon.parts, part => Filling { ..found.filling, part })
    :slot(:number) => @fill_number(from, end)
  }
}

fn Matcher.spell(self, from: Partial, words: [Text], end: Size) -> Partial? {
  if words.is_empty() { return from }
  at = try @wording.spelled_end(words, from.at, from.follows_spelled)
  if at <= end { Partial { found: from.found, at, follows_spelled: true } } else { none }
}

// Returns the runs that a date could have here. It has to take all that the `later` pieces can't.
fn Matcher.date_runs(self, from: Size, later: [Piece], end: Size) -> List<Run> {
  most_left = later.sum(piece => match piece {
    :words(choices) => @wording.most_matched_by(choices.max_by(words => words.size)?.size else 0)
    :slot(_) => end
  })

  first_end = max(from + 1, end - most_left)
  List.filled_by(end + 1 - first_end, index => Run { from, to: first_end + index })
}

// Returns a match for each meaning of each name that comes next.
fn Matcher.fill<T: Plain + Owned>(
  self,
  from: Partial,
  end: Size,
  terms: Terms<T>,
  fill: fn(T) -> Filling,
) -> List<Partial> {
  var filled = List<Partial>()
  for to in from.at + 1..=min(end, @wording.furthest_end(from.at, terms.longest)) {
    for term in @wording.named(terms, Run { from: from.at, to }) {
      definitions = from.found.definitions + [term.statement]
      found = Match { ..from.found, filling: fill(term.value), definitions }
      filled.push(Partial { found, at: to })
    }
  }

  filled
}

// "twenty one to twenty five" is as long as a written number gets.
const longest_written_number = 5

// A number may be named or written out.
fn Matcher.fill_number(self, from: Partial, end: Size) -> List<Partial> {
  filling = from.found.filling
  var filled = @fill(from, end, @lexicon.numbers, number => Filling { ..filling, number })
  for to in from.at + 1..=min(end, from.at + longest_written_number) {
    number = @wording.count(Run { from: from.at, to }) else continue
    found = Match { ..from.found, filling: Filling { ..filling, number } }
    filled.push(Partial { found, at: to })
  }

  // A day of the month isn't a count. The month needn't be in this run, or fill a slot.
  filled.retain(each => not written.begins_with_day(@wording.words[each.at - 1..]))
  filled
}
