// Draws ranges with rules before both of their dates, and lists each way to group the words.

import random { Rng }
import time
import ../tests/drawing { pick }
import ./drawn_phrases {
  Meaning, Phrase, Prefix, Vocabulary, draw_day, meanings_of, prefix_for, text_of,
}
import ./steps { Part, Season, Step, Stretch, date, indexed_day, written }

// The written date at one end of a range.
data End { text: Text, days: Stretch, is_year: Bool = false }

fn draw_end(edit rng: Rng) -> End {
  day = draw_day(edit rng)
  (year, month) = (day.year, time.month_names[day.month - 1])
  match rng.below(8) {
    0 => End { text: "{day.day} {month} {year}", days: written(day, day) }
    1 => End { text: "{month} {year}", days: written(day.with_day(1), day.with_day(31)) }
    2 => End {
      text: "{year}-{year % 100 + 1}",
      days: written(date(year, 1, 1), date(year + 1, 12, 31)),
    }
    else => End {
      text: if rng.chance(0.2) { "'{year % 100}" } else { "{year}" },
      days: written(date(year, 1, 1), date(year, 12, 31)),
      is_year: true,
    }
  }
}

// Most of these take a part or a season.
fn draw_prefixes(edit rng: Rng, vocabulary: Vocabulary, most: Int) -> List<Prefix> {
  List.filled_by(rng.between(0, most), _ => match rng.below(3) {
    0 => prefix_for(:part(pick(edit rng, Part.all)))
    1 => prefix_for(:same(pick(edit rng, Season.all)))
    else => vocabulary.draw_prefix(edit rng)
  })
}

// Returns none unless both ends take only parts and seasons, have a day, and are in order.
fn joined(from: End, from_steps: [Step], to: End, to_steps: [Step]) -> Stretch? {
  if not (from_steps.all(is_part_or_season) and to_steps.all(is_part_or_season)) { return none }
  first = try from.days.follow(from_steps).map(run => run.first).min()
  last = try to.days.follow(to_steps).map(run => run.last).max()
  if first <= last { written(indexed_day(first), indexed_day(last)) } else { none }
}

fn is_part_or_season(step: Step) -> Bool { step is :part(_) | :same(_) }

// One way to group the words: the rules around the range, and those at each end.
data RangeGrouping {
  around: List<Prefix>,
  at_from: List<Prefix>,
  from: End,
  at_to: List<Prefix>,
  to: End,
}

fn RangeGrouping.ranges(self) -> List<Stretch> {
  if @from.days.first > @to.days.last { return [] }

  is_two_years = @from.is_year
    and @to.is_year
    and @at_to.is_empty()
    and @to.days.first.year == @from.days.first.year + 1
  meanings_of(@at_from)
    .filter(taken => not (is_two_years and taken is [:same(season), ..] and season.runs_over()))
    .flat_map(taken => meanings_of(@at_to).filter_map(other => joined(@from, taken, @to, other)))
}

fn RangeGrouping.meanings(self) -> List<Meaning> {
  is_plain = @at_from.is_empty() and @at_to.is_empty()
  onward = meanings_of(@around)
    .filter(taken => is_plain or not taken.first_items(1).any(is_part_or_season))
  @ranges().flat_map(range => onward.map(taken => Meaning {
    start: :period(range),
    steps: taken,
    is_joined: not is_plain,
  }))
}

pub const two_date_rules = [
  `phrase {when} (to|-) {other} = {when}, onward and {other}, until`,
  `phrase between {when} and {other} = {when}, onward and {other}, until`,
]

// What those rules add. They aren't tried on words that could be the ends of a written range.
fn RangeGrouping.pairings(self) -> List<List<Meaning>> {
  (firsts, seconds) = (meanings_of(@at_from), meanings_of(@at_to))
  is_written = firsts.any(taken => taken.all(is_part_or_season))
    and seconds.any(taken => taken.all(is_part_or_season))
  if is_written or not meanings_of(@around).has([]) { return [] }

  var found = List<List<Meaning>>()
  for first in firsts {
    for second in seconds {
      found.push([
        Meaning { start: :period(@from.days), steps: first + [Step.onward] },
        Meaning { start: :period(@to.days), steps: second + [Step.until] },
      ])
    }
  }

  found
}

fn all_groupings(leading: [Prefix], from: End, at_to: [Prefix], to: End) -> List<RangeGrouping> {
  List.filled_by(leading.size + 1, cut => RangeGrouping {
    around: leading[cut..],
    at_from: leading[..cut],
    from,
    at_to,
    to,
  })
}

// What some rules mean when they come before a range from one written day to another.
pub fn meanings_before(leading: [Prefix], first: time.Date, last: time.Date) -> List<Meaning> {
  from = End { text: "{first}", days: written(first, first) }
  to = End { text: "{last}", days: written(last, last) }
  all_groupings(leading, from, [], to).flat_map(grouping => grouping.meanings())
}

// The phrase may have no meanings.
pub fn draw_range(edit rng: Rng, vocabulary: Vocabulary) -> Phrase {
  has_rules = vocabulary.lines.has(two_date_rules[0])
  (from, to) = (draw_end(edit rng), draw_end(edit rng))
  (leading, at_to) =
    (draw_prefixes(edit rng, vocabulary, 3), draw_prefixes(edit rng, vocabulary, 2))
  groupings = all_groupings(leading, from, at_to, to)
  second = "{text_of(at_to)} {to.text}"
  if rng.chance(0.3) {
    only = pick(edit rng, groupings)
    text = "{text_of(only.around)} between {text_of(only.at_from)} {from.text} and {second}"
    return Phrase {
      text,
      meanings: only.meanings(),
      pairings: if has_rules { only.pairings() } else { [] },
    }
  }

  Phrase {
    text: "{text_of(leading)} {from.text} {pick(edit rng, ["to", "-"])} {second}",
    meanings: groupings.flat_map(grouping => grouping.meanings()),
    pairings: if has_rules { groupings.flat_map(grouping => grouping.pairings()) } else { [] },
  }
}
