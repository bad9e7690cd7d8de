// Draws phrases, and the vocabulary that they need. Each is drawn along with what it means, so the
// model never has to parse one.

import random { Rng }
import time { Date }
import ../tests/drawing { pick }
import ./drawn_ranges
import ./steps { Count, Part, Season, Step, Stretch, Unit, date, day_count, indexed_day, written }

pub type Start = issue | period(Stretch) | landmark(Size)

pub data Meaning {
  start: Start,
  steps: List<Step> = [],
  // Whether it starts from a range with a rule at an end.
  is_joined: Bool = false,
  // For each `or` that it has come through since its last step, the meanings of the other half.
  other_halves: List<List<Meaning>> = [],
}

// The first step from a range with a rule at an end can't take a part or a season. Steps count from
// an `or` only if they can count from some reading of each half.
pub fn Meaning.then(self, more: [Step]) -> Meaning? {
  if more.is_empty() { return self }
  if @is_joined and @steps.is_empty() and more is [:part(_) | :same(_), ..] { return none }
  for half in @other_halves {
    if half.all(other => other.then(more) is none) { return none }
  }

  Meaning { ..self, steps: @steps + more, other_halves: [] }
}

pub data Phrase {
  text: Text,
  meanings: List<Meaning>,
  // The readings that `and` made, each as a list of its pieces.
  pairings: List<List<Meaning>> = [],
  // If it's just "A to B", a rule that's put before it may also be about A alone.
  ends: (Date, Date)? = none,
}

// Every reading, as the meanings whose common days it has.
pub fn Phrase.readings(self) -> List<List<Meaning>> {
  var found = @pairings
  for meaning in @meanings { found.push([meaning]) }

  found
}

// Takes each of these lists of steps from each reading. No step counts from one that `and` made.
pub fn Phrase.then(self, choices: [List<Step>]) -> Phrase {
  Phrase {
    text: @text,
    meanings: @meanings.flat_map(inner => choices.filter_map(more => inner.then(more))),
    pairings: if choices.has([]) { @pairings } else { [] },
  }
}

// Words that go before a phrase, and the steps that each of their meanings takes.
pub data Prefix { text: Text, meanings: List<List<Step>> }

// Half of these are at or beside the edge of a season, where a slip of one day shows.
pub fn draw_day(edit rng: Rng) -> Date {
  if rng.chance(0.5) { return indexed_day(rng.below(day_count)) }

  season = pick(edit rng, Season.all)
  (month, day) =
    pick(edit rng, [(season.from_month, season.from_day), (season.to_month, season.to_day)])
  near = steps.day_index(date(rng.between(1923, 1925), month, day)) + rng.between(-1, 1)
  indexed_day(near.clamp(0, day_count - 1))
}

pub fn draw_written(edit rng: Rng) -> Phrase {
  (a, b) = (draw_day(edit rng), draw_day(edit rng))
  (earlier, later) = if a < b { (a, b) } else { (b, a) }
  month = time.month_names[a.month - 1]
  form = rng.below(6)
  (text, first, last) = match form {
    0 => ("{a.day} {month} {a.year}", a, a)
    1 => ("{month} {a.year}", a.with_day(1), a.with_day(31))
    2 => ("{a.year}", date(a.year, 1, 1), date(a.year, 12, 31))
    3 => ("{a.year}-{a.year % 100 + 1}", date(a.year, 1, 1), date(a.year + 1, 12, 31))
    else => ("{earlier} to {later}", earlier, later)
  }

  Phrase {
    text,
    meanings: [Meaning { start: :period(written(first, last)) }],
    ends: if form > 3 { (first, last) } else { none },
  }
}

fn draw_count(edit rng: Rng, limit: Int) -> Count {
  least = rng.between(1, limit)
  Count { least, most: if rng.chance(0.5) { least } else { rng.between(least, limit + 1) } }
}

pub fn draw_step(edit rng: Rng) -> Step {
  season = pick(edit rng, Season.all)
  (unit, limit) =
    pick(edit rng, [(Unit.days, 2), (:days, 400), (:weeks, 30), (:months, 14), (:years, 2)])
  match rng.below(14) {
    0 => :next(draw_count(edit rng, 2), season)
    1 => :previous(draw_count(edit rng, 2), season)
    2 | 3 => :same(season)
    4 => :forward(draw_count(edit rng, limit), unit)
    5 => :back(draw_count(edit rng, limit), unit)
    6 => :within(draw_count(edit rng, limit), unit)
    7 => :after
    8 => :before
    9 => :onward
    10 => :until
    else => :part(pick(edit rng, Part.all))
  }
}

fn count_text(count: Count) -> Text {
  if count.least == count.most { "{count.least}" } else { "{count.least} to {count.most}" }
}

// A rule's meaning spells a step this way, and with `definitions`, so does a phrase.
pub fn step_text(step: Step) -> Text {
  match step {
    :next(count, season) => "next {count_text(count)} {season.name}"
    :previous(count, season) => "previous {count_text(count)} {season.name}"
    :same(season) => "same {season.name}"
    :forward(count, unit) => "forward {count_text(count)} {unit.name}"
    :back(count, unit) => "back {count_text(count)} {unit.name}"
    :within(count, unit) => "within {count_text(count)} {unit.name}"
    :after => "after"
    :before => "before"
    :onward => "onward"
    :until => "until"
    :part(part) => "part {part.name}"
  }
}

// The lines that every drawn vocabulary has, with a rule that fills each kind of step from slots.
fn definitions() -> List<Text> {
  var lines: List<Text> = [
    "years {steps.first_covered.year} to {steps.last_covered.year}",
    "ignore the",
    `phrase part {part} from {when} = {when}, {part}`,
  ]

  for season in Season.all {
    from = "{time.month_names[season.from_month - 1]} {season.from_day}"
    to = "{time.month_names[season.to_month - 1]} {season.to_day}"
    lines.push("season {season.name} = {from} to {to}")
  }

  for part in Part.all {
    lines.push("part {part.name} = {part.from}/10 to {part.to}/10")
  }

  var slotted: List<Text> = [
    `next {number} {season}`,
    `previous {number} {season}`,
    `same {season}`,
    "after",
    "before",
    "onward",
    "until",
  ]
  for unit in Unit.all {
    for way in ["forward", "back", "within"] { slotted.push("{way} \{number} {unit.name}") }
  }

  lines + slotted.map(step => "phrase {step} from \{when} = \{when}, {step}")
}

pub data Vocabulary {
  lines: List<Text>,
  // Rules whose steps are all spelled out in their meanings.
  idioms: List<Prefix> = [],
  // The names of landmarks and periods.
  names: List<Phrase> = [],
}

// The landmarks are e0, e1 and so on, and nothing is stated about them yet.
pub fn Vocabulary.draw(edit rng: Rng, landmark_count: Size) -> Vocabulary {
  var vocabulary = Vocabulary { lines: definitions() + ["phrase now = issue"] }
  for word in ["beyond", "toward", "nigh"] { vocabulary.add_idiom(edit rng, word) }
  for landmark in 0..landmark_count {
    vocabulary.lines.push("landmark e{landmark}")
    vocabulary.names.push(Phrase {
      text: "e{landmark}",
      meanings: [Meaning { start: :landmark(landmark) }],
    })
  }

  for name in ["the flood", "the long war"] { vocabulary.add_name(edit rng, name, landmark_count) }
  vocabulary
}

fn Vocabulary.add_idiom(edit self, edit rng: Rng, word: Str) {
  var idiom = Prefix { text: word, meanings: [] }
  for _ in 0..rng.between(1, 2) {
    taken = List.filled_by(rng.between(0, 2), _ => draw_step(edit rng))
    meaning = taken.map(step => ", {step_text(step)}").join("")
    @lines.push("phrase {word} \{when} = \{when}{meaning}")
    idiom.meanings.push(taken)
  }

  @idioms.push(idiom)
}

// Gives a name to some landmarks, some periods, or some of each.
fn Vocabulary.add_name(edit self, edit rng: Rng, text: Str, landmark_count: Size) {
  var name = Phrase { text, meanings: [] }
  for _ in 0..rng.between(1, 3) {
    if rng.chance(0.5) {
      landmark = rng.below(landmark_count)
      @lines.push("landmark e{landmark}, {text}")
      name.meanings.push_unique(Meaning { start: :landmark(landmark) })
    } else {
      period = draw_written(edit rng)
      @lines.push("period {text} = {period.text}")
      name.meanings.extend(period.meanings)
    }
  }

  @names.push(name)
}

pub fn Vocabulary.draw_start(self, edit rng: Rng) -> Phrase {
  if rng.chance(0.3) { draw_written(edit rng) } else { pick(edit rng, @names) }
}

pub fn prefix_for(step: Step) -> Prefix {
  Prefix { text: "{step_text(step)} from", meanings: [[step]] }
}

pub fn Vocabulary.draw_prefix(self, edit rng: Rng) -> Prefix {
  step = draw_step(edit rng)
  if rng.chance(0.3) { pick(edit rng, @idioms) } else { prefix_for(step) }
}

// Wraps `depth` rules around a phrase.
pub fn Vocabulary.draw_around(self, edit rng: Rng, phrase: Phrase, depth: Size) -> Phrase {
  prefixes = List.filled_by(depth, _ => @draw_prefix(edit rng))
  text = Text("{text_of(prefixes)} {phrase.text}".trim())
  if phrase.ends is some((first, last)) {
    return Phrase { text, meanings: drawn_ranges.meanings_before(prefixes, first, last) }
  }

  Phrase { ..phrase.then(meanings_of(prefixes)), text }
}

// The first prefix is nearest to the date.
pub fn text_of(prefixes: [Prefix]) -> Text {
  prefixes.reversed().map(prefix => prefix.text).join(" ")
}

pub fn meanings_of(prefixes: [Prefix]) -> List<List<Step>> {
  var found: List<List<Step>> = [[]]
  for prefix in prefixes {
    found = found.flat_map(taken => prefix.meanings.map(more => taken + more))
  }

  found
}
