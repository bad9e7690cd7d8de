// Compares the parser with one that tries every way to cut a phrase up, on drawn patterns that have
// every kind of piece. Both turn their steps into routes by Route.then.

import random { Rng }
import ../dates/calendar { Part, Period, Season }
import ../dates/routes { Count, Operation, Route, Start }
import ../dates/samples { summer, third, winter }
import ./phrases { Grammar }
import ./statements

// Names begin with one another, have several meanings, and clash with what's built in.
const definitions = """
  years 1850 to 1999
  number a, a few, twenty = 2 to 3
  number a few, few = 4
  number a few = 5
  season high, high summer, summer = June 1 to August 31
  season high = December 1 to February 29
  part early, high = 0/3 to 1/3
  part early in, high = 1/3 to 2/3
  period 1923, war, high war = 1914 to 1918
  landmark fire, war, fire or so
  """

fn exactly(count: Int) -> Count { Count { least: count, most: count } }

// Every number that can be spelled with the words that are drawn.
fn all_numbers() -> List<(Text, Count)> {
  some_few = Count { least: 2, most: 3 }
  var found: List<(Text, Count)> = [
    ("a", some_few),
    ("a few", some_few),
    ("twenty", some_few),
    ("a few", exactly(4)),
    ("few", exactly(4)),
    ("a few", exactly(5)),
  ]

  plain = [("one", 1), ("twenty", 20), ("twenty one", 21), ("1923", 1923)]
  for at, (from, least) in plain {
    found.push((from, exactly(least)))
    for (to, most) in plain[at..] { found.push(("{from} or {to}", Count { least, most })) }
  }

  found
}

const numbers = all_numbers()

const seasons: List<(Text, Season)> = [
  ("high", summer),
  ("high summer", summer),
  ("summer", summer),
  ("high", winter),
]

const parts: List<(Text, Part)> = [
  ("early", third(0)),
  ("high", third(0)),
  ("early in", third(1)),
  ("high", third(1)),
]

const starts: List<(Text, Start)> = [
  ("1923", :fixed(Period.of_years(1923, 1923))),
  ("'90s", :fixed(Period.of_years(1890, 1899))),
  ("'90s", :fixed(Period.of_years(1990, 1999))),
  ("war", :fixed(Period.of_years(1914, 1918))),
  ("1923", :fixed(Period.of_years(1914, 1918))),
  ("high war", :fixed(Period.of_years(1914, 1918))),
  ("fire", :landmark(0)),
  ("war", :landmark(0)),
  ("fire or so", :landmark(0)),
]

table Piece | spelling: Str {
  when      | `{when}`
  and_other | `{other}`
  or_other  | `{other}`
  date      | `{date}`
  number    | `{number}`
  season    | `{season}`
  part      | `{part}`
  word      | "in"
  choice    | "(or|or so|high)"
  optional  | "[in|one]"
}

// What a piece may match, apart from a whole phrase.
fn Piece.texts(self) -> List<Text> {
  match self {
    :when | :and_other | :or_other | :date => starts.map(each => each.0)
    :number => numbers.map(each => each.0)
    :season => seasons.map(each => each.0)
    :part => parts.map(each => each.0)
    :word => ["in"]
    :choice => ["or", "or so", "high"]
    :optional => ["in", "one", ""]
  }
}

fn Piece.takes_phrase(self) -> Bool { self is :when | :and_other | :or_other }

fn draw_pattern(edit rng: Rng) -> List<Piece> {
  var pattern = rng.sample([Piece.number, :season, :part, :word, :choice], rng.between(1, 3))
  if rng.chance(0.3) { pattern.push(:optional) }
  if rng.chance(0.8) {
    pattern.push(if rng.chance(0.6) { :when } else { :date })
  }

  rng.shuffle(edit pattern)
  pattern
}

// Most of these have no slot but their dates, so that they have no steps and can hold each other.
fn draw_two_date_pattern(edit rng: Rng) -> List<Piece> {
  var pattern: List<Piece> = [if rng.chance(0.5) { :word } else { :choice }]
  if rng.chance(0.4) {
    pattern = rng.sample([Piece.number, :season, :part, :word], rng.between(1, 2))
  }

  if rng.chance(0.2) { pattern.push(:optional) }

  first = if rng.chance(0.7) { 0 } else { rng.below(pattern.size + 1) }
  second = if rng.chance(0.7) { pattern.size } else { rng.between(first, pattern.size) }
  pattern.insert(second, if rng.chance(0.5) { :and_other } else { :or_other })
  pattern.insert(first, :when)
  pattern
}

// Each slot adds a step, in the pattern's order. Those after an {other} are that half's.
fn rule_text(pattern: [Piece]) -> Text {
  start = pattern.first_where(piece => piece is :when | :date)?.spelling else "issue"
  steps = pattern.map(piece => match piece {
    :number => `, back {number} days`
    :season => `, next 1 {season}`
    :part => `, {part}`
    :and_other => ` and {other}`
    :or_other => ` or {other}`
    else => ""
  })

  "phrase {pattern.map(piece => piece.spelling).join(" ")} = {start}{steps.join("")}"
}

fn draw_phrase(edit rng: Rng, patterns: [List<Piece>], depth: Size) -> Text {
  pattern: List<Piece> = if depth == 0 { [:date] } else { patterns[rng.below(patterns.size)] }
  var phrase = ""
  for piece in pattern {
    texts = piece.texts()
    phrase += " "
      + if piece.takes_phrase() {
        draw_phrase(edit rng, patterns, depth - 1)
      } else {
        texts[rng.below(texts.size)]
      }
  }

  phrase
}

// A reading is the routes whose common days it has. There are several if `and` made it.
type Reading = List<Route>

// One way to group some words, with one meaning for each of them. It has several readings if `or`
// made it.
data Grouping {
  readings: List<Reading>,
  // Whether each of its steps is a part. Those of a rule that starts from the issue are left out.
  kinds: List<Bool> = [],
  // The kinds of step that words which lead into it can't have.
  barred: List<Bool> = [],
}

// What some pieces of a pattern were matched with. A date's slot has every grouping of its words.
data Filled {
  inner: List<Grouping>? = none,
  other: List<Grouping>? = none,
  steps: List<Operation> = [],
  other_steps: List<Operation> = [],
}

// Joins one piece's match to that of the pieces after it.
fn Filled.before(self, tail: Filled) -> Filled {
  if @other is not none { return Filled { other: @other, other_steps: tail.steps } }
  Filled { ..tail, inner: @inner else tail.inner, steps: @steps + tail.steps }
}

// Steps have to count from all of a grouping's readings, and can't from one that `and` made.
fn take_steps(groupings: [Grouping], steps: [Operation]) -> List<Grouping> {
  var found =
    groupings.filter(each => steps.is_empty() or each.readings.all(reading => reading.size == 1))
  for edit grouping in found {
    for step in steps {
      grouping.kinds.push(step is :part(_))
      for edit reading in grouping.readings { reading[0] = reading[0].then(step) }
    }
  }

  found
}

fn starting_at(start: Start) -> Grouping { Grouping { readings: [[Route { start }]] } }

fn Filled.groupings(self, pattern: [Piece]) -> List<Grouping> {
  inner = @inner else return take_steps([starting_at(:issue)], @steps)
    .map(each => Grouping { ..each, kinds: [] })

  firsts = take_steps(inner, @steps)
  other = @other else {
    if pattern.last() != :when { return firsts.map(each => Grouping { ..each, barred: [] }) }
    return firsts.filter(each => not @steps.any(step => each.barred.has(step is :part(_))))
  }

  is_led_into = pattern[0] is :when and pattern.has(:or_other)
  barred = other.flat_map(each => each.kinds).filter(kind => not inner.any(a => a.kinds.has(kind)))
  seconds = take_steps(other, @other_steps)
  firsts.flat_map(first => seconds.map(second => Grouping {
    readings: if pattern.has(:and_other) {
      first.readings.flat_map(a => second.readings.map(b => a + b))
    } else {
      first.readings + second.readings
    },
    kinds: first.kinds + second.kinds,
    barred: if is_led_into { first.barred + barred } else { [] },
  }))
}

fn named<T: Plain + Owned>(terms: [(Text, T)], words: [Text]) -> List<T> {
  text = words.join(" ")
  terms.filter(term => term.0 == text).map(term => term.1)
}

fn plain_starts(words: [Text]) -> List<Grouping> {
  named(starts, words).map(start => starting_at(start))
}

fn plain_groupings(patterns: [List<Piece>], words: [Text]) -> List<Grouping> {
  var found = plain_starts(words)
  for pattern in patterns {
    for filled in fill_all(patterns, pattern, words) { found.append(filled.groupings(pattern)) }
  }

  Set.of(found).keys()
}

fn fill_all(patterns: [List<Piece>], pieces: [Piece], words: [Text]) -> List<Filled> {
  if pieces is [piece] { return fill(patterns, piece, words) }

  var found = List<Filled>()
  for cut in 0..=words.size {
    // A phrase is only tried once the later pieces have matched, or it would recurse without end.
    if pieces[0].takes_phrase() {
      tails = fill_all(patterns, pieces[1..], words[cut..])
      if tails.is_empty() { continue }
      for head in fill(patterns, pieces[0], words[..cut]) {
        found.append(tails.map(tail => head.before(tail)))
      }
    } else {
      for head in fill(patterns, pieces[0], words[..cut]) {
        found.append(fill_all(patterns, pieces[1..], words[cut..]).map(tail => head.before(tail)))
      }
    }
  }

  found
}

fn fill(patterns: [List<Piece>], piece: Piece, words: [Text]) -> List<Filled> {
  match piece {
    :when | :and_other | :or_other | :date => {
      found = if piece is :date { plain_starts(words) } else { plain_groupings(patterns, words) }
      if found.is_empty() { return [] }
      [if piece is :when | :date { Filled { inner: found } } else { Filled { other: found } }]
    }
    :number => named(numbers, words).map(count => Filled { steps: [:back(count, :day)] })
    :season => named(seasons, words).map(season => Filled { steps: [:next(exactly(1), season)] })
    :part => named(parts, words).map(part => Filled { steps: [:part(part)] })
    :word | :choice | :optional => if piece.texts().has(words.join(" ")) { [Filled {}] } else { [] }
  }
}

// What tells a reading from another: whether `and` made it, and which pieces it has. `seen` numbers
// the pieces.
fn identity(reading: Reading, edit seen: List<Route>) -> (Bool, List<Int>) {
  for route in reading { seen.push_unique(route.finished()) }
  pieces = reading.filter_map(route => seen.find(route.finished()))
  (reading.size > 1, Set.of(pieces).keys().sorted())
}

fn check_patterns(edit rng: Rng, patterns: [List<Piece>], most_words: Int) {
  rules = patterns.map(pattern => rule_text(pattern))
  grammar = Grammar(statements.read("{definitions}\n{rules.join("\n")}"))
  for _ in 0..10 {
    var words = draw_phrase(edit rng, patterns, rng.between(1, 2)).words().map(word => Text(word))
    if rng.chance(0.2) { _ = words.remove(rng.below(words.size)) }
    if words.size > most_words { continue }
    Log.line("reading {words.join(" ")} by {rules.join("; ")}")

    var seen = List<Route>()
    found = grammar.parse(words.join(" ")).map(parse => identity(parse.last.routes, edit seen))
    readings = plain_groupings(patterns, words).flat_map(grouping => grouping.readings)
    expected = Set.of(readings.map(reading => identity(reading, edit seen)))
    expect Set.of(found) == expected and found.size == expected.size
  }
}

test "drawn patterns find every reading once, and no others" (seed: u64) {
  set_time_limit(120s)
  var rng = random.new(seed)
  patterns = List.filled_by(rng.between(1, 5), _ => draw_pattern(edit rng))
  check_patterns(edit rng, patterns, Int.max_value())
}

test "so do drawn patterns with two dates" (seed: u64) {
  set_time_limit(120s)
  var rng = random.new(seed)
  patterns = List.filled_by(rng.between(0, 2), _ => draw_pattern(edit rng))
    + List.filled_by(rng.between(1, 3), _ => draw_two_date_pattern(edit rng))

  // The plain parser's time grows severalfold with each word.
  check_patterns(edit rng, patterns, 9)
}
