// Compares the parser with one that tries every way to cut a phrase up, on drawn patterns that have
// every kind of piece. Both turn their steps into routes by Route.then.

import random { Rng }
import ../dates/calendar { Part, Period, Season }
import ../dates/routes { Count, Operation, Route, Start }
import ../dates/samples { summer, third, winter }
import ./phrases { Grammar }
import ./statements

// Names begin with one another, have several meanings, and clash with what's built in.
const definitions = """
  years 1850 to 1999
  number a, a few, twenty = 2 to 3
  number a few, few = 4
  number a few = 5
  season high, high summer, summer = June 1 to August 31
  season high = December 1 to February 29
  part early, high = 0/3 to 1/3
  part early in, high = 1/3 to 2/3
  period war, 1923, high war = 1914 to 1918
  landmark fire, war, fire or so
  """

fn exactly(count: Int) -> Count { Count { least: count, most: count } }

// Every number that can be spelled with the words that are drawn.
fn all_numbers() -> List<(Text, Count)> {
  some_few = Count { least: 2, most: 3 }
  var found: List<(Text, Count)> = [
    ("a", some_few),
    ("a few", some_few),
    ("twenty", some_few),
    ("a few", exactly(4)),
    ("few", exactly(4)),
    ("a few", exactly(5)),
  ]

  plain = [("one", 1), ("twenty", 20), ("twenty one", 21), ("1923", 1923)]
  for at, (from, least) in plain {
    found.push((from, exactly(least)))
    for (to, most) in plain[at..] { found.push(("{from} or {to}", Count { least, most })) }
  }

  found
}

const numbers = all_numbers()

const seasons: List<(Text, Season)> = [
  ("high", summer),
  ("high summer", summer),
  ("summer", summer),
  ("high", winter),
]

const parts: List<(Text, Part)> = [
  ("early", third(0)),
  ("high", third(0)),
  ("early in", third(1)),
  ("high", third(1)),
]

const starts: List<(Text, Start)> = [
  ("1923", :fixed(Period.of_years(1923, 1923))),
  ("'90s", :fixed(Period.of_years(1890, 1899))),
  ("'90s", :fixed(Period.of_years(1990, 1999))),
  ("war", :fixed(Period.of_years(1914, 1918))),
  ("1923", :fixed(Period.of_years(1914, 1918))),
  ("high war", :fixed(Period.of_years(1914, 1918))),
  ("fire", :landmark(0)),
  ("war", :landmark(0)),
  ("fire or so", :landmark(0)),
]

table Piece | spelling: Str {
  when      | `{when}`
  date      | `{date}`
  number    | `{number}`
  season    | `{season}`
  part      | `{part}`
  word      | "in"
  choice    | "(or|or so|high)"
  optional  | "[in|one]"
}

// What a piece may match, apart from a whole phrase.
fn Piece.texts(self) -> List<Text> {
  match self {
    :when | :date => starts.map(each => each.0)
    :number => numbers.map(each => each.0)
    :season => seasons.map(each => each.0)
    :part => parts.map(each => each.0)
    :word => ["in"]
    :choice => ["or", "or so", "high"]
    :optional => ["in", "one", ""]
  }
}

fn draw_pattern(edit rng: Rng) -> List<Piece> {
  var pattern = rng.sample([Piece.number, :season, :part, :word, :choice], rng.between(1, 3))
  if rng.chance(0.3) { pattern.push(:optional) }
  if rng.chance(0.8) {
    pattern.push(if rng.chance(0.6) { :when } else { :date })
  }

  rng.shuffle(edit pattern)
  pattern
}

// Each slot adds a step, in the pattern's order.
fn rule_text(pattern: [Piece]) -> Text {
  start = pattern.first_where(piece => piece is :when | :date)?.spelling else "issue"
  steps = pattern.map(piece => match piece {
    :number => `, back {number} days`
    :season => `, next 1 {season}`
    :part => `, {part}`
    else => ""
  })

  "phrase {pattern.map(piece => piece.spelling).join(" ")} = {start}{steps.join("")}"
}

fn draw_phrase(edit rng: Rng, patterns: [List<Piece>], depth: Size) -> Text {
  pattern: List<Piece> = if depth == 0 { [:date] } else { patterns[rng.below(patterns.size)] }
  var phrase = ""
  for piece in pattern {
    texts = piece.texts()
    phrase += " "
      + if piece is :when {
        draw_phrase(edit rng, patterns, depth - 1)
      } else {
        texts[rng.below(texts.size)]
      }
  }

  phrase
}

// What some pieces of a pattern were matched with.
data Filled { inner: Route? = none, steps: List<Operation> = [] }

fn named<T: Plain + Owned>(terms: [(Text, T)], words: [Text]) -> List<T> {
  text = words.join(" ")
  terms.filter(term => term.0 == text).map(term => term.1)
}

fn plain_routes(patterns: [List<Piece>], words: [Text]) -> List<Route> {
  var found = named(starts, words).map(start => Route { start })
  for filled in patterns.flat_map(pattern => fill_all(patterns, pattern, words)) {
    var route = filled.inner else Route { start: :issue }
    for step in filled.steps { route = route.then(step) }
    found.push(route)
  }

  found
}

fn fill_all(patterns: [List<Piece>], pieces: [Piece], words: [Text]) -> List<Filled> {
  if pieces is [piece] { return fill(patterns, piece, words) }

  var found = List<Filled>()
  for cut in 0..=words.size {
    // A {when} is only tried once the other pieces have matched, or it would recurse without end.
    if pieces[0] is :when and fill_all(patterns, pieces[1..], words[cut..]).is_empty() { continue }
    for head in fill(patterns, pieces[0], words[..cut]) {
      for tail in fill_all(patterns, pieces[1..], words[cut..]) {
        found.push(Filled { inner: head.inner else tail.inner, steps: head.steps + tail.steps })
      }
    }
  }

  found
}

fn fill(patterns: [List<Piece>], piece: Piece, words: [Text]) -> List<Filled> {
  match piece {
    :when => plain_routes(patterns, words).map(route => Filled { inner: route })
    :date => named(starts, words).map(start => Filled { inner: Route { start } })
    :number => named(numbers, words).map(count => Filled { steps: [:back(count, :day)] })
    :season => named(seasons, words).map(season => Filled { steps: [:next(exactly(1), season)] })
    :part => named(parts, words).map(part => Filled { steps: [:part(part)] })
    :word | :choice | :optional => if piece.texts().has(words.join(" ")) { [Filled {}] } else { [] }
  }
}

test "drawn patterns find every reading once, and no others" (seed: u64) {
  set_time_limit(120s)
  var rng = random.new(seed)
  patterns = List.filled_by(rng.between(1, 5), _ => draw_pattern(edit rng))
  rules = patterns.map(pattern => rule_text(pattern))
  grammar = Grammar(statements.read("{definitions}\n{rules.join("\n")}"))
  for _ in 0..10 {
    var words = draw_phrase(edit rng, patterns, rng.between(1, 2)).words().map(word => Text(word))
    if rng.chance(0.2) { _ = words.remove(rng.below(words.size)) }
    Log.line("reading {words.join(" ")} by {rules.join("; ")}")

    found = grammar.parse(words.join(" "))
      .flat_map(parse => parse.last.routes.map(route => route.finished()))
    expected = Set.of(plain_routes(patterns, words).map(route => route.finished()))
    expect Set.of(found) == expected and found.size == expected.size
  }
}
