// A wrong order is refused quickly, whatever is drawn around it.

import random { Rng }
import time { Date }
import ./drawing { pick }
import ./village { conflict }

// Landmarks share a second name in pairs.
fn names(landmark: Int) -> Text { "e{landmark}, pair{landmark / 2}" }

// Returns words that are true of `day`, when they're put before an event on `anchor`.
fn distance(day: Date, anchor: Date) -> Text {
  side = if day > anchor { "after" } else { "before" }
  years = (Int(day.year) - anchor.year).abs()
  if day == anchor { return "during" }
  if (day.day_number() - anchor.day_number()).abs() <= 180 { return "shortly {side}" }
  if years == 0 { side } else { "{years} year {side}" }
}

// An invented history, and lines that state it vaguely in the sample vocabulary's words.
data History { days: List<Date> = [], lines: List<Text> = [] }

fn History.add_dated(edit self, edit rng: Rng, year: Int) {
  dates = "{year - rng.below(5)} to {year + rng.below(5)}"
  @lines.push("landmark {names(@days.size)} = {dates}")
  @days.push(Date { year, month: rng.between(1, 12), day: rng.between(1, 28) })
}

fn History.relate(edit self, edit rng: Rng, subject: Int, anchor: Int) {
  is_vague = rng.chance(0.3) and anchor / 2 != subject / 2
  name = if is_vague { "pair{anchor / 2}" } else { "e{anchor}" }
  @lines.push("landmark {names(subject)} = {distance(@days[subject], @days[anchor])} {name}")
}

fn History.draw(edit rng: Rng, count: Size) -> History {
  var history = History {}
  history.add_dated(edit rng, 1900)
  history.add_dated(edit rng, 1920)
  for subject in 2..count {
    if rng.chance(0.1) {
      history.add_dated(edit rng, rng.between(1880, 1960))
    } else {
      anchor = rng.below(subject)
      day = history.days[anchor].day_number() + rng.between(-900, 900)
      history.days.push(Date.from_day_number(day))
      history.relate(edit rng, subject, anchor)
    }
  }

  for _ in 0..count * 3 / 4 {
    (a, b) = (rng.below(count), rng.below(count))
    if history.days[a] >= history.days[b] { continue }
    if rng.chance(0.3) {
      history.relate(edit rng, b, a)
    } else {
      history.lines.push("order e{a} < e{b}")
    }
  }

  history
}

fn check_history(seed: Int, count: Size) {
  var rng = random.new(u64(seed))
  var lines = History.draw(edit rng, count).lines
  lines.push("order e1 < e0")
  rng.shuffle(edit lines)
  expect conflict(lines.join("\n")).has("order e1 < e0")
}

test "a wrong order among 200 landmarks is refused quickly" {
  set_time_limit(30s)
  check_history(0, 200)
}

test "a wrong order is refused quickly whatever history it's in" {
  set_time_limit(30s)
  check_history(each(1..40), 200)
}

const seasons = ["spring", "summer", "autumn", "winter", "harvest", "Christmas", "year", "February"]

// Returns a date that's never earlier than the fair if `side` is "after", and else never later.
fn draw_date(edit rng: Rng, side: Str) -> Text {
  (season, other_season) = (pick(edit rng, seasons), pick(edit rng, seasons))
  lead = pick(edit rng, ["shortly", "two weeks", "a month", "a year", "the {season}"])
  near = if rng.chance(0.5) { "the fair" } else { "{lead} {side} the fair" }
  far = pick(edit rng, ["the", "late in the"])
    + " {other_season} "
    + pick(edit rng, ["{side} the fair", "{side} the feast", "of the feast", "before the bus came"])

  (first, last) = if side == "after" { (near, far) } else { (far, near) }
  if rng.chance(0.7) { "between {first} and {last}" } else { "from {first} until {last}" }
}

// Dates a sale from a fair, and then adds an order that puts the two the other way round.
fn check_sale(edit rng: Rng) {
  (side, order) = pick(edit rng, [("after", "sale < fair"), ("before", "fair < sale")])
  var date = draw_date(edit rng, side)
  if rng.chance(0.3) {
    date = "either the {pick(edit rng, seasons)} {side} the fair else {date}"
  }

  slip: List<Text> = ["landmark the sale = {date}", "order {order}"]
  fair = pick(edit rng, ["", "", " = the {pick(edit rng, seasons)} of 1840 to 1999"])
  text = """
    phrase either \{when} else \{other} = \{when} or \{other}
    landmark the feast
    landmark the fair{fair}
    {slip.join("\n")}
    """

  Log.line("compiling {text}")
  expect conflict(text).has(slip[0])
}

test "a wrong order beside a two-date phrase is refused quickly, whatever is at either end" {
  set_time_limit(30s)
  var rng = random.new(u64(each(0..40)))
  check_sale(edit rng)
}
