// Invents a history, states it vaguely in the sample vocabulary's words, and adds one wrong order.

import random { Rng }
import time { Date }
import ../tests/village { village }
import ../vague { Almanac }

// Landmarks share a second name in pairs.
fn names(landmark: Int) -> Text { "e{landmark}, pair{landmark / 2}" }

// Returns words that are true of `day`, when they're put before an event on `anchor`.
fn distance(day: Date, anchor: Date) -> Text {
  side = if day > anchor { "after" } else { "before" }
  years = (Int(day.year) - anchor.year).abs()
  if day == anchor { return "during" }
  if (day.day_number() - anchor.day_number()).abs() <= 180 { return "shortly {side}" }
  if years == 0 { side } else { "{years} year {side}" }
}

data History { days: List<Date> = [], lines: List<Text> = [] }

fn History.add_dated(edit self, edit rng: Rng, year: Int) {
  dates = "{year - rng.below(5)} to {year + rng.below(5)}"
  @lines.push("landmark {names(@days.size)} = {dates}")
  @days.push(Date { year, month: rng.between(1, 12), day: rng.between(1, 28) })
}

fn History.relate(edit self, edit rng: Rng, subject: Int, anchor: Int) {
  is_vague = rng.chance(0.3) and anchor / 2 != subject / 2
  name = if is_vague { "pair{anchor / 2}" } else { "e{anchor}" }
  @lines.push("landmark {names(subject)} = {distance(@days[subject], @days[anchor])} {name}")
}

fn History.draw(edit rng: Rng, count: Size) -> History {
  var history = History {}
  history.add_dated(edit rng, 1900)
  history.add_dated(edit rng, 1920)
  for subject in 2..count {
    if rng.chance(0.1) {
      history.add_dated(edit rng, rng.between(1880, 1960))
    } else {
      anchor = rng.below(subject)
      day = history.days[anchor].day_number() + rng.between(-900, 900)
      history.days.push(Date.from_day_number(day))
      history.relate(edit rng, subject, anchor)
    }
  }

  for _ in 0..count * 3 / 4 {
    (a, b) = (rng.below(count), rng.below(count))
    if history.days[a] >= history.days[b] { continue }
    if rng.chance(0.3) {
      history.relate(edit rng, b, a)
    } else {
      history.lines.push("order e{a} < e{b}")
    }
  }

  history
}

fn check_wrong_order(seed: Int, count: Size) {
  var rng = random.new(u64(seed))
  var lines = History.draw(edit rng, count).lines
  lines.push("order e1 < e0")
  rng.shuffle(edit lines)
  _ = Almanac.compile(concat([village, lines.join("\n")])) catch refusal {
    expect refusal.kind == :conflict
    expect refusal.statements.any(statement => statement.text == "order e1 < e0")
    return
  }

  panic("a wrong order was accepted")
}

test "a wrong order among 200 landmarks is refused quickly" {
  set_time_limit(30s)
  check_wrong_order(0, 200)
}

test "a wrong order is refused quickly whatever history it's in" {
  set_time_limit(30s)
  check_wrong_order(each(1..40), 200)
}
