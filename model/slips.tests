// Dates a sale from a fair, and then adds an order that puts the two the other way round.

import random { Rng }
import ../tests/drawing { pick }
import ../tests/village { village }
import ../vague { Almanac }

const seasons = ["spring", "summer", "autumn", "winter", "harvest", "Christmas", "year", "February"]

// Returns a date that's never earlier than the fair if `side` is "after", and else never later.
fn draw_date(edit rng: Rng, side: Str) -> Text {
  (season, other_season) = (pick(edit rng, seasons), pick(edit rng, seasons))
  lead = pick(edit rng, ["shortly", "two weeks", "a month", "a year", "the {season}"])
  near = if rng.chance(0.5) { "the fair" } else { "{lead} {side} the fair" }
  far = pick(edit rng, ["the", "late in the"])
    + " {other_season} "
    + pick(edit rng, ["{side} the fair", "{side} the feast", "of the feast", "before the bus came"])

  (first, last) = if side == "after" { (near, far) } else { (far, near) }
  if rng.chance(0.7) { "between {first} and {last}" } else { "from {first} until {last}" }
}

fn check_slip(edit rng: Rng) {
  (side, order) = pick(edit rng, [("after", "sale < fair"), ("before", "fair < sale")])
  var date = draw_date(edit rng, side)
  if rng.chance(0.3) {
    date = "either the {pick(edit rng, seasons)} {side} the fair else {date}"
  }

  slip: List<Text> = ["landmark the sale = {date}", "order {order}"]
  fair = pick(edit rng, ["", "", " = the {pick(edit rng, seasons)} of 1840 to 1999"])
  text = """
    phrase either \{when} else \{other} = \{when} or \{other}
    landmark the feast
    landmark the fair{fair}
    {slip.join("\n")}
    """

  Log.line("compiling {text}")
  _ = Almanac.compile(concat([village, text])) catch refusal {
    expect refusal.kind == :conflict
    expect refusal.statements.any(statement => statement.text == slip[0])
    return
  }

  panic("a wrong order was accepted")
}

test "a wrong order beside a two-date phrase is refused quickly, whatever is at either end" {
  set_time_limit(30s)
  var rng = random.new(u64(each(0..40)))
  check_slip(edit rng)
}
