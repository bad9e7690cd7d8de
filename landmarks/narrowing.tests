import random
import ../dates/days { Span }
import ../dates/routes { Count, Operation }
import ../dates/samples { between, day, one, show, summer, winter }
import ./facts { Way }
import ./ways { both, on, way }

fn dated(subject: Size, first: Str, last: Str) -> Fact {
  Fact { line: 0, subject, ways: [on(between(first, last))] }
}

fn relative(subject: Size, ways: [Way]) -> Fact { Fact { line: 0, subject, ways } }

fn narrowed(count: Size, facts: [Fact]) -> List<Text>? {
  found = from_covered(count, facts, between("1900-01-01", "1949-12-31"), (_, _) => {})
  if found.has_days { found.possible.map(show) } else { none }
}

test "doubt carries along a chain, in whatever order it's stated" {
  facts = [
    relative(2, [way([:next(one, summer)], 1)]),
    relative(1, [way([:next(one, winter)], 0)]),
    dated(0, "1923-10-01", "1924-01-31"),
  ]

  expect narrowed(3, facts) == [
    "1923-10-01..1924-01-31",
    "1923-12-01..1924-02-29 1924-12-01..1925-02-28",
    "1924-06-01..1924-08-31 1925-06-01..1925-08-31",
  ]
}

test "what's known of a later landmark narrows the one that it's dated from" {
  facts = [
    dated(0, "1923-10-01", "1924-01-31"),
    relative(1, [way([:next(one, winter)], 0)]),
    dated(1, "1925-01-01", "1925-12-31"),
  ]

  expect narrowed(2, facts) == ["1923-12-01..1924-01-31", "1925-01-01..1925-02-28"]
}

test "a fact with two anchors keeps both ways, and narrows neither anchor" {
  facts = [
    dated(0, "1912-01-01", "1912-12-31"),
    dated(1, "1947-01-01", "1947-12-31"),
    relative(2, [way([:same(summer)], 0), way([:same(summer)], 1)]),
  ]

  expect narrowed(3, facts) == [
    "1912-01-01..1912-12-31",
    "1947-01-01..1947-12-31",
    "1912-06-01..1912-08-31 1947-06-01..1947-08-31",
  ]

  // Once one way is ruled out, the other has to hold.
  expect narrowed(3, facts + [dated(2, "1940-01-01", "1949-12-31")])
    == ["1912-01-01..1912-12-31", "1947-06-01..1947-08-31", "1947-06-01..1947-08-31"]
}

test "a way with two ties narrows its subject and both anchors" {
  facts = [
    dated(0, "1920-01-01", "1929-12-31"),
    dated(1, "1915-01-01", "1924-12-31"),
    relative(2, [both(way([:after], 0), way([:before], 1))]),
  ]

  expect narrowed(3, facts)
    == ["1920-01-01..1924-12-29", "1920-01-03..1924-12-31", "1920-01-02..1924-12-30"]
}

test "an anchor keeps only the days that go with the rest of the same way" {
  (in_1921, in_1925) = (dated(1, "1921-07-01", "1921-07-01"), dated(1, "1925-07-01", "1925-07-01"))
  ways = [both(way([:back(one, :day)], 0), in_1921.ways[0]), both(days_from(0, 1), in_1925.ways[0])]
  expect narrowed(2, [relative(1, ways)]) == [
    "1921-07-02..1921-07-02 1925-06-30..1925-06-30",
    "1921-07-01..1921-07-01 1925-07-01..1925-07-01",
  ]
}

test "an impossible order leaves no days" {
  expect narrowed(2, [relative(0, [way([:after], 1)]), relative(1, [way([:after], 0)])]) is none
  expect narrowed(1, [relative(0, [way([:before], 0)])]) is none
}

fn days_from(anchor: Size, days: Int) -> Way {
  count = Count { least: max(days.abs(), 1), most: max(days.abs(), 1) }
  if days == 0 { return way([], anchor) }
  way([if days > 0 { :forward(count, :day) } else { :back(count, :day) }], anchor)
}

type Gap = Int where -20 <= it <= 20

// The days from one landmark of a circle to the next. Either of them may be the fact's subject.
data Link { gap: Gap, is_reversed: Bool }

type Links = List<Link> where it.size <= 4

test "a circle that's a day out is refuted without dragging others along" (links: Links, turn: u8) {
  set_time_limit(120s)
  var facts = List<Fact>()
  for at, link in links {
    (subject, anchor, sign) = if link.is_reversed { (at, at + 1, -1) } else { (at + 1, at, 1) }
    facts.push(relative(subject, [days_from(anchor, sign * link.gap)]))
  }

  facts.push(relative(0, [days_from(links.size, 1 - links.sum(link => link.gap))]))
  bystander = links.size + 1
  facts.insert(turn % (facts.size + 1), relative(bystander, [way([:after], 0)]))

  var times = 0
  found = from_covered(bystander + 1, facts, between("1900-01-01", "1901-12-31"), (_, landmark) => {
    if landmark == bystander { times += 1 }
  })

  expect not found.has_days and times <= 40
}

const circling_operations: List<Operation> = [
  :after,
  :before,
  :onward,
  :until,
  :next(one, winter),
  :previous(one, summer),
  :same(winter),
  :forward(one, :month),
  :back(Count { least: 1, most: 40 }, :day),
]

fn draw_way(edit rng: random.Rng) -> Way {
  first = day("1900-01-01") + rng.below(1100)
  if rng.chance(0.3) { return on(Days.of([Span { first, last: first + 300 }])) }

  anchor = Size(rng.below(3))
  way(rng.sample(circling_operations, rng.between(1, 2)), anchor)
}

test "a circle that goes a day at a time ends as if each fact were just applied in turn" (
  seed: u64,
) {
  set_time_limit(120s)
  var rng = random.new(seed)
  (inclusive, strict) = if rng.chance(0.5) {
    (Operation.onward, Operation.after)
  } else {
    (:until, :before)
  }

  var facts: List<Fact> = [relative(0, [way([inclusive], 1)]), relative(1, [way([strict], 0)])]
  for edit fact in facts {
    if rng.chance(0.5) { fact.ways[0] = both(fact.ways[0], draw_way(edit rng)) }
    if rng.chance(0.5) { fact.ways.push(draw_way(edit rng)) }
  }

  facts.push(relative(2, [draw_way(edit rng)]))
  rng.shuffle(edit facts)

  covered = between("1900-01-01", "1902-12-31")
  var expected = List.filled(3, covered)
  var has_narrowed = true
  while has_narrowed {
    has_narrowed = false
    for fact in facts {
      if not fact.narrow(edit expected).is_empty() { has_narrowed = true }
    }
  }

  found = from_covered(3, facts, covered, (_, _) => {})
  expect found.has_days == not expected.any(days => days.is_empty())
  if found.has_days { expect found.possible == expected }
}
