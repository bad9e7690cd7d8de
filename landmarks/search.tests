import ../dates/days { Span }
import ../dates/routes { Count, Operation }
import ../dates/samples { between, day, one, summer, third, winter }
import ./chronicle { Chronicle }
import ./facts { Way }
import ./ways { both, on, on_day, way }

fn conflict(count: Size, facts: [Fact]) -> List<Int>? {
  find_conflict(count, facts, between("1929-01-01", "1931-12-31"))?.keys().sorted()
}

test "a circle is named, and the statements around it aren't" {
  facts = [
    Fact { line: 1, subject: 0, ways: [on(between("1929-01-01", "1929-12-31"))] },
    Fact { line: 2, subject: 1, ways: [way([:after], 0)] },
    Fact { line: 3, subject: 3, ways: [way([:after], 1)] },
    Fact { line: 4, subject: 2, ways: [way([:next(one, winter)], 1)] },
    Fact { line: 5, subject: 0, ways: [way([:after], 2)] },
  ]

  expect conflict(4, facts) == [2, 4, 5]
  expect conflict(4, facts[..4]) is none
}

test "a circle of undated landmarks is refused quickly, however much is dated from it" {
  var facts = List.filled_by(1000, at => Fact {
    line: at,
    subject: at + 2,
    ways: [way([:next(one, winter)], 0)],
  })

  facts.push(Fact { line: 1000, subject: 0, ways: [way([:after], 1)] })
  facts.push(Fact { line: 1001, subject: 0, ways: [way([:before], 1)] })
  expect find_conflict(1002, facts, between("1840-01-01", "1999-12-31")) == Set.of([1000, 1001])
}

test "a circle is spotted through a statement whose readings all point the same way" {
  after = Fact { line: 1, subject: 0, ways: [way([:after], 1)] }
  (other_reading, circle_size) = each(
    (way([:previous(one, winter)], 1), 2),
    (way([:next(one, winter)], 1), 0),
    (way([:before], 2), 0),
    (on_day(0), 0),
  )

  before = Fact { line: 2, subject: 0, ways: [way([:before], 1), other_reading] }
  expect circles.suggest(3, [after, before]).size == circle_size
}

test "a circle is spotted through both ties of a way" {
  inside = Fact { line: 1, subject: 2, ways: [both(way([:after], 0), way([:before], 1))] }
  reversed = Fact { line: 2, subject: 0, ways: [way([:after], 1)] }
  expect Set.of(circles.suggest(3, [inside, reversed])) == Set.of([0, 1])
  expect conflict(3, [inside, reversed]) == [1, 2]
}

// Puts `count` landmarks in order, each on the day of landmark 0 or of landmark 1.
fn crowd(first: Size, count: Size) -> List<Fact> {
  var facts = List<Fact>()
  for subject in first..first + count {
    facts.push(Fact { line: subject, subject, ways: [way([], 0), way([], 1)] })
    if subject == first { continue }
    facts.push(Fact { line: subject, subject, ways: [way([:after], subject - 1)] })
  }

  facts
}

test "a conflict that takes a search is found behind many choices that have no part in it" {
  // Each of these shares its day with one of two undated landmarks, so the search has to choose.
  var facts = List<Fact>()
  for pair in 0..60 {
    (anchor, subject) = (5 + pair * 3, 7 + pair * 3)
    facts.push(Fact { line: anchor, subject, ways: [on_day(day("1930-06-01"))] })
    facts.push(Fact { line: subject, subject, ways: [way([], anchor), way([], anchor + 1)] })
  }

  expect conflict(185, facts + crowd(2, 2)) is none
  expect conflict(185, facts + crowd(2, 3)) == [2, 3, 4]
}

// The model tries every timeline of three landmarks on these days.
const sample_days = [
  "1922-11-30", "1922-12-01", "1923-02-28", "1923-07-01", "1923-07-02", "1923-08-01", "1924-01-15",
  "1924-07-01",
]

type Landmark = Int where 0 <= it <= 2

const sample_operations: List<Operation> = [
  :after,
  :before,
  :next(one, winter),
  :next(Count { least: 1, most: 2 }, summer),
  :previous(one, winter),
  :same(summer),
  :forward(Count { least: 1, most: 12 }, :month),
  :back(one, :day),
  :onward,
  :until,
  :within(one, :year),
  :part(third(1)),
]

// A mask has a bit for each of the sample days.
type Reading = dated(u8) | one_step(Landmark, u8) | two_steps(Landmark, u8, u8)

data Halves { first: Reading, second: Reading? }

data Stated { subject: Landmark, reading: Halves, other: Halves? }

fn masked_days(mask: u8) -> Days {
  var spans = List<Span>()
  for bit, date in sample_days {
    if (mask >> bit) & 1 == 1 { spans.push(Span { first: day(date), last: day(date) }) }
  }

  Days.of(spans)
}

fn Reading.way(self) -> Way {
  match self {
    :dated(mask) => on(masked_days(~mask))
    :one_step(anchor, a) => way([sample_operations[a % 12]], anchor)
    :two_steps(anchor, a, b) => way([sample_operations[a % 12], sample_operations[b % 12]], anchor)
  }
}

fn Halves.way(self) -> Way {
  if @second is some(second) { both(@first.way(), second.way()) } else { @first.way() }
}

fn all_timelines(facts: [Fact]) -> List<List<Day>> {
  var found = List<List<Day>>()
  days = sample_days.map(day)
  for a in days {
    for b in days {
      for c in days {
        if facts.all(fact => fact.holds([a, b, c])) { found.push([a, b, c]) }
      }
    }
  }

  found
}

test "narrowing and conflicts agree with trying every timeline" (stated: [Stated; 5], count: u8) {
  set_time_limit(120s)
  var facts = List<Fact>()
  for line, each in stated[..1 + count % 5] {
    var ways: List<Way> = [each.reading.way()]
    if each.other is some(other) { ways.push(other.way()) }
    facts.push(Fact { line, subject: each.subject, ways })
  }

  covered = masked_days(255)
  timelines = all_timelines(facts)
  if find_conflict(3, facts, covered) is some(lines) {
    named = facts.filter(fact => lines.has(fact.line))
    expect all_timelines(named).is_empty()
    for line in lines {
      expect not all_timelines(named.filter(fact => fact.line != line)).is_empty()
    }

    return
  }

  expect not timelines.is_empty()
  chronicle = Chronicle(3, facts, covered)
  for landmark, days in chronicle.possible {
    // The statements that are cited give the same days by themselves.
    cited = facts.filter(fact => chronicle.evidence(landmark).has(fact.line))
    expect Chronicle(3, cited, covered).possible[landmark] == days

    real = timelines.map(timeline => timeline[landmark])
    expect real.all(day => days.has(day))
    if facts.all(fact => fact.ways.size == 1) {
      expect days.earliest() == real.min() and days.spans.last()?.last == real.max()
    }
  }
}
