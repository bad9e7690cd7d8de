// Joins the ends of a range such as "late 1923 to the spring of 1925".

import ../dates/calendar { Period, first_tick, last_tick, ticks_per_year }
import ../dates/days { Days }
import ../dates/routes { Operation, Route }
import ./statements { Statement }
import ./written { Bound, Years }

// One meaning of a range's end: a written date, and the parts and seasons that were taken of it.
pub type End {
  date: Bound,
  route: Route,
  first_step: Operation? = none,
  statements: List<Statement> = [],
}

pub fn End.new(date: Bound) -> End { End { date, route: Route { start: :fixed(date.period) } } }

// Whether it's just the written date, with no rule around it.
pub fn End.is_plain(self) -> Bool { @statements.is_empty() }

// Returns none if a rule with these steps can't be in an end.
pub fn End.then(self, steps: [Operation], statements: [Statement]) -> End? {
  var end = copy self
  for step in steps {
    if step.kind() is :move { return none }
    end.route = end.route.then(step)
    end.first_step = end.first_step else step
  }

  for statement in statements { end.statements.push_unique(statement) }
  end
}

// Keeps the first of the ends that would make the same ranges.
pub fn distinct(take ends: List<End>) -> List<End> {
  var seen = Set<(Bound, Route, Operation?)>()
  ends.retain(end => seen.add((end.date, end.route, end.first_step)))
  ends
}

// `ends` tells apart two ranges that only happen to have the same days.
pub data Joined { period: Period, ends: (Route, Route), statements: List<Statement> }

// Two plain ends are left to written.periods.
pub fn join(from: End, to: End, years: Years) -> Joined? {
  if from.is_plain() and to.is_plain() { return none }
  if written.range(from.date, to.date, years) is none or is_one_season(from, to) { return none }

  first = (try from.days().spans.first()).first
  last = (try to.days().spans.last()).last
  if last < first { return none }

  Joined {
    period: Period { first: first_tick(first), last: last_tick(last) },
    ends: (from.route.finished(), to.route.finished()),
    statements: Set.of(from.statements + to.statements).keys(),
  }
}

// "The winter of 1923 to 1924" names the two years of one winter.
fn is_one_season(from: End, to: End) -> Bool {
  from.first_step is some(:same(season))
    and season.last >= ticks_per_year
    and from.date.period.size() == ticks_per_year
    and to.date.period == from.date.period.in_year(1)
    and to.is_plain()
}

fn End.days(self) -> Days {
  :fixed(period) = @route.start else panic("a route keeps its kind of start")
  @route.destinations(Days.of([period.span()]))
}
