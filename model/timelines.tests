// A plain model of what some statements allow, which goes a day at a time.
//
// It tries each combination of the statements' readings, and strikes out each day of a landmark
// that no day of another goes with. If any days are left, it tests a timeline of them against the
// readings, so its "possible" is as sure as its "impossible".

import ./drawn_phrases { Meaning }
import ./steps { Run, Step, Stretch, day_count, indexed_day, marked }

// For each landmark, whether it could be on each of the covered days.
pub type Grid = List<List<Bool>>

// What a statement says of one landmark. An order says one of these for each `<`.
// It's true if all the meanings of some reading are.
pub data Clause { subject: Size, readings: List<List<Meaning>> }

// A reading with a half that dates a landmark from itself is set aside if another has none.
pub fn Clause.new(subject: Size, readings: [List<Meaning>]) -> Clause {
  others = readings.filter(reading => reading.all(meaning => meaning.start != :landmark(subject)))
  Clause { subject, readings: if others.is_empty() { copy readings } else { others } }
}

fn from_day(day: Int, taken: [Step]) -> List<Run> {
  Stretch { first: indexed_day(day), last: indexed_day(day) }.follow(taken)
}

// A timeline has a numbered day for each landmark.
pub fn Clause.is_true(self, timeline: [Int]) -> Bool {
  @readings.any(reading => reading.all(meaning => {
    runs = match meaning.start {
      :period(period) => period.follow(meaning.steps)
      :landmark(anchor) => from_day(timeline[anchor], meaning.steps)
      :issue => panic("no drawn landmark is dated from the issue")
    }

    runs.any(run => run.first <= timeline[@subject] <= run.last)
  }))
}

// One meaning in a clause, with the days that its subject may be on for each day of its anchor.
data Table { clause: Clause, anchor: Size, allowed: List<List<Run>> }

fn Table.new(subject: Size, meaning: Meaning) -> Table {
  clause = Clause(subject, [[meaning]])
  match meaning.start {
    :period(period) => Table {
      clause,
      anchor: subject,
      allowed: List.filled(day_count, period.follow(meaning.steps)),
    }
    :landmark(anchor) => Table {
      clause,
      anchor,
      allowed: List.filled_by(day_count, day => from_day(day, meaning.steps)),
    }
    :issue => panic("no drawn landmark is dated from the issue")
  }
}

fn Table.strike_out(self, edit grid: Grid) {
  // The subject's first day that's on or after each day.
  var next = List.filled(day_count + 1, Int.max_value())
  for day in reverse 0..day_count {
    next[day] = if grid[@clause.subject][day] { day } else { next[day + 1] }
  }

  // The end of the longest run that's still allowed from each day.
  var reach = List.filled(day_count + 1, -1)
  for day, runs in @allowed {
    if not grid[@anchor][day] { continue }
    grid[@anchor][day] = false
    for run in runs {
      first = run.first.clamp(0, day_count)
      if next[first] <= run.last { grid[@anchor][day] = true }
      reach[first] = max(reach[first], run.last)
    }
  }

  var reached = -1
  for day in 0..day_count {
    reached = max(reached, reach[day])
    if day > reached { grid[@clause.subject][day] = false }
  }
}

// A reading has a table for each of its meanings.
type Tables = List<Frozen<Table>>

// Returns the days that are left by each combination of readings that has a timeline.
fn outcomes(open: [List<Tables>], chosen: [Frozen<Table>], take grid: Grid) -> List<Grid> {
  loop {
    was = copy grid
    for table in chosen { table.strike_out(edit grid) }
    if grid.any(days => not days.has(true)) { return [] }
    if grid == was { break }
  }

  if open.first() is some(readings) {
    return readings.flat_map(tables => outcomes(open[1..], copy chosen + tables, grid))
  }

  earliest = grid.filter_map(days => days.find(true).map(day => Int(day)))
  expect chosen.all(table => table.clause.is_true(earliest))
  [grid]
}

// Returns none if no timeline within `grid` satisfies the clauses. Otherwise the result has every
// day of those that do, and unless the clauses form a loop, it has no others.
pub fn solve(clauses: [Clause], grid: Grid) -> Grid? {
  open = clauses
    .sorted_by(clause => clause.readings.size)
    .map(
      clause => clause.readings.map(
        reading => reading.map(meaning => Frozen.of(Table(clause.subject, meaning)))
      )
    )
  found = outcomes(open, [], grid)
  if found.is_empty() { return none }
  List.filled_by(
    grid.size,
    landmark => List.filled_by(day_count, day => found.any(each => each[landmark][day])),
  )
}

// Whether some clause relates landmarks that are already related, or one to itself. Two halves
// that name one landmark relate it twice.
pub fn has_loop(clauses: [Clause], landmark_count: Size) -> Bool {
  var groups = List.filled_by(landmark_count, landmark => landmark)
  for clause in clauses {
    for reading in clause.readings {
      named = reading.map(meaning => meaning.start).filter(start => start is :landmark(_))
      if Set.of(named).size < named.size { return true }
    }

    for start in Set.of(clause.readings.join([]).map(meaning => meaning.start)) {
      :landmark(anchor) = start else continue
      (ours, theirs) = (groups[clause.subject], groups[anchor])
      if ours == theirs { return true }
      groups = groups.map(group => if group == theirs { ours } else { group })
    }
  }

  false
}
