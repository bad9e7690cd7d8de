// The ways to read some words, and how they're built: from a date or a name, by wrapping a rule
// around another, or by pairing two.

import ../dates/routes { Kind, Operation, Route, Start }
import ./matching { Match }
import ./rules { Rule }
import ./statements { Statement }

pub type Source = written_date | name | issue_date | rule

// What some of a phrase's words mean, and the statements that say so. It has the days that all of
// its routes lead to. There's one route, unless `and` made it.
pub data Stage { words: Text, source: Source, statements: List<Statement>, routes: List<Route> }

// The route to each end of a range. They tell apart two ranges that only happen to have the same
// days.
pub type EndRoutes = (Route, Route)

// One way to read a phrase. Each stage builds on earlier ones, and the last covers all the words.
pub data Parse {
  earlier: List<Stage>,
  last: Stage,
  // Given if it starts from a range that has rules at its ends.
  end_routes: EndRoutes? = none,
  // If `and` made it, the numbers that a Pairer gave to its pieces, in order and without repeats.
  pieces: List<Size> = [],
}

// Returns a parse with no rule around it yet.
pub fn Parse.new(
  start: Start,
  words: Str,
  source: Source,
  take statements: List<Statement> = [],
) -> Parse {
  Parse { earlier: [], last: Stage { words, source, statements, routes: [Route { start }] } }
}

// No step counts from what `and` made, and the "late" of "late 1923 to early 1925" belongs to the
// first end.
pub fn Parse.can_take(self, step: Kind) -> Bool {
  [route] = @last.routes else return false
  not (@end_routes is not none and route.moves.is_empty() and step is :part_or_same)
}

// A rule that matched some words, and the steps that it takes from one of its dates.
pub data Wrapper { words: Str, rule: read Rule, found: read Match, steps: List<Operation> }

// Returns none if the rule can't count from this parse.
pub fn Wrapper.wrap(self, inner: Parse) -> Parse? {
  if @found.needs_plain_date and inner.last.source is :rule { return none }
  if @steps.first() is some(step) and not inner.can_take(step.kind()) { return none }

  var routes = inner.last.routes
  for step in @steps { routes[0] = routes[0].then(step) }

  statements = @rule.statements + @found.definitions
  Parse {
    earlier: inner.earlier + [inner.last],
    last: Stage { words: @words, source: :rule, statements, routes },
    end_routes: inner.end_routes,
    pieces: inner.pieces,
  }
}

// Joins halves by `and`. It numbers their pieces, so that the same ones can be recognized however
// they were grouped.
pub type Pairer { numbers: Map<(Route, EndRoutes?), Size> }

pub fn Pairer.new() -> Pairer { Pairer { numbers: Map() } }

// Returns each pairing of a first half with a second.
pub fn Pairer.pair_all(edit self, firsts: [Parse], seconds: [Parse]) -> List<Parse> {
  var pairs = List<Parse>()
  for first in firsts {
    for second in seconds { pairs.push(@pair(first, second)) }
  }

  pairs
}

// Each half's last stage is the rule's own, so those two become one.
fn Pairer.pair(edit self, first: Parse, second: Parse) -> Parse {
  var pieces = @pieces_of(first) + @pieces_of(second)
  pieces.sort()
  pieces.dedup()
  Parse {
    earlier: first.earlier + second.earlier,
    last: Stage { ..first.last, routes: first.last.routes + second.last.routes },
    pieces,
  }
}

fn Pairer.pieces_of(edit self, half: Parse) -> List<Size> {
  [route] = half.last.routes else return half.pieces
  count = @numbers.size
  [@numbers.get_or_insert((route.finished(), copy half.end_routes), count)]
}

// Keeps one parse for each route, and one for each set of pieces. Ranges whose ends have different
// meanings are all kept, unless the route needs no rule at an end, as that of "in 1923 to March
// 1925" doesn't.
pub fn distinct(take parses: List<Parse>, is_finished: Bool) -> List<Parse> {
  var plain = Set<Route>(), joined = Set<(Route, EndRoutes)>(), paired = Set<List<Size>>()
  parses.sort_by(parse => parse.end_routes is not none)
  parses.retain(parse => {
    [only] = parse.last.routes else return paired.add(parse.pieces)

    // Two parts with the same days only differ if a rule goes on to count from them.
    route = if is_finished { only.finished() } else { only }
    ends = parse.end_routes else return plain.add(route)
    not plain.has(route) and joined.add((route, ends))
  })

  parses
}
