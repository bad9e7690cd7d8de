// Lets tests write the ways of a fact.

import ../dates/days { Days, Span }
import ../dates/routes { Operation, Route }
import ./facts { Way }

pub fn way(operations: [Operation], anchor: Size) -> Way {
  var route = Route { start: :landmark(anchor) }
  for operation in operations { route = route.then(operation) }
  Way { ties: [:from(anchor, route)] }
}

pub fn on(days: Days) -> Way { Way { ties: [:on(days)] } }

pub fn on_day(day: Int) -> Way { on(Days.of([Span { first: day, last: day }])) }

pub fn both(first: Way, second: Way) -> Way { Way { ties: first.ties + second.ties } }
