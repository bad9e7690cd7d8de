// Spots facts that go round in a circle, as in "a before b" and "b before a".
//
// Narrowing refutes a circle only by a day or two in each pass, so it's far quicker to try one by
// itself than with all that's dated from it. What's found here only says what to try first.

import graph { Graph }
import ../dates/days { Days, Span }
import ./facts { Fact }

// Returns the positions of the facts in one circle, in the order that they go round it, or nothing
// if there's none.
pub fn suggest(landmark_count: Size, facts: [Fact]) -> List<Size> {
  var edges = Map<(Int, Int), Size>()
  for index, fact in facts {
    first = fact.ways.first() else continue
    for anchor in first.ties.filter_map(tie => tie.anchor()) {
      if earlier_and_later(fact, anchor) is some(edge) { _ = edges.get_or_insert(edge, index) }
    }
  }

  order = Graph.from_edges(landmark_count, edges.keys()) else panic("facts name real landmarks")
  _ = order.reverse_toposort() catch circle {
    nodes = circle.nodes.map(node => Int(node))
    return List.filled_by(nodes.size, at => edges[(nodes[at], nodes[(at + 1) % nodes.size])])
  }

  []
}

// Tells which way a fact points by trying it on one day. Its readings all have to use the anchor.
fn earlier_and_later(fact: Fact, anchor: Size) -> (Int, Int)? {
  if not fact.ways.all(way => way.has_anchor(anchor)) { return none }

  var reached = Days.of([])
  for way in fact.ways {
    for tie in way.ties {
      if tie is :from(other, route) and other == anchor {
        reached = reached.union(route.destinations(Days.of([Span { first: 0, last: 0 }])))
      }
    }
  }

  if (try reached.spans.first()).first > 0 { return (anchor, fact.subject) }
  if (try reached.spans.last()).last < 0 { (fact.subject, anchor) } else { none }
}

// `narrowed` pairs the position of a fact with a landmark that it narrowed. Returns the positions
// of those by which landmarks narrowed one another.
pub fn among(landmark_count: Size, facts: [Fact], narrowed: Set<(Size, Size)>) -> List<Size> {
  var edges = List<(Int, Int)>(), causes = List<Size>()
  for (index, landmark) in narrowed {
    // A fact that dates a landmark from itself names it twice, so that's a circle too.
    var others = facts[index].landmarks()
    _ = others.remove(others.find(landmark) else panic("a fact narrows only its own landmarks"))
    for other in others {
      edges.push((other, landmark))
      causes.push(index)
    }
  }

  flow = Graph.from_edges(landmark_count, edges) else panic("facts name real landmarks")
  group = flow.strongly_connected_components().labels
  var found = Set<Size>()
  for at, (from, to) in edges {
    if group[from] == group[to] { _ = found.add(causes[at]) }
  }

  found.keys()
}
