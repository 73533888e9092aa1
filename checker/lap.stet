// Decides whether one lap of a cycle could repeat forever, without composing its graphs. That takes
// time in proportion to the lap's changes, and none of a check's limit.

import ./components
import ./size_graph { SizeGraph }

// Says what `descends` would of these graphs composed in order.
pub fn descends(graphs: [SizeGraph]) -> Bool {
  // There's a node for each argument at each place in the lap, and an arrow for each change.
  var nodes = Map<(Size, Size), ()>()
  var arrows = List<(Size, Size)>(), strict = List<(Size, Size)>()
  for place, graph in graphs {
    next = if place + 1 == graphs.size { 0 } else { place + 1 }
    for change in graph.changes {
      from = nodes.position_or_insert((place, change.caller_argument), ())
      to = nodes.position_or_insert((next, change.callee_argument), ())
      arrows.push((from, to))
      if change.relation is :smaller { strict.push((from, to)) }
    }
  }

  // A value shrinks forever just if arrows lead from a strict change back to it.
  ranks = components.ranks(nodes.size, arrows)
  strict.any(((from, to)) => ranks[from] == ranks[to])
}
