// Decides whether one lap of a cycle could repeat forever, without composing its graphs. That takes
// time in proportion to the lap's changes.

part proofs/lap

import ../meaning { Sizes, obeys }
import ../sizechange { Change }
import ./components
import ./paths { Path, reaches }
import ./size_graph { SizeGraph, follows_from, loses_nothing, obeys_by }

// The sizes before each call of a lap, and after the last.
pub spec data Lap { sizes: List<Sizes> }

pub spec fn Lap.repeats(self, graphs: [SizeGraph]) -> Bool {
  @sizes.size == graphs.size + 1
    and @sizes[0] == @sizes[graphs.size]
    and every at, graph in graphs { obeys(graph.changes, @sizes[at], @sizes[at + 1]) }
}

// There are sizes that these graphs, in this order, lead back to unchanged.
pub spec fn can_repeat(graphs: [SizeGraph]) -> Bool {
  opaque
  any lap: Lap { lap.repeats(graphs) }
}

// Says whether going round these graphs forever, in this order, makes some value shrink forever.
pub fn descends(graphs: [SizeGraph]) -> Bool {
  claim terminates
  claim result == not can_repeat(graphs)

  // There's a node for each argument at each place in the lap, and an arrow for each change.
  var nodes = Map<(Size, Size), ()>()
  var arrows = List<(Size, Size)>(), strict = List<(Size, Size)>()
  for place, graph in graphs {
    invariant are_real(graphs, nodes, arrows, strict)
    invariant every each in 0..place {
      every change in graphs[each].changes { is_drawn(graphs, nodes, arrows, strict, each, change) }
    }

    next = if place + 1 == graphs.size { 0 } else { place + 1 }
    for done, change in graph.changes {
      invariant are_real(graphs, nodes, arrows, strict)
      invariant every each in 0..place {
        every other in graphs[each].changes { is_drawn(graphs, nodes, arrows, strict, each, other) }
      }

      invariant every other in graph.changes[..done] {
        is_drawn(graphs, nodes, arrows, strict, place, other)
      }

      from = nodes.position_or_insert((place, change.caller_argument), ())
      to = nodes.position_or_insert((next, change.callee_argument), ())
      arrows.push((from, to))
      if change.relation is :smaller { strict.push((from, to)) }
    }
  }

  // A value shrinks forever just if arrows lead from a strict change back to it.
  ranks = components.ranks(nodes.size, arrows)
  proof ranks_decide(graphs, nodes, arrows, strict, ranks)
  strict.any(((from, to)) => ranks[from] == ranks[to])
}
