// The quick way to find a measure, which is to follow one argument back through every call. It can
// follow the wrong one of an argument's bounds, and so miss one. groups.stet says when this runs.

part proofs/tracing

import ../meaning { State }
import ../sizechange { Change, Relation }
import ./edge { Edge, are_ids, has_loop }
import ./loops

// The position of the chosen argument, for each definition.
type Measure = Map<Size, Size>

// Returns the edges of `group`, without those that shrink a measure that it finds.
pub fn remaining_by_tracing(edges: [Edge], group: [Size]) -> List<Size> {
  proved require are_ids(edges, group)
  claim are_ids(edges, result) and result.size <= group.size
  claim if has_loop(edges, group) { has_loop(edges, result) }

  // Every call has to mention a measure, so the one that says least leaves the fewest to try.
  sparsest = group.min_by(id => edges[id].graph.changes.size) else return []
  incoming = group.group_by(id => edges[id].callee)
  var remaining = copy group
  for change in edges[sparsest].graph.changes {
    invariant are_ids(edges, remaining) and remaining.size <= group.size
    invariant if has_loop(edges, group) { has_loop(edges, remaining) }

    measure =
      traced_back(edges, incoming, edges[sparsest].callee, change.callee_argument) else continue
    if remaining.all(id => says(edges[id], measure, :no_larger)) {
      level = remaining.filter(id => not says(edges[id], measure, :smaller))
      proof loops_keep_measure(edges, remaining, measure, level)
      remaining = level
    }
  }

  remaining
}

// Whether the edge says at least this of the measure.
fn says(edge: Edge, measure: Measure, relation: Relation) -> Bool {
  measure.get(edge.caller) is some(caller_argument)
    and measure.get(edge.callee) is some(callee_argument)
    and edge.graph.implies_change(Change { callee_argument, relation, caller_argument })
}

// Proposes a measure, by following one argument of `start` back to where each caller had it.
fn traced_back(
  edges: [Edge],
  incoming: Map<Size, List<Size>>,
  start: Size,
  argument: Size,
) -> Measure? {
  proved require every _, ids in incoming { are_ids(edges, ids) }

  // The map is also the queue, since it keeps definitions in the order that they're reached.
  var measure = Map.of_pairs([(start, argument)])
  for at in 0..incoming.size {
    if at >= measure.size { break }
    for id in try incoming.get(measure.key_at(at)) {
      if measure.has(edges[id].caller) { continue }
      measure[edges[id].caller] = try edges[id].graph.source_of(measure.value_at(at))
    }
  }

  measure
}
