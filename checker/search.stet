// Looks for a cycle that has no descent, starting with the plainest kind.

import ../sizechange { Limit }
import ./budget { Budget, OverBudget }
import ./edge { Edge }
import ./groups

// Returns the edges of such a cycle, if there is one. It fails if that would take more compositions
// than `limit`.
pub fn find_cycle_within(edges: [Edge], limit: Limit?) -> List<Size>? fails OverBudget {
  if edges.find_where(loops_alone) is some(id) { return [id] }

  var budget = Budget(limit)
  groups.find_cycle(edges, List.filled_by(edges.size, id => Size(id)), edit budget)
}

pub fn find_cycle(edges: [Edge]) -> List<Size>? {
  find_cycle_within(edges, none) catch _ { never }
}

pub fn loops_alone(edge: Edge) -> Bool { edge.caller == edge.callee and not edge.graph.descends() }
