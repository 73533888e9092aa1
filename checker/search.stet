// Looks for a cycle that has no descent, starting with the plainest kind.

import ./edge { Edge, has_loop, is_endless }
import ./groups
import ./size_graph { can_repeat }

// Returns the edges of such a cycle, if there is one.
pub fn find_cycle(edges: [Edge]) -> List<Size>? {
  if edges.find_where(loops_alone) is some(id) { return [id] }
  groups.find_cycle(edges, List.filled_by(edges.size, id => Size(id)))
}

pub fn loops_alone(edge: Edge) -> Bool { edge.caller == edge.callee and not edge.graph.descends() }
