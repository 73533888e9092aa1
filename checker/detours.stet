// Leaves out the detours that a cycle can do without.
//
// Two calls from the same definition split a cycle into two shorter ones: the calls from the first
// up to the second, and the rest. If either could repeat forever, the other is such a detour.

import ./edge { Edge }
import ./lap
import ./size_graph { SizeGraph }

// Returns the edges that remain, in their order.
pub fn leave_out(edges: [Edge], take cycle: List<Size>) -> List<Size> {
  // Once one detour is gone, another that was needed may not be.
  loop {
    shorter = shortened(edges, cycle)
    if shorter.size == cycle.size { return cycle }
    cycle = shorter
  }
}

// Goes round the cycle once. It leaves out at least one detour, if any can go.
fn shortened(edges: [Edge], cycle: [Size]) -> List<Size> {
  visits = List.filled_by(cycle.size, at => Size(at)).group_by(at => edges[cycle[at]].caller)
  if visits.size == cycle.size { return copy cycle }

  graphs = cycle.map(id => edges[id].graph)
  var kept = List<Size>(), kept_graphs = List<SizeGraph>(), next = 0
  for at, id in cycle {
    if at < next { continue }
    for back in visits[edges[id].caller] {
      if back <= at { continue }
      if not lap.descends(graphs[at..back]) { return copy cycle[at..back] }
      if not lap.descends(kept_graphs + graphs[back..]) {
        next = back
        break
      }
    }

    if at < next { continue }
    kept.push(id)
    kept_graphs.push(graphs[at])
  }

  kept
}
