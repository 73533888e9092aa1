// Leaves out the detours that a cycle can do without.
//
// Two calls from the same definition split a cycle into two shorter ones: the calls from the first
// up to the second, and the rest. If either could repeat forever, the other is such a detour.

import ./budget { Budget }
import ./edge { Edge }
import ./lap
import ./size_graph { SizeGraph }
import ./stretches { Stretches, condensed }

// Returns the edges that remain, in their order. The budget only changes how long that takes.
pub fn leave_out(edges: [Edge], take cycle: List<Size>, edit budget: Budget) -> List<Size> {
  // Once one detour is gone, another that was needed may not be.
  loop {
    shorter = shortened(edges, cycle, edit budget)
    if shorter.size == cycle.size { return cycle }
    cycle = shorter
  }
}

// Goes round the cycle once. It leaves out at least one detour, if any can go.
fn shortened(edges: [Edge], cycle: [Size], edit budget: Budget) -> List<Size> {
  visits = List.filled_by(cycle.size, at => Size(at)).group_by(at => edges[cycle[at]].caller)
  if visits.size == cycle.size { return copy cycle }

  stretches = Stretches.of(cycle.map(id => edges[id].graph), edit budget)

  // The cycle so far is `kept` and then `cycle[start..]`.
  var kept = List<Size>(), kept_graphs = List<SizeGraph>(), start = 0
  for at, id in cycle {
    if at < start { continue }
    for back in visits[edges[id].caller] {
      if back <= at { continue }
      if not lap.descends(stretches.between(at, back)) { return copy cycle[at..back] }

      before = kept_graphs + stretches.between(start, at)
      if not lap.descends(before + stretches.between(back, cycle.size)) {
        kept.extend(cycle[start..at])
        kept_graphs = condensed(before, edit budget)
        start = back
        break
      }
    }
  }

  kept + cycle[start..]
}
