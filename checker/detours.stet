// Leaves out the detours that a cycle can do without.
//
// Two calls from the same definition split a cycle into two shorter ones: the calls from the first
// up to the second, and the rest. If either could repeat forever, the other is such a detour.

part proofs/detours

import ../meaning { Run, State }
import ./edge { Edge, are_ids, is_endless, takes }
import ./lap { Lap, can_repeat }
import ./size_graph { SizeGraph }
import ./stretches { Stretches, both_stand_for, condensed, stand_for }

pub spec fn graphs_of(edges: [Edge], ids: [Size]) -> [SizeGraph] {
  require are_ids(edges, ids)

  ids.map(id => edges[id].graph)
}

// Each call leads to the next, and the last to the first.
spec fn is_ring(edges: [Edge], cycle: [Size]) -> Bool {
  cycle.size > 0
    and are_ids(edges, cycle)
    and edges[cycle[cycle.size - 1]].callee == edges[cycle[0]].caller
    and every at in 1..cycle.size { edges[cycle[at - 1]].callee == edges[cycle[at]].caller }
}

spec fn is_repeating_ring(edges: [Edge], cycle: [Size]) -> Bool {
  is_ring(edges, cycle) and can_repeat(graphs_of(edges, cycle))
}

// Neither of the two parts could repeat without the other.
pub spec fn needs_both(graphs: [SizeGraph], from: Int, to: Int) -> Bool {
  require 0 <= from <= to <= graphs.size

  not can_repeat(graphs[from..to]) and not can_repeat(graphs[..from] + graphs[to..])
}

pub spec fn needs_every_detour(edges: [Edge], cycle: [Size]) -> Bool {
  opaque
  are_ids(edges, cycle) and every to in 0..cycle.size {
    every from in 0..to {
      if edges[cycle[from]].caller == edges[cycle[to]].caller {
        needs_both(graphs_of(edges, cycle), from, to)
      }
    }
  }
}

// Returns the edges that remain, in their order.
pub fn leave_out(edges: [Edge], take cycle: List<Size>) -> List<Size> {
  proved require is_endless(edges, cycle)
  claim terminates
  claim is_endless(edges, result) and needs_every_detour(edges, result)

  // Once one detour is gone, another that was needed may not be.
  loop {
    decreases cycle.size

    proof endless_is_ring(edges, cycle)
    shorter = shortened(edges, cycle) else return cycle
    proof ring_is_endless(edges, shorter)
    cycle = shorter
  }
}

// Goes round the cycle once, and returns what's left of it, or none if no detour can go.
fn shortened(edges: [Edge], cycle: [Size]) -> List<Size>? {
  proved require is_repeating_ring(edges, cycle)
  claim terminates
  claim if result is some(shorter) {
    shorter.size < cycle.size and is_repeating_ring(edges, shorter)
  } else {
    needs_every_detour(edges, cycle)
  }

  visits = by_caller(edges, cycle)
  if visits.all((_, each) => each.size == 1) { return none }
  blocks = Stretches.of(cycle.map(id => edges[id].graph))
  prove identical(blocks.graphs, graphs_of(edges, cycle))

  // What's left so far is `kept` and then `cycle[start..end]`. `kept_graphs` stand for the first
  // part. The same blocks serve however much goes, since detours can be nested very deeply.
  var kept = List<Size>(), kept_graphs = List<SizeGraph>()
  var start: Size = 0, end: Size = cycle.size, at: Size = 0
  while at < end {
    invariant start <= at and is_left(edges, cycle, kept, kept_graphs, start, end)
    invariant if end - start == cycle.size { needs_those_before(edges, cycle, at) }
    decreases end - at

    var next: Size = at + 1
    backs = visits[edges[cycle[at]].caller]
    for done, back in backs {
      invariant if end - start == cycle.size {
        every each in backs[..done] { each <= at or needs_both(graphs_of(edges, cycle), at, each) }
      }

      if back <= at or back >= end { continue }

      // If the same call leads to both, this split was just tried, one call earlier.
      if at > start and cycle[at - 1] == cycle[back - 1] {
        proof split_slides(graphs_of(edges, cycle), at, back)
        continue
      }

      inside = blocks.between(at, back)
      proof inside_repeats(edges, cycle, at, back, inside)
      if not lap.descends(inside) {
        kept.clear()
        kept_graphs.clear()
        (start, end, next) = (at, back, at)
        break
      }

      (since, after) = (blocks.between(start, at), blocks.between(back, end))
      proof outside_repeats(edges, cycle, kept, kept_graphs, start, at, back, end, since, after)
      before = kept_graphs + since
      if not lap.descends(before + after) {
        kept.extend(cycle[start..at])
        kept_graphs = condensed(before)
        (start, next) = (back, back)
        break
      }
    }

    at = next
  }

  if end - start == cycle.size { none } else { kept + cycle[start..end] }
}

// Returns the positions in the cycle of each definition's calls.
fn by_caller(edges: [Edge], cycle: [Size]) -> Map<Size, List<Size>> {
  proved require are_ids(edges, cycle)
  claim every at, id in cycle { result.get(edges[id].caller) is some(each) and each.has(at) }
  claim every caller, each in result {
    every at in each { at < cycle.size and edges[cycle[at]].caller == caller }
  }

  List.filled_by(cycle.size, at => Size(at)).group_by(at => edges[cycle[at]].caller)
}
