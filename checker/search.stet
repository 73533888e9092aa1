// Looks for a cycle that has no descent, starting with the plainest kind.

import ../meaning { Run, Sizes, State, obeys }
import ../sizechange { Limit }
import ./budget { Budget, OverBudget }
import ./closure
import ./detours { needs_every_detour }
import ./edge { Edge, always_has_measure, has_loop, is_endless, takes }
import ./groups
import ./size_graph { SizeGraph, can_repeat }

pub spec fn are_all_ids(edges: [Edge], ids: [Size]) -> Bool {
  ids.size == edges.size and every at, id in ids { id == at }
}

pub spec fn loops_alone(edge: Edge) -> Bool {
  edge.caller == edge.callee and can_repeat(edge.graph.changes)
}

// `found` is an endless cycle with no detour to spare, or is none if there's no loop at all.
pub spec fn is_true_of(edges: [Edge], found: List<Size>?) -> Bool {
  if found is some(cycle) {
    return is_endless(edges, cycle) and needs_every_detour(edges, cycle)
  }

  any ids: List<Size> { are_all_ids(edges, ids) and not has_loop(edges, ids) }
}

// If any edge loops alone, `found` is just the first that does.
pub spec fn is_plainest(edges: [Edge], found: List<Size>?) -> Bool {
  every id, edge in edges {
    if loops_alone(edge) and every earlier in 0..id { not loops_alone(edges[earlier]) } {
      found is some([only]) and only == id
    }
  }
}

pub spec fn needs_no_search(edges: [Edge]) -> Bool {
  always_has_measure(edges) or any edge in edges { loops_alone(edge) }
}

// Returns the edges of such a cycle, if there is one. It fails if finding one, or that there's
// none, would take more compositions than `limit`. Leaving out its detours doesn't count.
pub fn find_cycle_within(edges: [Edge], limit: Limit?) -> List<Size>? fails OverBudget {
  claim terminates
  claim if succeeds { is_true_of(edges, result) and is_plainest(edges, result) }
  claim if limit is none { succeeds }
  claim if limit is some(most) { closure.compose.calls.size <= most }
  claim if limit is some(most) and (fails or result is none) { SizeGraph.then.calls.size <= most }
  claim never uses SizeGraph.then except [closure.compose, detours.leave_out]
  claim if any edge in edges { loops_alone(edge) } { succeeds }
  claim if always_has_measure(edges) { succeeds and result is none }
  claim if needs_no_search(edges) { SizeGraph.then never called }

  // Spending is the only way to learn of the limit, and a refusal always ends the check. So a limit
  // can cut the work short, but can't send it on by a slower way.
  claim if Budget.spend failed { fails }

  alone = edges.find_where(edge => edge.caller == edge.callee and not edge.graph.descends())
  if alone is some(id) {
    proof lone_loop_is_endless(edges, id)
    return [id]
  }

  var budget = Budget(limit)
  cycle = try groups.find_cycle(edges, List.filled_by(edges.size, id => Size(id)), edit budget)
  detours.leave_out(edges, cycle)
}

pub fn find_cycle(edges: [Edge]) -> List<Size>? {
  claim terminates
  claim is_true_of(edges, result) and is_plainest(edges, result)
  claim if always_has_measure(edges) { result is none }
  claim if needs_no_search(edges) { SizeGraph.then never called }

  find_cycle_within(edges, none) catch _ { never }
}

proof fn lone_loop_is_endless(edges: [Edge], id: Size) {
  require id < edges.size, loops_alone(edges[id])
  claim is_endless(edges, [id]), needs_every_detour(edges, [id])

  prove every sizes: Sizes {
    if obeys(edges[id].graph.changes, sizes, sizes) { is_endless(edges, [id]) }
  } by {
    state = State { definition: edges[id].caller, sizes }
    run = Run { states: [state, state] }
    prove run.is_closed() and takes(edges, [id], run.states)
  }
}
