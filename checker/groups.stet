// Breaks the search for a cycle into small ones. A cycle stays within one group of mutually
// recursive definitions. Once those through one definition have been searched, its calls can be
// left out, and what remains usually falls apart into smaller groups.

part proofs/groups

import graph
import splitmix
import ../meaning { Run }
import ./closure
import ./edge { Edge, can_step, has_loop, is_endless, is_loop, no_loop_visits }

// Returns the edges of a cycle that has no descent, if there is one among `ids`.
pub fn find_cycle(edges: [Edge], ids: [Size]) -> List<Size>? {
  claim if result is none { not has_loop(edges, ids) }
  claim if result is some(cycle) { is_endless(edges, cycle) }

  var groups = recursive_groups(edges, ids)
  while groups.pop() is some(group) {
    invariant if has_loop(edges, ids) {
      any each in groups { has_loop(edges, each) }
    }

    start = busiest_definition(edges, group)
    if closure.find_cycle_through(edges, group, start) is some(cycle) { return cycle }
    rest = group.filter(id => edges[id].caller != start)
    proof loops_remain(edges, group, start, rest)
    groups.append(recursive_groups(edges, rest))
  }

  none
}

// Returns the edges within each strongly connected component, and drops those between two.
fn recursive_groups(edges: [Edge], ids: [Size]) -> List<List<Size>> {
  claim if has_loop(edges, ids) {
    any group in result { has_loop(edges, group) }
  }

  ranks = component_ranks(edges, ids)
  by_rank = ids
    .filter(id => ranks[edges[id].caller] == ranks[edges[id].callee])
    .group_by(id => ranks[edges[id].caller])
  proof loops_are_grouped(edges, ids, ranks, by_rank)
  by_rank.values()
}

// Numbers each definition's component, so that no call leads to a higher number.
fn component_ranks(edges: [Edge], ids: [Size]) -> Map<Size, Size> {
  claim never_rises(edges, ids, result)

  callers = ids.map(id => edges[id].caller)
  pairs = ids.map(id => (edges[id].caller, edges[id].callee))
  var ranks = Map<Size, Size>()
  for rank, members in graph.strongly_connected_components(callers, pairs) {
    for definition in members { ranks[definition] = rank }
  }

  // The library doesn't prove this, and a verdict depends on it.
  if ids.any(id => ranks[edges[id].caller] < ranks[edges[id].callee]) {
    panic("a component comes after those that it calls")
  }

  ranks
}

// Any definition would give the same verdict, but leaving out a busy one breaks the most cycles.
// Ties go by a hash, so that a long row of alike definitions is split somewhere in the middle and
// not worn down from one end.
fn busiest_definition(edges: [Edge], group: [Size]) -> Size {
  var call_counts = Map<Size, Int>()
  for id in group {
    call_counts.increment(edges[id].caller)
    call_counts.increment(edges[id].callee)
  }

  callers = group.map(id => edges[id].caller)
  callers.max_by(caller => (call_counts[caller], splitmix.mix(u64(caller))))
    else panic("a group has at least one edge")
}
