// Breaks the search for a cycle into small ones. A cycle stays within one group of mutually
// recursive definitions. Once those through one definition have been searched, its calls can be
// left out, and what remains usually falls apart into smaller groups.

import graph
import splitmix
import ./closure
import ./edge { Edge }

// Returns the edges of a cycle that has no descent, if there is one.
pub fn find_cycle(edges: [Edge]) -> List<Size>? {
  var groups = recursive_groups(edges, List.filled_by(edges.size, id => Size(id)))
  while groups.pop() is some(group) {
    start = busiest_definition(edges, group)
    if closure.find_cycle_through(edges, group, start) is some(cycle) { return cycle }
    groups.append(recursive_groups(edges, group.filter(id => edges[id].caller != start)))
  }

  none
}

// Returns the edges within each strongly connected component, and drops those between two.
fn recursive_groups(edges: [Edge], ids: [Size]) -> List<List<Size>> {
  ranks = component_ranks(edges, ids)
  ids
    .filter(id => ranks[edges[id].caller] == ranks[edges[id].callee])
    .group_by(id => ranks[edges[id].caller])
    .values()
}

// Numbers each definition's component, so that no call leads to a higher number.
fn component_ranks(edges: [Edge], ids: [Size]) -> Map<Size, Size> {
  callers = ids.map(id => edges[id].caller)
  pairs = ids.map(id => (edges[id].caller, edges[id].callee))
  var ranks = Map<Size, Size>()
  for rank, members in graph.strongly_connected_components(callers, pairs) {
    for definition in members { ranks[definition] = rank }
  }

  ranks
}

// Any definition would give the same verdict, but leaving out a busy one breaks the most cycles.
// Ties go by a hash, so that a long row of alike definitions is split somewhere in the middle and
// not worn down from one end.
fn busiest_definition(edges: [Edge], group: [Size]) -> Size {
  var call_counts = Map<Size, Int>()
  for id in group {
    call_counts.increment(edges[id].caller)
    call_counts.increment(edges[id].callee)
  }

  callers = group.map(id => edges[id].caller)
  callers.max_by(caller => (call_counts[caller], splitmix.mix(u64(caller))))
    else panic("a group has at least one edge")
}
