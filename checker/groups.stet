// Breaks the search for a cycle into small ones. A cycle stays within one group of mutually
// recursive definitions. Once those through one definition have been searched, its calls can be
// left out, and what remains usually falls apart into smaller groups.

part proofs/groups

import graph
import splitmix
import ../meaning { Run }
import ./closure
import ./edge { Edge, can_step, has_loop, is_endless, is_loop, no_loop_visits }

// Returns the edges of a cycle that has no descent, if there is one among `ids`.
pub fn find_cycle(edges: [Edge], ids: [Size]) -> List<Size>? {
  claim terminates
  claim if result is none { not has_loop(edges, ids) }
  claim if result is some(cycle) { is_endless(edges, cycle) }

  var groups = recursive_groups(edges, ids)
  while groups.pop() is some(group) {
    invariant if has_loop(edges, ids) {
      any each in groups { has_loop(edges, each) }
    }

    decreases edge_count(groups)

    start = busiest_definition(edges, group)
    if closure.find_cycle_through(edges, group, start) is some(cycle) { return cycle }
    rest = group.filter(id => edges[id].caller != start)
    proof loops_remain(edges, group, start, rest)
    groups.append(recursive_groups(edges, rest))
  }

  none
}

// Returns the edges within each strongly connected component, and drops those between two.
fn recursive_groups(edges: [Edge], ids: [Size]) -> List<List<Size>> {
  claim if has_loop(edges, ids) {
    any group in result { has_loop(edges, group) }
  }

  claim edge_count(result) <= ids.size

  ranks = confirmed_ranks(edges, ids, component_ranks(edges, ids))
  inner = ids.filter(id => ranks[edges[id].caller] == ranks[edges[id].callee])
  by_rank = inner.group_by(id => ranks[edges[id].caller])
  prove every rank, group in by_rank {
    group.size == inner.count(id => caller_rank(edges, ranks, id) == rank)
  } by {
    prove group.size == inner.count(id => ranks[edges[id].caller] == rank)
  }

  proof groups_share_out(edges, inner, ranks, by_rank.entry_list())
  proof loops_are_grouped(edges, ids, ranks, by_rank)
  by_rank.values()
}

// Numbers each definition's component, so that no call should lead to a higher number. Returns none
// if there are too many calls for the library.
fn component_ranks(edges: [Edge], ids: [Size]) -> Map<Size, Size>? {
  var nodes = Map<Size, Int>()
  pairs =
    ids.map(id => (node_of(edit nodes, edges[id].caller), node_of(edit nodes, edges[id].callee)))
  components = (try graph.Graph.from_edges(nodes.size, pairs)).strongly_connected_components()
  var ranks = Map<Size, Size>()
  for node, label in components.labels { ranks[nodes.key_at(node)] = label }
  ranks
}

fn node_of(edit nodes: Map<Size, Int>, definition: Size) -> Int {
  nodes.get_or_insert(definition, nodes.size)
}

// The library doesn't prove that its ranks are in order, and a verdict depends on it. If they
// aren't, all definitions get the same rank. That's only slower, since they're searched together.
fn confirmed_ranks(edges: [Edge], ids: [Size], take proposed: Map<Size, Size>?) -> Map<Size, Size> {
  claim never_rises(edges, ids, result)

  if take proposed is some(ranks) and ids.all(id => is_downward(edges[id], ranks)) { return ranks }

  var same = Map<Size, Size>()
  for done, id in ids {
    invariant never_rises(edges, ids[..done], same) and every _, rank in same { rank == 0 }

    same[edges[id].caller] = 0
    same[edges[id].callee] = 0
  }

  same
}

fn is_downward(edge: Edge, ranks: Map<Size, Size>) -> Bool {
  ranks.get(edge.caller) is some(from) and ranks.get(edge.callee) is some(to) and to <= from
}

// Any definition would give the same verdict, but leaving out a busy one breaks the most cycles.
// Ties go by a hash, so that a long row of alike definitions is split somewhere in the middle and
// not worn down from one end.
fn busiest_definition(edges: [Edge], group: [Size]) -> Size {
  claim any id in group { edges.get(id) is some(edge) and edge.caller == result }

  var call_counts = Map<Size, Int>()
  for id in group {
    call_counts.increment(edges[id].caller)
    call_counts.increment(edges[id].callee)
  }

  callers = group.map(id => edges[id].caller)
  callers.max_by(caller => (call_counts[caller], splitmix.mix(u64(caller))))
    else panic("a group has at least one edge")
}
