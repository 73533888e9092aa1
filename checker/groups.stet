// Breaks the search for a cycle into small ones. A cycle stays within one group of mutually
// recursive definitions. Calls that a measure rules out can be left out of it. Failing that, so can
// one definition's calls, once the cycles through it have been searched. What remains usually falls
// apart into smaller groups.

part proofs/groups

import splitmix
import ../meaning { Run, State }
import ./budget { Budget, OverBudget }
import ./closure
import ./components
import ./edge {
  Edge, always_has_measure, are_ids, can_step, has_loop, is_endless, is_loop, no_loop_visits,
}
import ./loops
import ./measures
import ./size_graph { SizeGraph }

// Returns the edges of a cycle that has no descent, if there is one among `ids`.
pub fn find_cycle(edges: [Edge], ids: [Size], edit budget: Budget) -> List<Size>? fails OverBudget {
  proved require are_ids(edges, ids)
  claim terminates
  claim budget.is_after(old budget, closure.compose.calls.size)
  claim before closure.compose(_, _) { (old budget).covers(closure.compose.calls.size + 1) }
  claim budget.is_after(old budget, SizeGraph.then.calls.size)
  claim before SizeGraph.then(_, _) { (old budget).covers(SizeGraph.then.calls.size + 1) }
  claim budget.is_limited() == (old budget).is_limited()
  claim succeeds or budget.is_limited()
  claim if Budget.spend failed { fails }
  claim if succeeds and result is none { not has_loop(edges, ids) }
  claim if succeeds and result is some(cycle) { is_endless(edges, cycle) }
  claim if always_has_measure(edges) { succeeds and result is none }
  claim if always_has_measure(edges) { SizeGraph.then never called }

  // The first edge of each group that's nearly all of the one that it came from. Tracing such a
  // group again could take a round for every few edges.
  var stubborn = Set<Size>()
  var groups = recursive_groups(edges, ids)
  while groups.pop() is some(group) {
    invariant every each in groups { each.size > 0 and are_ids(edges, each) }
    invariant if has_loop(edges, ids) {
      any each in groups { has_loop(edges, each) }
    }

    invariant budget.is_after(old budget, closure.compose.calls.size)
    invariant budget.is_after(old budget, SizeGraph.then.calls.size)
    invariant budget.is_limited() == (old budget).is_limited()
    invariant if always_has_measure(edges) { SizeGraph.then never called }
    decreases edge_count(groups)

    var rest = if stubborn.swap_remove(group[0]) {
      measures.remaining_by_narrowing(edges, group)
    } else {
      measures.remaining_edges(edges, group)
    }

    if rest.size == group.size {
      prove not always_has_measure(edges)
      start = busiest_definition(edges, group)
      if closure.find_cycle_through(edges, group, start, edit budget) is some(cycle) {
        return cycle
      }

      rest = group.filter(id => edges[id].caller != start)
      proof loops_avoid_start(edges, group, start, rest)
    }

    parts = recursive_groups(edges, rest)
    for part in parts {
      if is_nearly_all(edges, part, group.size) { stubborn.add(part[0]) }
    }

    groups.append(parts)
  }

  none
}

// Whether the group would last hundreds of rounds at this rate. One with few definitions doesn't
// count, since tracing has few places to go wrong there, and narrowing costs more.
fn is_nearly_all(edges: [Edge], part: [Size], whole_size: Size) -> Bool {
  proved require are_ids(edges, part)

  lost = whole_size - part.size
  lost <= whole_size / 256 and Set.of(part.map(id => edges[id].caller)).size >= 128
}

// Returns the edges within each strongly connected component, and drops those between two.
fn recursive_groups(edges: [Edge], ids: [Size]) -> List<List<Size>> {
  proved require are_ids(edges, ids)
  claim if has_loop(edges, ids) {
    any group in result { has_loop(edges, group) }
  }

  claim every group in result { group.size > 0 and are_ids(edges, group) }
  claim edge_count(result) <= ids.size

  ranks = component_ranks(edges, ids)
  inner = ids.filter(id => ranks[edges[id].caller] == ranks[edges[id].callee])
  by_rank = inner.group_by(id => ranks[edges[id].caller])
  prove every rank, group in by_rank {
    group.size == inner.count(id => caller_rank(edges, ranks, id) == rank)
  } by {
    prove group.size == inner.count(id => ranks[edges[id].caller] == rank)
  }

  proof groups_share_out(edges, inner, ranks, by_rank.entry_list())
  proof loops_are_grouped(edges, ids, ranks, by_rank)
  by_rank.values()
}

// Numbers each definition's component, so that no call leads to a higher number.
fn component_ranks(edges: [Edge], ids: [Size]) -> Map<Size, Size> {
  proved require are_ids(edges, ids)
  claim are_ranked(edges, ids, result)

  // Each definition's node is its position here.
  var ranks = Map<Size, Size>(), arrows = List<(Size, Size)>()
  for done, id in ids {
    invariant arrows.size == done and components.are_between(arrows, ranks.size)
    invariant are_arrows_of(edges, ids[..done], ranks, arrows)

    from = ranks.position_or_insert(edges[id].caller, 0)
    to = ranks.position_or_insert(edges[id].callee, 0)
    arrows.push((from, to))
  }

  spec nodes = ranks
  found = components.ranks(ranks.size, arrows)
  for node, rank in found {
    invariant ranks.keys() == nodes.keys()
    invariant every each in 0..node { ranks.value_at(each) == found[each] }

    ranks.value_at(node) = rank
  }

  ranks
}

// Any definition would give the same verdict, but leaving out a busy one breaks the most cycles.
// Ties go by a hash, so that a long row of alike definitions is split somewhere in the middle and
// not worn down from one end.
fn busiest_definition(edges: [Edge], group: [Size]) -> Size {
  proved require group.size > 0 and are_ids(edges, group)
  claim any id in group { edges.get(id) is some(edge) and edge.caller == result }

  var call_counts = Map<Size, Int>()
  for done, id in group {
    invariant every each in group[..done] { call_counts.has(edges[each].caller) }

    call_counts.increment(edges[id].caller)
    call_counts.increment(edges[id].callee)
  }

  callers = group.map(id => edges[id].caller)
  callers.max_by(caller => (call_counts[caller], splitmix.mix(u64(caller)))) else never
}
