// Breaks the search for a cycle into small ones, and avoids it where it can.
//
// A cycle stays within one group of mutually recursive definitions, so the calls are split into
// those groups first. Each round then takes one group, rules out some of its calls, and splits the
// rest into groups again. A round goes through these stages until one of them rules something out.
//
// 1. Tracing (tracing.stet) looks for a measure, which is one argument of each definition. If no
//    call in the group lets it grow, a call that shrinks it can't be part of a loop. Doing that
//    round after round follows a lexicographic order. Tracing is quick, but it may miss a measure.
//    It's skipped if the last round left the group nearly whole.
// 2. Narrowing (narrowing.stet) is slower, and rules out a call whenever there's a measure. Before
//    it starts, it sets aside the changes that no measure could use (agreement.stet). Each time
//    that it has ruled out a few calls, it looks near them for more that can now go (peeling.stet).
// 3. The full search (closure.stet) tries every cycle through one definition. If they all descend,
//    that definition's calls are ruled out, and otherwise it has the answer. This is the only stage
//    that composes graphs, and so the only one that a limit counts.

part proofs/groups

import splitmix
import ../meaning { Run, State }
import ./budget { Budget, OverBudget }
import ./closure
import ./components
import ./edge {
  Edge, always_has_measure, are_ids, can_step, has_loop, has_measure, is_endless, is_loop,
  no_loop_visits,
}
import ./loops
import ./narrowing { gains_little, remaining_by_narrowing }
import ./size_graph { SizeGraph }
import ./tracing { remaining_by_tracing }

// The stages that a round can start with.
type Stage = tracing | narrowing

// A group that's waiting for its round.
type Round { group: List<Size>, first_stage: Stage }

// Returns the edges of a cycle that has no descent, if there is one among `ids`.
pub fn find_cycle(edges: [Edge], ids: [Size], edit budget: Budget) -> List<Size>? fails OverBudget {
  proved require are_ids(edges, ids)
  claim terminates
  claim budget.is_limited() == (old budget).is_limited()
  claim closure.has_paid(old budget, budget)

  // That's only about a search that has ended. This says that each composition is within the limit
  // before it starts, so it also holds of a search that's stopped partway, as when memory runs out.
  claim before SizeGraph.then(_, _) { (old budget).covers(SizeGraph.then.calls.size + 1) }

  claim succeeds or budget.is_limited()
  claim if Budget.spend failed { fails }
  claim if succeeds and result is none { not has_loop(edges, ids) }
  claim if succeeds and result is some(cycle) { is_endless(edges, cycle) }
  claim if always_has_measure(edges) { succeeds and result is none }
  claim if always_has_measure(edges) { SizeGraph.then never called }

  var rounds = rounds_for(edges, ids, whole_size: none)
  while rounds.pop() is some(round) {
    invariant every each in rounds { each.group.size > 0 and are_ids(edges, each.group) }
    invariant if has_loop(edges, ids) {
      any each in rounds { has_loop(edges, each.group) }
    }

    invariant closure.has_paid(old budget, budget)
    invariant if always_has_measure(edges) { SizeGraph.then never called }
    decreases waiting_count(rounds)

    group = round.group
    var rest = remaining_edges(edges, group, round.first_stage)
    if rest.size == group.size {
      prove not always_has_measure(edges)
      start = busiest_definition(edges, group)
      if closure.find_cycle_through(edges, group, start, edit budget) is some(cycle) {
        return cycle
      }

      rest = group.filter(id => edges[id].caller != start)
      proof loops_avoid_start(edges, group, start, rest)
    }

    rounds.append(rounds_for(edges, rest, whole_size: group.size))
  }

  none
}

// Returns the edges of `group`, without those that can be ruled out with no search.
fn remaining_edges(edges: [Edge], group: [Size], first_stage: Stage) -> List<Size> {
  proved require are_ids(edges, group)
  claim are_ids(edges, result) and result.size <= group.size
  claim if has_loop(edges, group) { has_loop(edges, result) }
  claim if has_measure(edges, group) { result.size < group.size }

  if first_stage is :tracing {
    remaining = remaining_by_tracing(edges, group)
    if remaining.size < group.size { return remaining }
  }

  remaining_by_narrowing(edges, group)
}

// Returns a round for each group among `ids`. If those are what a round left, `whole_size` is how
// many it began with.
fn rounds_for(edges: [Edge], ids: [Size], whole_size: Size?) -> List<Round> {
  proved require are_ids(edges, ids)
  claim every round in result { round.group.size > 0 and are_ids(edges, round.group) }
  claim if has_loop(edges, ids) {
    any round in result { has_loop(edges, round.group) }
  }

  claim waiting_count(result) <= ids.size

  groups = recursive_groups(edges, ids)
  spec all = groups
  var rounds = List<Round>()
  for done, group in take groups {
    invariant rounds.size == done and every at, round in rounds { round.group == all[at] }
    invariant waiting_count(rounds) == edge_count(all[..done])

    is_stuck = whole_size is some(whole) and is_nearly_all(edges, group, whole)
    rounds.push(Round { group, first_stage: if is_stuck { :narrowing } else { :tracing } })
  }

  rounds
}

// In a group with fewer definitions, tracing has few places to go wrong, and narrowing costs more.
const many_definitions = 128

// Whether tracing this part again could take a round for every few edges. Narrowing can wear it
// down in one, by peeling.
fn is_nearly_all(edges: [Edge], part: [Size], whole_size: Size) -> Bool {
  proved require are_ids(edges, part)

  lost = whole_size - part.size
  gains_little(lost, whole_size)
    and Set.of(part.map(id => edges[id].caller)).size >= many_definitions
}

// Returns the edges within each strongly connected component, and drops those between two.
fn recursive_groups(edges: [Edge], ids: [Size]) -> List<List<Size>> {
  proved require are_ids(edges, ids)
  claim if has_loop(edges, ids) {
    any group in result { has_loop(edges, group) }
  }

  claim every group in result { group.size > 0 and are_ids(edges, group) }
  claim edge_count(result) <= ids.size

  ranks = component_ranks(edges, ids)
  inner = ids.filter(id => ranks[edges[id].caller] == ranks[edges[id].callee])
  by_rank = inner.group_by(id => ranks[edges[id].caller])
  prove every rank, group in by_rank {
    group.size == inner.count(id => caller_rank(edges, ranks, id) == rank)
  } by {
    prove group.size == inner.count(id => ranks[edges[id].caller] == rank)
  }

  proof groups_share_out(edges, inner, ranks, by_rank.entry_list())
  proof loops_are_grouped(edges, ids, ranks, by_rank)
  by_rank.values()
}

// Numbers each definition's component, so that no call leads to a higher number.
fn component_ranks(edges: [Edge], ids: [Size]) -> Map<Size, Size> {
  proved require are_ids(edges, ids)
  claim are_ranked(edges, ids, result)

  // Each definition's node is its position here.
  var ranks = Map<Size, Size>(), arrows = List<(Size, Size)>()
  for done, id in ids {
    invariant arrows.size == done and components.are_between(arrows, ranks.size)
    invariant are_arrows_of(edges, ids[..done], ranks, arrows)

    from = ranks.position_or_insert(edges[id].caller, 0)
    to = ranks.position_or_insert(edges[id].callee, 0)
    arrows.push((from, to))
  }

  spec nodes = ranks
  found = components.ranks(ranks.size, arrows)
  for node, rank in found {
    invariant ranks.keys() == nodes.keys()
    invariant every each in 0..node { ranks.value_at(each) == found[each] }

    ranks.value_at(node) = rank
  }

  ranks
}

// Any definition would give the same verdict, but leaving out a busy one breaks the most cycles.
// Ties go by a hash, so that a long row of alike definitions is split somewhere in the middle and
// not worn down from one end.
fn busiest_definition(edges: [Edge], group: [Size]) -> Size {
  proved require group.size > 0 and are_ids(edges, group)
  claim any id in group { edges.get(id) is some(edge) and edge.caller == result }

  var call_counts = Map<Size, Int>()
  for done, id in group {
    invariant every each in group[..done] { call_counts.has(edges[each].caller) }

    call_counts.increment(edges[id].caller)
    call_counts.increment(edges[id].callee)
  }

  callers = group.map(id => edges[id].caller)
  callers.max_by(caller => (call_counts[caller], splitmix.mix(u64(caller)))) else never
}
