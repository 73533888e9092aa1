// Leaves out the detours that a cycle can do without.
//
// Two calls from the same definition split a cycle into two shorter ones: the calls from the first
// up to the second, and the rest. If either could repeat forever, the other is such a detour.

part proofs/detours

import ../meaning { Run, State }
import ./edge { Edge, are_ids, is_endless, takes }
import ./lap { Lap, can_repeat }
import ./size_graph { SizeGraph }
import ./stretches { Stretches, both_stand_for, condensed, stand_for }

pub spec fn graphs_of(edges: [Edge], ids: [Size]) -> [SizeGraph] {
  require are_ids(edges, ids)

  ids.map(id => edges[id].graph)
}

// Each call leads to the next, and the last to the first.
spec fn is_ring(edges: [Edge], cycle: [Size]) -> Bool {
  cycle.size > 0
    and are_ids(edges, cycle)
    and edges[cycle[cycle.size - 1]].callee == edges[cycle[0]].caller
    and every at in 1..cycle.size { edges[cycle[at - 1]].callee == edges[cycle[at]].caller }
}

spec fn is_repeating_ring(edges: [Edge], cycle: [Size]) -> Bool {
  is_ring(edges, cycle) and can_repeat(graphs_of(edges, cycle))
}

// Neither of the two parts could repeat without the other.
pub spec fn needs_both(graphs: [SizeGraph], from: Int, to: Int) -> Bool {
  require 0 <= from <= to <= graphs.size

  not can_repeat(graphs[from..to]) and not can_repeat(graphs[..from] + graphs[to..])
}

pub spec fn needs_every_detour(edges: [Edge], cycle: [Size]) -> Bool {
  opaque
  are_ids(edges, cycle) and every to in 0..cycle.size {
    every from in 0..to {
      if edges[cycle[from]].caller == edges[cycle[to]].caller {
        needs_both(graphs_of(edges, cycle), from, to)
      }
    }
  }
}

// Returns the edges that remain, in their order.
pub fn leave_out(edges: [Edge], take cycle: List<Size>) -> List<Size> {
  proved require is_endless(edges, cycle)
  claim terminates
  claim is_endless(edges, result) and needs_every_detour(edges, result)

  // Once one detour is gone, another that was needed may not be.
  loop {
    decreases cycle.size

    proof endless_is_ring(edges, cycle)
    shorter = shortened(edges, cycle) else return cycle
    proof ring_is_endless(edges, shorter)
    cycle = shorter
  }
}

// What's left of a cycle, which is the calls in `kept` and then `cycle[start..end]`. Only that
// second part can still lose a detour in this lap.
type Remainder {
  kept: List<Size> = [],
  // The composed graph of those calls, if there are any.
  kept_graph: SizeGraph? = none,
  start: Size,
  end: Size,
}

fn Remainder.kept_graphs(self) -> List<SizeGraph> {
  if @kept_graph is some(graph) { [graph] } else { [] }
}

fn Remainder.is_whole(self, cycle: [Size]) -> Bool { @end - @start == cycle.size }

// Goes round the cycle once, and returns what's left of it, or none if no detour can go.
fn shortened(edges: [Edge], cycle: [Size]) -> List<Size>? {
  proved require is_repeating_ring(edges, cycle)
  claim terminates
  claim if result is some(shorter) {
    shorter.size < cycle.size and is_repeating_ring(edges, shorter)
  } else {
    needs_every_detour(edges, cycle)
  }

  visits = positions_by_caller(edges, cycle)
  if visits.all((_, each) => each.size == 1) { return none }

  // The same blocks serve however much goes, since detours can be nested very deeply.
  blocks = Stretches.of(cycle.map(id => edges[id].graph))
  prove identical(blocks.graphs, graphs_of(edges, cycle))
  var left = Remainder { start: 0, end: cycle.size }, at: Size = 0
  while at < left.end {
    invariant left.start <= at and left.is_of(edges, cycle)
    invariant if left.is_whole(cycle) { needs_those_before(edges, cycle, at) }
    decreases left.end - at

    is_cut = left.cut_at(edges, cycle, blocks, at, visits[edges[cycle[at]].caller])
    at = if is_cut { left.start } else { at + 1 }
  }

  if left.is_whole(cycle) { none } else { left.kept + cycle[left.start..left.end] }
}

// Tries to split the cycle at `at` and at each later one of `backs`, which are the calls from the
// same definition. It stops at the first split that leaves something out, and returns whether one
// did.
fn Remainder.cut_at(
  edit self,
  edges: [Edge],
  cycle: [Size],
  blocks: Stretches,
  at: Size,
  backs: [Size],
) -> Bool {
  proved require @start <= at < @end <= cycle.size and blocks.graphs.size == cycle.size

  // This is an `if` in the claims, since requiring it stops importers' releases.
  spec is_valid = are_blocks_of(edges, cycle, blocks)
    and (old self).is_of(edges, cycle)
    and every back in backs { is_split(edges, cycle, at, back) }

  claim if result {
    @start < @end <= cycle.size and @end - @start < old @end - at
  } else {
    identical(self, old self)
  }

  claim if is_valid { @is_of(edges, cycle) }
  claim if is_valid and not result and @is_whole(cycle) and needs_those_before(edges, cycle, at) {
    every back in backs { back <= at or needs_both(graphs_of(edges, cycle), at, back) }
  }

  for done, back in backs {
    invariant identical(self, old self)
    invariant if is_valid and @is_whole(cycle) and needs_those_before(edges, cycle, at) {
      every each in backs[..done] { each <= at or needs_both(graphs_of(edges, cycle), at, each) }
    }

    if back <= at or back >= @end { continue }

    // If the same call leads to both, this split was just tried, one call earlier.
    if at > @start and cycle[at - 1] == cycle[back - 1] {
      proof if is_valid { split_slides(graphs_of(edges, cycle), at, back) }
      continue
    }

    if @try_split(edges, cycle, blocks, at, back) { return true }
  }

  false
}

// Keeps just the calls in `at..back` if they could repeat forever, or else just the others if those
// could. Returns false if each part needs the other.
fn Remainder.try_split(
  edit self,
  edges: [Edge],
  cycle: [Size],
  blocks: Stretches,
  at: Size,
  back: Size,
) -> Bool {
  proved require @start <= at < back < @end <= cycle.size and blocks.graphs.size == cycle.size

  spec is_valid = are_blocks_of(edges, cycle, blocks)
    and (old self).is_of(edges, cycle)
    and is_split(edges, cycle, at, back)

  claim if result {
    @start < @end <= cycle.size and @end - @start < old @end - at
  } else {
    identical(self, old self)
  }

  claim if is_valid { @is_of(edges, cycle) }
  claim if is_valid and not result and @is_whole(cycle) {
    needs_both(graphs_of(edges, cycle), at, back)
  }

  inside = blocks.between(at, back)
  proof if is_valid { inside_repeats(edges, cycle, at, back, inside) }
  if not lap.descends(inside) {
    self = Remainder { start: at, end: back }
    return true
  }

  (since, after) = (blocks.between(@start, at), blocks.between(back, @end))
  proof if is_valid { outside_repeats(edges, cycle, self, at, back, since, after) }
  var outside = @kept_graphs() + since
  before_count = outside.size
  outside.append(after)
  if lap.descends(outside) { return false }
  outside.truncate(before_count)
  @kept.extend(cycle[@start..at])
  @kept_graph = condensed(outside)
  @start = back
  true
}

// Returns the positions in the cycle of each definition's calls.
fn positions_by_caller(edges: [Edge], cycle: [Size]) -> Map<Size, List<Size>> {
  proved require are_ids(edges, cycle)
  claim every at, id in cycle { result.get(edges[id].caller) is some(each) and each.has(at) }
  claim every caller, each in result {
    every at in each { at < cycle.size and edges[cycle[at]].caller == caller }
  }

  List.filled_by(cycle.size, at => Size(at)).group_by(at => edges[cycle[at]].caller)
}
