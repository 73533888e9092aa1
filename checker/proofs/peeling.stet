// Why an edge that has no way back to it is in no loop, judging by just a region.

part of narrowing

spec fn none_grows(edges: [Edge], ids: [Size], choices: [Choice]) -> Bool {
  every choice in choices { never_grows(edges, ids, choice) }
}

// `nearby` has each of `ids` that has an end in the region.
spec fn are_near(edges: [Edge], ids: [Size], region: Set<Size>, nearby: [Size]) -> Bool {
  every id in ids {
    edges.get(id) is some(edge)
      and if region.has(edge.caller) or region.has(edge.callee) { nearby.has(id) }
  }
}

spec fn rank_of(region: Set<Size>, ranks: [Size], definition: Size) -> Int {
  ranks.get(node_of(region, definition)) else 0
}

spec fn never_rises(edges: [Edge], ids: [Size], region: Set<Size>, ranks: [Size]) -> Bool {
  every id in ids {
    edges.get(id) is some(edge)
      and rank_of(region, ranks, edge.callee) <= rank_of(region, ranks, edge.caller)
  }
}

proof fn rank_falls(
  edges: [Edge],
  ids: [Size],
  region: Set<Size>,
  ranks: [Size],
  run: Run<Size>,
  from: Int,
  to: Int,
) {
  require never_rises(edges, ids, region, ranks), is_loop(edges, ids, run)
  require 0 <= from <= to < run.states.size
  decreases to
  claim rank_of(region, ranks, run.states[to].definition)
    <= rank_of(region, ranks, run.states[from].definition)

  if from < to { rank_falls(edges, ids, region, ranks, run, from, to - 1) }
}

// A loop ends at the rank where it began, and nothing could make up for a fall.
proof fn falling_edge_is_ruled_out(
  edges: [Edge],
  ids: [Size],
  region: Set<Size>,
  ranks: [Size],
  id: Size,
) {
  require never_rises(edges, ids, region, ranks), id < edges.size
  require rank_of(region, ranks, edges[id].callee) < rank_of(region, ranks, edges[id].caller)
  claim is_ruled_out(edges, ids, id)

  prove every run: Run<Size> {
    every at in 1..run.states.size {
      if is_loop(edges, ids, run) { not allows(edges, id, run.states[at - 1], run.states[at]) }
    }
  } by {
    if is_loop(edges, ids, run) {
      rank_falls(edges, ids, region, ranks, run, 0, at - 1)
      rank_falls(edges, ids, region, ranks, run, at, run.states.size - 1)
    }
  }
}
