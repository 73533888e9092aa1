// The terms that peeling's claims use.

part of narrowing

spec fn none_grows(edges: [Edge], ids: [Size], choices: [Choice]) -> Bool {
  every choice in choices { never_grows(edges, ids, choice) }
}

// `nearby` has each of `ids` that has an end in the region.
spec fn are_near(edges: [Edge], ids: [Size], region: Set<Size>, nearby: [Size]) -> Bool {
  every id in ids {
    edges.get(id) is some(edge)
      and if region.has(edge.caller) or region.has(edge.callee) { nearby.has(id) }
  }
}

spec fn rank_of(region: Set<Size>, ranks: [Size], definition: Size) -> Int {
  ranks.get(node_of(region, definition)) else 0
}
