// Why the ranks of a lap's arguments say whether it can repeat. If every strict change leads to a
// lower rank, the ranks are sizes that repeat. If one doesn't, a size would be smaller than itself.

part of lap

// The change that the graph at `place` has is among the arrows.
spec fn is_drawn(
  graphs: [SizeGraph],
  nodes: Map<(Size, Size), ()>,
  arrows: [(Size, Size)],
  strict: [(Size, Size)],
  place: Size,
  change: Change,
) -> Bool {
  next: Size = if place + 1 >= graphs.size { 0 } else { place + 1 }
  nodes.position((place, change.caller_argument)) is some(from)
    and nodes.position((next, change.callee_argument)) is some(to)
    and arrows.has((from, to))
    and (change.relation is :no_larger or strict.has((from, to)))
}

spec fn size_of(lap: Lap, nodes: Map<(Size, Size), ()>, node: Size) -> Int {
  entry = nodes.entry_list().get(node) else return 0
  sizes = lap.sizes.get(entry.key.0) else return 0
  sizes.at(entry.key.1)
}

// In any sizes that repeat, no arrow leads to a larger one, and a strict one leads to a smaller.
spec fn are_real(
  graphs: [SizeGraph],
  nodes: Map<(Size, Size), ()>,
  arrows: [(Size, Size)],
  strict: [(Size, Size)],
) -> Bool {
  components.are_between(arrows, nodes.size)
    and (every arrow in strict { arrows.has(arrow) })
    and every lap: Lap {
      if lap.repeats(graphs) {
        (every (from, to) in arrows { size_of(lap, nodes, to) <= size_of(lap, nodes, from) })
          and every (from, to) in strict { size_of(lap, nodes, to) < size_of(lap, nodes, from) }
      }
    }
}

proof fn size_falls(
  lap: Lap,
  nodes: Map<(Size, Size), ()>,
  arrows: [(Size, Size)],
  path: Path,
  start: Size,
  end: Size,
  at: Int,
) {
  require every (from, to) in arrows { size_of(lap, nodes, to) <= size_of(lap, nodes, from) }
  require path.joins(arrows, start, end), 0 <= at < path.nodes.size
  decreases at
  claim size_of(lap, nodes, path.nodes[at]) <= size_of(lap, nodes, start)

  if at > 0 { size_falls(lap, nodes, arrows, path, start, end, at - 1) }
}

spec fn ranked(nodes: Map<(Size, Size), ()>, ranks: [Size], place: Size) -> Sizes {
  opaque

  claim every position: Size {
    if nodes.position((place, position)) is some(node) and node < ranks.size {
      result.at(position) == ranks[node]
    }
  }

  Sizes {
    values: size_graph.positions().map(at => {
      if nodes.position((place, Size(at))) is some(node) { ranks.get(node) else 0 } else { 0 }
    }),
  }
}

proof fn ranks_decide(
  graphs: [SizeGraph],
  nodes: Map<(Size, Size), ()>,
  arrows: [(Size, Size)],
  strict: [(Size, Size)],
  ranks: [Size],
) {
  require graphs.size <= 1 << 48, are_real(graphs, nodes, arrows, strict)
  require every place, graph in graphs {
    every change in graph.changes { is_drawn(graphs, nodes, arrows, strict, place, change) }
  }

  require ranks.size == nodes.size, components.are_connected(arrows, ranks)
  require every (from, to) in arrows { ranks[to] <= ranks[from] }
  claim can_repeat(graphs) == every (from, to) in strict { ranks[from] != ranks[to] }

  prove every lap: Lap {
    every (from, to) in strict {
      every path: Path {
        if lap.repeats(graphs) { not path.joins(arrows, to, from) }
      }
    }
  } by {
    if path.joins(arrows, to, from) {
      size_falls(lap, nodes, arrows, path, to, from, path.nodes.size - 1)
    }
  }

  if every (from, to) in strict { ranks[from] != ranks[to] } {
    sizes = range_list(0, graphs.size + 1)
      .map(place => ranked(nodes, ranks, if place == graphs.size { 0 } else { place }))
    prove Lap { sizes }.repeats(graphs)
  }
}
