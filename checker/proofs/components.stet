// Why nodes that share a rank can reach each other.
//
// The first search goes against the arrows. Between entering a node and leaving it, it leaves just
// the nodes that it found from there, which are that node's block of the order. They all reach the
// node, and no arrow leads from one of them to an earlier block. A root therefore gives its rank
// only to its own block, since all that comes after that has a rank already.

part of components

// For each node, how many had been left when the search entered it. That's where its block starts.
spec data Blocks { starts: List<Int> }

spec fn Blocks.start(self, node: Size) -> Int { @starts.get(node) else 0 }

// All that the search has left since it entered `node` was found from there.
spec fn Blocks.is_block(self, arrows: [(Size, Size)], order: [Size], node: Size, end: Int) -> Bool {
  0 <= @start(node) <= end <= order.size and every at in @start(node)..end {
    reaches(arrows, order[at], node) and @start(node) <= @start(order[at])
  }
}

spec fn Blocks.fit(self, arrows: [(Size, Size)], order: [Size]) -> Bool {
  every at, node in order {
    @is_block(arrows, order, node, at) and every (from, to) in arrows {
      if to == node { @start(from) <= at }
    }
  }
}

spec fn node_of(visit: Visit) -> Size {
  match visit {
    :enter(node) | :leave(node) => node
  }
}

// Each visit was found from all the nodes below it that are still to be left.
spec fn Blocks.are_nested(self, arrows: [(Size, Size)], visits: [Visit]) -> Bool {
  every below, visit in visits {
    if visit is :leave(node) {
      every above in below + 1..visits.size {
        reaches(arrows, node_of(visits[above]), node)
          and if visits[above] is :leave(inner) { @start(node) <= @start(inner) }
      }
    }
  }
}

// A node won't be left until all those with arrows to it have been entered.
spec fn are_pending(arrows: [(Size, Size)], is_seen: [Bool], visits: [Visit]) -> Bool {
  every below, visit in visits {
    every (from, to) in arrows {
      if visit == :leave(to) {
        is_seen.get(from) == true
          or any above in below + 1..visits.size { visits[above] == :enter(from) }
      }
    }
  }
}

// Each node has the rank of the first root that reaches it.
spec fn are_from_roots(arrows: [(Size, Size)], roots: [Size], found: [Size]) -> Bool {
  (every node, rank in found {
    roots.get(rank) is some(root) and reaches(arrows, root, node)
  }) and every rank, root in roots { found.get(root) is some(own) and own <= rank }
}

spec fn is_ranking(arrows: [(Size, Size)], order: [Size], found: [Size]) -> Bool {
  are_between(arrows, found.size)
    and (every (from, to) in arrows { found[to] <= found[from] })
    and (every node in 0..found.size { order.has(node) })
    and are_from_roots(arrows, order.reversed(), found)
}

proof fn path_stays_in_block(
  arrows: [(Size, Size)],
  order: [Size],
  blocks: Blocks,
  found: [Size],
  end: Int,
  path: Path,
  to: Size,
) {
  require found.size <= 1 << 48
  require is_ranking(arrows, order, found), blocks.fit(arrows, order), 0 <= end < order.size
  require path.joins(arrows, order[end], to), to < found.size, found[to] >= order.size - 1 - end
  decreases path.nodes.size
  claim blocks.start(order[end]) <= blocks.start(to) and reaches(arrows, to, order[end])

  if path.nodes.size > 1 {
    shorter = Path { nodes: path.nodes[..path.nodes.size - 1] }
    previous = path.nodes[path.nodes.size - 2]
    path_stays_in_block(arrows, order, blocks, found, end, shorter, previous)
  }
}

proof fn node_reaches_root(arrows: [(Size, Size)], order: [Size], found: [Size], node: Size) {
  require found.size <= 1 << 48
  require is_ranking(arrows, order, found), node < found.size
  require any blocks: Blocks { blocks.fit(arrows, order) }
  claim reaches(arrows, node, order.reversed()[found[node]])

  end = order.size - 1 - found[node]
  prove every blocks: Blocks {
    every path: Path {
      if blocks.fit(arrows, order) and path.joins(arrows, order[end], node) {
        reaches(arrows, node, order[end])
      }
    }
  } by {
    path_stays_in_block(arrows, order, blocks, found, end, path, node)
  }
}

proof fn ranks_are_connected(arrows: [(Size, Size)], order: [Size], found: [Size]) {
  require found.size <= 1 << 48
  require is_ranking(arrows, order, found)
  require any blocks: Blocks { blocks.fit(arrows, order) }
  claim are_connected(arrows, found)

  prove every from in 0..found.size {
    every to in 0..found.size {
      if found[from] == found[to] { reaches(arrows, from, to) }
    }
  } by {
    node_reaches_root(arrows, order, found, from)
    paths.reaches_through(arrows, from, order.reversed()[found[from]], to)
  }
}
