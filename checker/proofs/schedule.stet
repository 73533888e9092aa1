// What holds as nodes are given their places. `found` has `found.size` for a node that has none
// yet.

part of schedule

// A node only waits for others that it leads to, and each of them lists it as a source.
spec fn are_awaited(arrows: [(Size, Size)], awaited: [Set<Size>], sources: [List<Size>]) -> Bool {
  (every node, targets in awaited {
    every target in targets {
      node != target
        and arrows.has((node, target))
        and sources.get(target) is some(listed)
        and listed.has(node)
    }
  })
    and every listed in sources {
      every source in listed { source < awaited.size }
    }
}

// Each of the first `count` places has been given to just one node.
spec fn are_placed(found: [Size], count: Int) -> Bool {
  found.count(place => place == found.size) == found.size - count
    and (every place in found { place < count or place == found.size })
    and (every place in 0..count { found.has(place) })
    and every node, place in found {
      every lower in 0..node { place == found.size or place != found[lower] }
    }
}

// `ready` has each node once that has no place and waits for nothing.
spec fn are_ready(ready: [Size], awaited: [Set<Size>], found: [Size]) -> Bool {
  awaited.size == found.size
    and (every node in ready { node < found.size })
    and every node, place in found {
      ready.count_of(node) == Int(place == found.size and awaited[node].size == 0)
    }
}

// Nodes that wait have no place, and nor have those that they wait for, unless it's `place` or
// later.
spec fn are_unplaced(awaited: [Set<Size>], found: [Size], place: Int) -> Bool {
  awaited.size == found.size and every node, targets in awaited {
    every target in targets {
      found[node] == found.size and target < found.size and found[target] >= place
    }
  }
}

// A node goes on waiting for each of its targets until that one is ahead of it.
spec fn are_kept(arrows: [(Size, Size)], awaited: [Set<Size>], found: [Size]) -> Bool {
  awaited.size == found.size and are_between(arrows, found.size) and every (from, to) in arrows {
    from == to or awaited[from].has(to) or found[to] < found[from]
  }
}

spec fn ties_go_lower(arrows: [(Size, Size)], found: [Size]) -> Bool {
  are_between(arrows, found.size) and every higher, place in found {
    every node in 0..higher {
      place == found.size
        or found[node] < place
        or any (from, to) in arrows { from == node and to != node and found[to] >= place }
    }
  }
}

// Going downhill, from a node that has no place to one that it waits for, has to stop somewhere.
proof fn some_node_is_ready(
  arrows: [(Size, Size)],
  heights: [Size],
  awaited: [Set<Size>],
  sources: [List<Size>],
  found: [Size],
  ready: [Size],
  node: Size,
) {
  require awaited.size <= 1 << 48
  require are_downhill(arrows, heights), found.size == heights.size
  require are_awaited(arrows, awaited, sources), are_ready(ready, awaited, found)
  require are_unplaced(awaited, found, found.size), node < found.size, found[node] == found.size
  require every place in found { place <= found.size }
  decreases heights[node]
  claim ready.size > 0

  if awaited[node].size > 0 {
    some_node_is_ready(arrows, heights, awaited, sources, found, ready, awaited[node].key_at(0))
  }
}
