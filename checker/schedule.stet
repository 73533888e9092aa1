// Puts nodes in order, so that each comes after all the others that it leads to. This is Kahn's
// algorithm, with a heap to break ties.

part proofs/schedule

import ./components { are_between }

// Each arrow leads to a node of lower height, unless it leads back to its own.
pub spec fn are_downhill(arrows: [(Size, Size)], heights: [Size]) -> Bool {
  are_between(arrows, heights.size)
    and every (from, to) in arrows { from == to or heights[to] < heights[from] }
}

// Returns each node's place in that order. Whenever several could come next, the lowest does.
// `heights` shows that there is such an order.
pub fn places(
  node_count: Size,
  arrows: [(Size, Size)],
  heights: ProofOnly<List<Size>>,
) -> List<Size> {
  proved require heights.size == node_count and are_downhill(arrows, heights)
  claim result.size == node_count and every place in result { place < node_count }
  claim result.all_distinct(place => place)
  claim every place in 0..node_count { result.has(place) }
  claim every (from, to) in arrows { result[to] <= result[from] }

  // A node only comes after a higher one if it was still waiting for that one or a later one.
  claim every higher in 0..node_count {
    every node in 0..higher {
      result[node] < result[higher]
        or any (from, to) in arrows { from == node and to != node and result[to] >= result[higher] }
    }
  }

  var awaited = List.filled(node_count, Set<Size>())
  var sources = List.filled(node_count, List<Size>())
  for done, (from, to) in arrows {
    invariant are_awaited(arrows, awaited, sources)
    invariant every (node, target) in arrows[..done] { node == target or awaited[node].has(target) }

    if from != to and awaited[from].add(to) { sources[to].push(from) }
  }

  var ready = Heap<Size>()
  for node in 0..node_count {
    invariant every each in ready.items() { each < node and awaited[each].size == 0 }
    invariant every each in 0..node { awaited[each].size > 0 or ready.items().has(each) }
    invariant every each in 0..node_count { ready.items().count_of(each) <= 1 }
    invariant is_heap(ready.items(), is_lower)

    if awaited[node].is_empty() { ready.push(node, is_lower) }
  }

  unplaced = node_count
  var found = List.filled(node_count, unplaced)
  for place in 0..node_count {
    invariant are_placed(found, place), are_awaited(arrows, awaited, sources)
    invariant are_ready(ready.items(), awaited, found), is_heap(ready.items(), is_lower)
    invariant are_unplaced(awaited, found, unplaced), are_kept(arrows, awaited, found)
    invariant ties_go_lower(arrows, found)

    prove every each in 0..node_count {
      if found[each] == unplaced { ready.items().size > 0 }
    } by {
      some_node_is_ready(arrows, heights, awaited, sources, found, ready.items(), each)
    }

    node = ready.pop(is_lower) else never
    prove every lower in 0..node { found[lower] != unplaced or awaited[lower].size > 0 }
    prove every lower in 0..node {
      found[lower] != unplaced or awaited[lower].has(awaited[lower].key_at(0))
    }

    found[node] = place
    prove ties_go_lower(arrows, found)
    for done, source in sources[node] {
      invariant are_awaited(arrows, awaited, sources)
      invariant are_ready(ready.items(), awaited, found), is_heap(ready.items(), is_lower)
      invariant are_unplaced(awaited, found, place), are_kept(arrows, awaited, found)
      invariant every each in sources[node][..done] { not awaited[each].has(node) }

      if awaited[source].swap_remove(node) and awaited[source].is_empty() {
        ready.push(source, is_lower)
      }
    }

    prove every targets in awaited { not targets.has(node) }
    prove every each in 0..node_count { each == node or found[each] != place }
  }

  found
}

fn is_lower(node: Size, other: Size) -> Bool { node < other }
