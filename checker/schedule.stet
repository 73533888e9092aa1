// Puts nodes in order, so that each comes after all the others that it leads to. This is Kahn's
// algorithm, with a heap to break ties.

import ./components { are_between }

// Returns each node's place in that order. Whenever several could come next, the lowest does. No
// arrows may form a cycle, except from a node to itself.
pub fn places(node_count: Size, arrows: [(Size, Size)]) -> List<Size> {
  proved require are_between(arrows, node_count)

  var awaited = List.filled(node_count, Set<Size>())
  var sources = List.filled(node_count, List<Size>())
  for (from, to) in arrows {
    if from != to and awaited[from].add(to) { sources[to].push(from) }
  }

  var ready = Heap<Size>()
  for node in 0..node_count {
    if awaited[node].is_empty() { ready.push(node, is_lower) }
  }

  var found = List.filled(node_count, node_count)
  for place in 0..node_count {
    node = ready.pop(is_lower) else break
    found[node] = place
    for source in sources[node] {
      if awaited[source].swap_remove(node) and awaited[source].is_empty() {
        ready.push(source, is_lower)
      }
    }
  }

  found
}

fn is_lower(node: Size, other: Size) -> Bool { node < other }
