// Calls between the same two definitions, in either direction, compare the same two arguments of a
// measure. So a change can be ignored unless they all have one between its arguments.
//
// Narrowing looks at one edge at a time, and would only see such a clash once it had narrowed both
// ends. In a row, every demand could then run the whole length of it before failing.

part of narrowing

// The edge has the same ends as `whole`, and only some of its changes.
spec fn is_part_of(edge: Edge, whole: Edge) -> Bool {
  edge.caller == whole.caller
    and edge.callee == whole.callee
    and every change in edge.graph.changes { whole.graph.changes.has(change) }
}

spec fn are_parts(edges: [Edge], agreed: Map<Size, Edge>) -> Bool {
  every id, edge in agreed { edges.get(id) is some(whole) and is_part_of(edge, whole) }
}

// Adds each of these edges that has changes to ignore, without those changes.
fn agree(edges: [Edge], ids: [Size], edit agreed: Map<Size, Edge>) {
  proved require are_ids(edges, ids)
  claim if are_parts(edges, old agreed) { are_parts(edges, agreed) }
  claim every pick: Pick {
    if all_follow(edges, ids, pick) and all_spare(edges, old agreed, pick) {
      all_spare(edges, agreed, pick)
    }
  }

  for ends, alike in ids.group_by(id => ends_of(edges[id])) {
    invariant if are_parts(edges, old agreed) { are_parts(edges, agreed) }

    // This ends up with the changes that they all agree on.
    var shared = edges[alike[0]]
    for id in alike {
      invariant ends_of(shared) == ends
      invariant every pick: Pick {
        if all_follow(edges, ids, pick) { follows(shared, pick, none) }
      }

      shared = agreeing(shared, edges[id]) else continue
    }

    for id in alike { agreed[id] = agreeing(edges[id], shared) else continue }
  }
}

fn ends_of(edge: Edge) -> (Size, Size) {
  (min(edge.caller, edge.callee), max(edge.caller, edge.callee))
}

// Returns the edge with just the changes that `other` agrees with, or none if that's all of them.
fn agreeing(edge: Edge, other: Edge) -> Edge? {
  claim if result is some(part) { is_part_of(part, edge) }
  claim every pick: Pick {
    if result is some(part) and ends_of(edge) == ends_of(other) and follows(other, pick, none) {
      has_picked_changes(part, edge, pick)
    }
  }

  if edge.graph.changes.all(change => agrees(edge, change, other)) { return none }
  graph = edge.graph.filter(change => agrees(edge, change, other))
  Edge { caller: edge.caller, callee: edge.callee, graph }
}

fn agrees(edge: Edge, change: Change, other: Edge) -> Bool {
  (from, to) = (change.caller_argument, change.callee_argument)
  if edge.caller == edge.callee and from != to { return false }
  if other.caller == edge.caller {
    other.graph.implies_change(no_larger(to, than: from))
  } else {
    other.graph.implies_change(no_larger(from, than: to))
  }
}
