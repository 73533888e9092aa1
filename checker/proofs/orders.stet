// Why calls in lexicographic order always have a measure. It's the first entry that any of them
// relies on to descend.

part of sizechange

spec fn keep_changes<Name, Site>(calls: [Call<Name, Site>], edges: [Edge]) -> Bool {
  edges.size == calls.size
    and every id, call in calls { size_graph.says_all(edges[id].graph.changes, call.changes) }
}

spec fn pick_of<Name: Key>(arities: Map<Name, Size>, order: Order<Name>, entry: Int) -> Pick {
  Pick { positions: arities.entry_list().map(each => order.position(each.key, entry) else 0) }
}

proof fn first_entry_is_measure<Name: Key, Site>(
  arities: Map<Name, Size>,
  calls: [Call<Name, Site>],
  edges: [Edge],
  order: Order<Name>,
  ids: [Size],
  id: Size,
  entry: Size,
) {
  require are_edges_of(arities, calls, edges), keep_changes(calls, edges), order.fits(calls)
  require edge.are_ids(edges, ids), ids.has(id), order.descends_at(calls[id], entry)
  decreases entry
  claim edge.has_measure(edges, ids)

  prove every other in ids {
    every earlier in 0..entry {
      if order.descends_at(calls[other], earlier) { edge.has_measure(edges, ids) }
    }
  } by {
    first_entry_is_measure(arities, calls, edges, order, ids, other, earlier)
  }

  if not edge.has_measure(edges, ids) {
    pick = pick_of(arities, order, entry)
    prove every other in ids { edge.follows(edges[other], pick, none) }
  }
}

proof fn order_gives_measure<Name: Key, Site>(
  arities: Map<Name, Size>,
  calls: [Call<Name, Site>],
  edges: [Edge],
  ids: [Size],
) {
  require are_edges_of(arities, calls, edges), keep_changes(calls, edges), is_lexicographic(calls)
  require ids.size > 0, edge.are_ids(edges, ids)
  claim edge.has_measure(edges, ids)

  prove every order: Order<Name> {
    every entry: Size {
      if order.fits(calls) and order.descends_at(calls[ids[0]], entry) {
        edge.has_measure(edges, ids)
      }
    }
  } by {
    first_entry_is_measure(arities, calls, edges, order, ids, ids[0], entry)
  }
}

proof fn order_gives_measures<Name: Key, Site>(
  arities: Map<Name, Size>,
  calls: [Call<Name, Site>],
  edges: [Edge],
) {
  require are_edges_of(arities, calls, edges), keep_changes(calls, edges)
  claim if is_lexicographic(calls) { edge.always_has_measure(edges) }

  prove every ids: List<Size> {
    if is_lexicographic(calls) and ids.size > 0 and edge.are_ids(edges, ids) {
      edge.has_measure(edges, ids)
    }
  } by {
    order_gives_measure(arities, calls, edges, ids)
  }
}
