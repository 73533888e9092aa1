import ../meaning { Run, State, obeys }
import ../sizechange { Relation }
import ./size_graph { SizeGraph }

// A call whose definitions have been given numbers. The checker refers to an edge by its position
// in the list of all of them, which is also the position of the call that it came from.
pub data Edge { caller: Size, callee: Size, graph: SizeGraph }

pub spec fn are_ids(edges: [Edge], ids: [Size]) -> Bool {
  every id in ids { id < edges.size }
}

pub spec fn allows(edges: [Edge], id: Int, from: State<Size>, to: State<Size>) -> Bool {
  edges.get(id) is some(edge)
    and edge.caller == from.definition
    and edge.callee == to.definition
    and obeys(edge.graph.changes, from.sizes, to.sizes)
}

// The run takes exactly these edges, in this order.
pub spec fn takes(edges: [Edge], ids: [Size], states: [State<Size>]) -> Bool {
  states.size == ids.size + 1
    and every at, id in ids { allows(edges, id, states[at], states[at + 1]) }
}

// These edges can be taken in this order again and again, with no size changing.
pub spec fn is_endless(edges: [Edge], cycle: [Size]) -> Bool {
  any run: Run<Size> { run.is_closed() and takes(edges, cycle, run.states) }
}

pub spec fn can_step(edges: [Edge], ids: [Size], from: State<Size>, to: State<Size>) -> Bool {
  any id in ids { allows(edges, id, from, to) }
}

// The run ends as it began, and only takes edges among `ids`.
pub spec fn is_loop(edges: [Edge], ids: [Size], run: Run<Size>) -> Bool {
  run.is_closed()
    and every at in 1..run.states.size { can_step(edges, ids, run.states[at - 1], run.states[at]) }
}

pub spec fn no_loop_visits(edges: [Edge], ids: [Size], definition: Size) -> Bool {
  every run: Run<Size> {
    if is_loop(edges, ids, run) {
      every state in run.states { state.definition != definition }
    }
  }
}

pub spec fn has_loop(edges: [Edge], ids: [Size]) -> Bool {
  opaque
  any run: Run<Size> { is_loop(edges, ids, run) }
}

// The position of one argument of each definition, such as an entry of a lexicographic order.
pub spec data Pick { positions: List<Size> }

// The edge has a change between the picked arguments. If `only` is given, that's its relation.
pub spec fn follows(edge: Edge, pick: Pick, only: Relation?) -> Bool {
  any change in edge.graph.changes {
    pick.positions.get(edge.caller) == change.caller_argument
      and pick.positions.get(edge.callee) == change.callee_argument
      and (only is none or only == change.relation)
  }
}

pub spec fn all_follow(edges: [Edge], ids: [Size], pick: Pick) -> Bool {
  every id in ids { edges.get(id) is some(edge) and follows(edge, pick, none) }
}

// None of these edges lets the picked argument grow, and at least one shrinks it.
pub spec fn is_measure(edges: [Edge], ids: [Size], pick: Pick) -> Bool {
  all_follow(edges, ids, pick) and any id in ids {
    edges.get(id) is some(edge) and follows(edge, pick, :smaller)
  }
}

pub spec fn has_measure(edges: [Edge], ids: [Size]) -> Bool {
  opaque
  any pick: Pick { is_measure(edges, ids, pick) }
}

// Whichever edges are left, there's a measure for them.
pub spec fn always_has_measure(edges: [Edge]) -> Bool {
  every ids: List<Size> {
    if ids.size > 0 and are_ids(edges, ids) { has_measure(edges, ids) }
  }
}
