import ../meaning { Run, State, obeys }
import ./size_graph { SizeGraph }

// A call whose definitions have been given numbers. The checker refers to an edge by its position
// in the list of all of them, which is also the position of the call that it came from.
pub data Edge { caller: Size, callee: Size, graph: SizeGraph }

pub spec fn are_ids(edges: [Edge], ids: [Size]) -> Bool {
  every id in ids { id < edges.size }
}

pub spec fn allows(edges: [Edge], id: Int, from: State<Size>, to: State<Size>) -> Bool {
  edges.get(id) is some(edge)
    and edge.caller == from.definition
    and edge.callee == to.definition
    and obeys(edge.graph.changes, from.sizes, to.sizes)
}

// The run takes exactly these edges, in this order.
pub spec fn takes(edges: [Edge], ids: [Size], states: [State<Size>]) -> Bool {
  states.size == ids.size + 1
    and every at, id in ids { allows(edges, id, states[at], states[at + 1]) }
}

// These edges can be taken in this order again and again, with no size changing.
pub spec fn is_endless(edges: [Edge], cycle: [Size]) -> Bool {
  any run: Run<Size> { run.is_closed() and takes(edges, cycle, run.states) }
}

pub spec fn can_step(edges: [Edge], ids: [Size], from: State<Size>, to: State<Size>) -> Bool {
  any id in ids { allows(edges, id, from, to) }
}

// The run ends as it began, and only takes edges among `ids`.
pub spec fn is_loop(edges: [Edge], ids: [Size], run: Run<Size>) -> Bool {
  run.is_closed()
    and every at in 1..run.states.size { can_step(edges, ids, run.states[at - 1], run.states[at]) }
}

pub spec fn no_loop_visits(edges: [Edge], ids: [Size], definition: Size) -> Bool {
  every run: Run<Size> {
    if is_loop(edges, ids, run) {
      every state in run.states { state.definition != definition }
    }
  }
}

pub spec fn has_loop(edges: [Edge], ids: [Size]) -> Bool {
  opaque
  any run: Run<Size> { is_loop(edges, ids, run) }
}
