// Carries what's proved about numbered edges over to the user's calls, and back.

part of sizechange

spec fn is_edge_of<Name: Key, Site>(
  arities: Map<Name, Size>,
  call: Call<Name, Site>,
  edge: Edge,
) -> Bool {
  arities.position(call.caller) == edge.caller
    and arities.position(call.callee) == edge.callee
    and size_graph.entails(call.changes, edge.graph.changes)
    and size_graph.entails(edge.graph.changes, call.changes)
}

spec fn are_edges_of<Name: Key, Site>(
  arities: Map<Name, Size>,
  calls: [Call<Name, Site>],
  edges: [Edge],
) -> Bool {
  edges.size == calls.size and every id, call in calls { is_edge_of(arities, call, edges[id]) }
}

spec fn numbered<Name: Key>(arities: Map<Name, Size>, state: State<Name>) -> State<Size> {
  State { definition: arities.position(state.definition) else 0, sizes: state.sizes }
}

// If a run comes back with nothing smaller, its first call could be made from its last state too.
// That closes it into a loop.
proof fn loop_unless_shrinking<Name: Key, Site>(
  arities: Map<Name, Size>,
  calls: [Call<Name, Site>],
  edges: [Edge],
  ids: [Size],
  run: Run<Name>,
) {
  require are_edges_of(arities, calls, edges),
    ids.size == calls.size,
    every at, id in ids { id == at }
  require meaning.is_run_of(calls, run), run.comes_back(), not run.shrinks()
  claim edge.has_loop(edges, ids)
  claim any other: Run<Size> {
    edge.is_loop(edges, ids, other)
      and arities.position(run.states[0].definition) == other.states[0].definition
  }

  last = run.states[run.states.size - 1]
  closed = Run { states: run.states.with_item_at(0, last) }

  states = closed.states.map(state => numbered(arities, state))
  prove every at in 1..states.size { edge.can_step(edges, ids, states[at - 1], states[at]) } by {
    step_is_numbered(arities, calls, edges, ids, closed.states[at - 1], closed.states[at])
  }

  prove edge.is_loop(edges, ids, Run { states })
}

proof fn step_is_numbered<Name: Key, Site>(
  arities: Map<Name, Size>,
  calls: [Call<Name, Site>],
  edges: [Edge],
  ids: [Size],
  from: State<Name>,
  to: State<Name>,
) {
  require are_edges_of(arities, calls, edges),
    ids.size == calls.size,
    every at, id in ids { id == at }
  require any call in calls { meaning.call_allows(call, from, to) }
  claim edge.can_step(edges, ids, numbered(arities, from), numbered(arities, to))
}

proof fn no_loop_means_shrinking<Name: Key, Site>(
  arities: Map<Name, Size>,
  calls: [Call<Name, Site>],
  edges: [Edge],
  ids: [Size],
) {
  require are_edges_of(arities, calls, edges),
    ids.size == calls.size,
    every at, id in ids { id == at }
  require not edge.has_loop(edges, ids)
  claim always_shrinks(calls)

  prove every run: Run<Name> {
    if meaning.is_run_of(calls, run) and run.comes_back() { run.shrinks() }
  } by {
    loop_unless_shrinking(arities, calls, edges, ids, run)
  }
}

spec fn is_selection<Name, Site>(
  calls: [Call<Name, Site>],
  ids: [Size],
  chosen: [Call<Name, Site>],
) -> Bool {
  chosen.size == ids.size
    and every at, id in ids { id < calls.size and identical(chosen[at], calls[id]) }
}

proof fn run_is_named<Name: Key, Site>(
  arities: Map<Name, Size>,
  calls: [Call<Name, Site>],
  edges: [Edge],
  ids: [Size],
  cycle: [Call<Name, Site>],
  run: Run<Size>,
) {
  require are_edges_of(arities, calls, edges), is_selection(calls, ids, cycle)
  require run.is_closed(), edge.takes(edges, ids, run.states)
  claim can_repeat_forever(cycle)

  named = Run {
    states: run.states.map(state => {
      State {
        definition: arities.entry_list().get(state.definition)?.key else cycle[0].caller,
        sizes: state.sizes,
      }
    }),
  }

  prove named.is_closed() and meaning.makes(named, cycle)
}

proof fn endless_edges_repeat<Name: Key, Site>(
  arities: Map<Name, Size>,
  calls: [Call<Name, Site>],
  edges: [Edge],
  ids: [Size],
  cycle: [Call<Name, Site>],
) {
  require are_edges_of(arities, calls, edges),
    is_selection(calls, ids, cycle),
    edge.is_endless(edges, ids)
  claim can_repeat_forever(cycle)

  prove every run: Run<Size> {
    if run.is_closed() and edge.takes(edges, ids, run.states) { can_repeat_forever(cycle) }
  } by {
    run_is_named(arities, calls, edges, ids, cycle, run)
  }
}

// Each graph says no more than its call does.
spec fn are_graphs_of<Name, Site>(calls: [Call<Name, Site>], graphs: [SizeGraph]) -> Bool {
  graphs.size == calls.size
    and every at, call in calls { size_graph.entails(call.changes, graphs[at].changes) }
}

proof fn graphs_repeat<Name: Equal, Site>(calls: [Call<Name, Site>], graphs: [SizeGraph]) {
  require are_graphs_of(calls, graphs)
  claim if can_repeat_forever(calls) { lap.can_repeat(graphs) }

  prove every run: Run<Name> {
    if run.is_closed() and meaning.makes(run, calls) { lap.can_repeat(graphs) }
  } by {
    prove Lap { sizes: run.states.map(state => state.sizes) }.repeats(graphs)
  }
}

proof fn detours_are_needed<Name: Key, Site>(
  arities: Map<Name, Size>,
  calls: [Call<Name, Site>],
  edges: [Edge],
  ids: [Size],
  cycle: [Call<Name, Site>],
) {
  require are_edges_of(arities, calls, edges), is_selection(calls, ids, cycle)
  require detours.needs_every_detour(edges, ids)
  claim not has_needless_detour(cycle)

  graphs = detours.graphs_of(edges, ids)
  prove every to in 0..cycle.size {
    every from in 0..to {
      if cycle[from].caller == cycle[to].caller {
        not can_repeat_forever(cycle[..from] + cycle[to..])
          and not can_repeat_forever(cycle[from..to])
      }
    }
  } by {
    graphs_repeat(cycle[..from] + cycle[to..], graphs[..from] + graphs[to..])
    graphs_repeat(cycle[from..to], graphs[from..to])
  }
}

spec fn loop_alike<Name: Equal, Site>(calls: [Call<Name, Site>], edges: [Edge]) -> Bool {
  edges.size == calls.size
    and every id, call in calls { can_repeat_forever([call]) == search.loops_alone(edges[id]) }
}

proof fn edge_loops_alike<Name: Key, Site>(
  arities: Map<Name, Size>,
  call: Call<Name, Site>,
  edge: Edge,
) {
  require is_edge_of(arities, call, edge)
  claim can_repeat_forever([call]) == search.loops_alone(edge)

  prove every sizes: Sizes {
    if edge.caller == edge.callee and obeys(edge.graph.changes, sizes, sizes) {
      can_repeat_forever([call])
    }
  } by {
    state = State { definition: call.caller, sizes }
    run = Run { states: [state, state] }
    prove run.is_closed() and meaning.makes(run, [call])
  }

  prove every run: Run<Name> {
    if run.is_closed() and meaning.makes(run, [call]) { search.loops_alone(edge) }
  } by {
    prove meaning.call_allows(call, run.states[0], run.states[1])
    prove obeys(edge.graph.changes, run.states[0].sizes, run.states[0].sizes)
  }
}

proof fn edges_loop_alike<Name: Key, Site>(
  arities: Map<Name, Size>,
  calls: [Call<Name, Site>],
  edges: [Edge],
) {
  require are_edges_of(arities, calls, edges)
  claim loop_alike(calls, edges)

  prove every id, call in calls { can_repeat_forever([call]) == search.loops_alone(edges[id]) } by {
    edge_loops_alike(arities, call, edges[id])
  }
}

spec fn is_verdict_of<Name, Site>(
  calls: [Call<Name, Site>],
  found: List<Size>?,
  verdict: Verdict<Name, Site>,
) -> Bool {
  ids = found else return verdict is :terminates
  verdict is :may_loop(cycle)
    and if every id in ids { id < calls.size } { is_selection(calls, ids, cycle) }
}

proof fn verdict_is_right<Name: Key, Site>(
  arities: Map<Name, Size>,
  calls: [Call<Name, Site>],
  edges: [Edge],
  found: List<Size>?,
  verdict: Verdict<Name, Site>,
) {
  require are_edges_of(arities, calls, edges), loop_alike(calls, edges)
  require search.is_true_of(edges, found), search.is_plainest(edges, found)
  require is_verdict_of(calls, found, verdict)
  claim is_right_verdict(calls, verdict)

  if found is some(ids) and verdict is :may_loop(cycle) {
    endless_edges_repeat(arities, calls, edges, ids, cycle)
    detours_are_needed(arities, calls, edges, ids, cycle)
  } else {
    prove every ids: List<Size> {
      if search.are_all_ids(edges, ids) and not edge.has_loop(edges, ids) { always_shrinks(calls) }
    } by {
      no_loop_means_shrinking(arities, calls, edges, ids)
    }
  }
}
