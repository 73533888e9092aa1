// Why the search misses no loop. Once nothing is waiting, every run from the start is described by
// some chain. So a run that came back unchanged would be described by a cycle with no descent.

part of closure

spec fn Closure.is_waiting(self, at: Int) -> Bool {
  any waiting in @waiting.items() { waiting.chain == at }
}

// `weaker` describes every run that `chain` does.
spec fn stands_for(weaker: Chain, chain: Chain) -> Bool {
  weaker.end == chain.end and entails(chain.graph.changes, weaker.graph.changes)
}

spec fn is_undescending_cycle(chain: Chain, start: Size) -> Bool {
  chain.end == start and can_repeat(chain.graph.changes)
}

spec fn all_cycles_descend(chains: [Chain], start: Size) -> Bool {
  every chain in chains { not is_undescending_cycle(chain, start) }
}

spec fn has_edge(chains: [Chain], edge: Edge) -> Bool {
  any chain in chains {
    chain.end == edge.callee and entails(edge.graph.changes, chain.graph.changes)
  }
}

spec fn has_extension(chains: [Chain], chain: Chain, edge: Edge) -> Bool {
  any longer in chains {
    longer.end == edge.callee
      and follows_from(longer.graph.changes, chain.graph.changes, edge.graph.changes)
  }
}

spec fn is_extended(edges: [Edge], group: [Size], chains: [Chain], chain: Chain) -> Bool {
  every id in group {
    if edges.get(id) is some(edge) and edge.caller == chain.end {
      has_extension(chains, chain, edge)
    }
  }
}

// The chain at `at` needs no more work, since it has been extended or a later one stands for it.
spec fn is_done(edges: [Edge], group: [Size], chains: [Chain], at: Int) -> Bool {
  require 0 <= at < chains.size

  is_extended(edges, group, chains, chains[at])
    or any later in at + 1..chains.size { stands_for(chains[later], chains[at]) }
}

spec fn is_complete(edges: [Edge], group: [Size], start: Size, chains: [Chain]) -> Bool {
  (every id in group {
    if edges.get(id) is some(edge) and edge.caller == start { has_edge(chains, edge) }
  }) and every at in 0..chains.size { is_done(edges, group, chains, at) }
}

spec fn describes(chain: Chain, first: Sizes, state: State<Size>) -> Bool {
  chain.end == state.definition and obeys(chain.graph.changes, first, state.sizes)
}

spec fn is_described(chains: [Chain], first: Sizes, state: State<Size>) -> Bool {
  any at in 0..chains.size { describes(chains[at], first, state) }
}

proof fn weaker_is_extension(chains: [Chain], chain: Chain, edge: Edge, longer: Chain) {
  require longer.end == edge.callee
  require follows_from(longer.graph.changes, chain.graph.changes, edge.graph.changes)
  require any kept in chains { stands_for(kept, longer) }
  claim has_extension(chains, chain, edge)
}

proof fn step_is_described(
  edges: [Edge],
  group: [Size],
  chains: [Chain],
  at: Int,
  first: Sizes,
  from: State<Size>,
  to: State<Size>,
) {
  require every each in 0..chains.size { is_done(edges, group, chains, each) }
  require 0 <= at < chains.size,
    describes(chains[at], first, from),
    can_step(edges, group, from, to)
  decreases chains.size - at
  claim is_described(chains, first, to)

  prove every later in at + 1..chains.size {
    if stands_for(chains[later], chains[at]) { is_described(chains, first, to) }
  } by {
    step_is_described(edges, group, chains, later, first, from, to)
  }
}

proof fn any_step_is_described(
  edges: [Edge],
  group: [Size],
  start: Size,
  chains: [Chain],
  first: State<Size>,
  from: State<Size>,
  to: State<Size>,
) {
  require is_complete(edges, group, start, chains), first.definition == start
  require from == first or is_described(chains, first.sizes, from), can_step(edges, group, from, to)
  claim is_described(chains, first.sizes, to)

  prove every at in 0..chains.size {
    if describes(chains[at], first.sizes, from) { is_described(chains, first.sizes, to) }
  } by {
    step_is_described(edges, group, chains, at, first.sizes, from, to)
  }
}

proof fn run_is_described(
  edges: [Edge],
  group: [Size],
  start: Size,
  chains: [Chain],
  first: State<Size>,
  run: Run<Size>,
  from: Int,
  to: Int,
) {
  require is_complete(edges, group, start, chains), first.definition == start
  require is_loop(edges, group, run), 0 <= from < to < run.states.size
  require run.states[from] == first or is_described(chains, first.sizes, run.states[from])
  decreases to
  claim is_described(chains, first.sizes, run.states[to])

  if to - 1 > from {
    run_is_described(edges, group, start, chains, first, run, from, to - 1)
  }

  any_step_is_described(edges, group, start, chains, first, run.states[to - 1], run.states[to])
}

// Follows a loop from a visit to the start to its end, and then from its beginning to that visit.
proof fn visit_is_described(
  edges: [Edge],
  group: [Size],
  start: Size,
  chains: [Chain],
  run: Run<Size>,
  at: Int,
) {
  require is_complete(edges, group, start, chains), is_loop(edges, group, run)
  require 0 <= at < run.states.size, run.states[at].definition == start
  claim is_described(chains, run.states[at].sizes, run.states[at])

  last = run.states.size - 1
  if at < last {
    run_is_described(edges, group, start, chains, run.states[at], run, at, last)
  }

  if at > 0 {
    run_is_described(edges, group, start, chains, run.states[at], run, 0, at)
  }
}

proof fn closure_rules_out_loops(edges: [Edge], group: [Size], start: Size, chains: [Chain]) {
  require is_complete(edges, group, start, chains), all_cycles_descend(chains, start)
  claim no_loop_visits(edges, group, start)

  prove every run: Run<Size> {
    every at in 0..run.states.size {
      if is_loop(edges, group, run) { run.states[at].definition != start }
    }
  } by {
    visit_is_described(edges, group, start, chains, run, at)
  }
}
