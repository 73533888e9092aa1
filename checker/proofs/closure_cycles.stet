// Why a cycle that's returned really can repeat. A chain's graph says all that its edges do, so any
// sizes that fit it, once they're spread out, can be filled in with sizes for each call on the way.

part of closure

spec fn route(chains: [Chain], at: Int) -> [Size] {
  decreases max(at, 0)

  chain = chains.get(at) else return []
  if chain.previous is some(previous) and previous < at {
    route(chains, previous) + [chain.last_edge]
  } else {
    [chain.last_edge]
  }
}

spec fn is_exact(edges: [Edge], start: Size, chains: [Chain], chain: Chain) -> Bool {
  edge = edges.get(chain.last_edge) else return false
  if edge.callee != chain.end { return false }
  previous =
    chain.previous else return edge.caller == start and chain.graph.changes == edge.graph.changes
  chains.get(previous) is some(shorter)
    and shorter.end == edge.caller
    and loses_nothing(chain.graph.changes, shorter.graph.changes, edge.graph.changes)
}

spec fn are_exact(edges: [Edge], start: Size, chains: [Chain]) -> Bool {
  are_linked(chains) and every chain in chains { is_exact(edges, start, chains, chain) }
}

// The states along the chain at `at`, which are worked out backward from its end.
spec fn states_along(
  edges: [Edge],
  start: Size,
  chains: [Chain],
  at: Int,
  first: Sizes,
  last: Sizes,
) -> [State<Size>] {
  require are_exact(edges, start, chains), 0 <= at < chains.size
  decreases at

  chain = chains[at]
  end = State { definition: chain.end, sizes: last }
  previous = chain.previous else return [State { definition: start, sizes: first }, end]
  middle = size_graph.least_sizes(edges[chain.last_edge].graph.changes, last)
  states_along(edges, start, chains, previous, first, middle) + [end]
}

// A chain has at most `at + 1` edges, and each may use up one of the gap.
proof fn states_fit(
  edges: [Edge],
  start: Size,
  chains: [Chain],
  at: Int,
  first: Sizes,
  last: Sizes,
  gap: Int,
) {
  require are_exact(edges, start, chains), 0 <= at < chains.size, at < gap
  require size_graph.is_at_least(first, gap), obeys_by(chains[at].graph.changes, first, last, gap)
  decreases at

  spec states = states_along(edges, start, chains, at, first, last)

  claim takes(edges, route(chains, at), states), states.size >= 2
  claim states[0] == State { definition: start, sizes: first }
  claim states[states.size - 1] == State { definition: chains[at].end, sizes: last }

  chain = chains[at]
  if chain.previous is some(previous) {
    step = edges[chain.last_edge].graph.changes

    // The last edge gets as little as it needs, which leaves enough for those before it.
    size_graph.middle_fits(
      chain.graph.changes,
      chains[previous].graph.changes,
      step,
      first,
      last,
      gap - 1,
    )
    states_fit(edges, start, chains, previous, first, size_graph.least_sizes(step, last), gap - 1)
  }
}

proof fn last_repeats_with(edges: [Edge], start: Size, chains: [Chain], sizes: Sizes) {
  require are_exact(edges, start, chains), chains.size > 0
  require chains[chains.size - 1].end == start,
    obeys(chains[chains.size - 1].graph.changes, sizes, sizes)
  claim is_endless(edges, route(chains, chains.size - 1))

  at = chains.size - 1
  roomy = size_graph.spread(sizes, chains.size)

  // Spreading the sizes out makes room for a strict change at every edge.
  size_graph.spread_fits(chains[at].graph.changes, sizes, chains.size)
  states_fit(edges, start, chains, at, roomy, roomy, chains.size)
}

proof fn last_is_endless(edges: [Edge], start: Size, chains: [Chain]) {
  require are_exact(edges, start, chains), chains.size > 0
  require is_undescending_cycle(chains[chains.size - 1], start)
  claim is_endless(edges, route(chains, chains.size - 1))

  prove every sizes: Sizes {
    if obeys(chains[chains.size - 1].graph.changes, sizes, sizes) {
      is_endless(edges, route(chains, chains.size - 1))
    }
  } by {
    last_repeats_with(edges, start, chains, sizes)
  }
}
