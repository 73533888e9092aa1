// Composes the graphs of the call chains that leave one definition, until nothing new appears.

import ./edge { Edge }
import ./size_graph { SizeGraph }

// A chain of calls from the start to the definition `end`. It's the chain at `previous`, if there
// is one, followed by `last_edge`.
type Chain { previous: Size?, last_edge: Size, end: Size, graph: SizeGraph }

type Closure {
  chains: List<Chain> = [],
  // The chains that haven't been extended yet.
  waiting: Deque<Size> = Deque(),
  seen: Set<(Size, SizeGraph)> = Set(),
}

// Returns the edges of a cycle from `start` back to it that has no descent, if there is one. It
// only follows the edges in `group`.
pub fn find_cycle_through(edges: [Edge], group: [Size], start: Size) -> List<Size>? {
  outgoing = group.group_by(id => edges[id].caller)
  var closure = Closure {}
  for id in try outgoing.get(start) {
    chain = Chain { previous: none, last_edge: id, end: edges[id].callee, graph: edges[id].graph }
    if closure.add(chain, start) is some(cycle) { return cycle }
  }

  while closure.waiting.pop_front() is some(at) {
    for id in outgoing.get(closure.chains[at].end) else continue {
      graph = closure.chains[at].graph.then(edges[id].graph)
      chain = Chain { previous: at, last_edge: id, end: edges[id].callee, graph }
      if closure.add(chain, start) is some(cycle) { return cycle }
    }
  }

  none
}

// Keeps a chain if it's new. Returns its edges if it's also a cycle that has no descent.
fn Closure.add(edit self, take chain: Chain, start: Size) -> List<Size>? {
  if not @seen.add((chain.end, chain.graph)) { return none }

  at = @chains.size
  is_endless = chain.end == start and not chain.graph.descends()
  @waiting.push_back(at)
  @chains.push(chain)
  if is_endless { edges_of(@chains, at) } else { none }
}

fn edges_of(chains: [Chain], last: Size) -> List<Size> {
  var ids = List<Size>(), next: Size? = last
  while next is some(at) {
    ids.push(chains[at].last_edge)
    next = chains[at].previous
  }

  ids.reversed()
}
