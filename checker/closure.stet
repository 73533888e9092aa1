// Composes the graphs of the call chains that leave one definition, until nothing new appears.
//
// A chain isn't new if another reaches the same definition with a graph that says no more. However
// the two go on, if the weaker one descends then so does the stronger. Extending the weakest first
// therefore saves most of the work.

import ./edge { Edge }
import ./graph_index { GraphIndex }
import ./size_graph { SizeGraph }

// A chain of calls from the start to the definition `end`. It's the chain at `previous`, if there
// is one, followed by `last_edge`.
type Chain { previous: Size?, last_edge: Size, end: Size, graph: SizeGraph }

type Closure {
  chains: List<Chain> = [],
  // The chains that haven't been extended yet.
  waiting: Heap<Waiting> = Heap(),
  // The graphs of the chains that end at each definition.
  indexes: Map<Size, GraphIndex> = Map(),
}

type Waiting { strength: Int, chain: Size }

// Ties go to the older chain, which keeps cycles short.
fn goes_first(a: Waiting, b: Waiting) -> Bool { (a.strength, a.chain) < (b.strength, b.chain) }

// Returns the edges of a cycle from `start` back to it that has no descent, if there is one. It
// only follows the edges in `group`.
pub fn find_cycle_through(edges: [Edge], group: [Size], start: Size) -> List<Size>? {
  outgoing = group.group_by(id => edges[id].caller)
  var closure = Closure {}
  for id in try outgoing.get(start) {
    chain = Chain { previous: none, last_edge: id, end: edges[id].callee, graph: edges[id].graph }
    if closure.add(chain, start) is some(cycle) { return cycle }
  }

  while closure.waiting.pop(goes_first) is some(next) {
    at = next.chain

    // A weaker chain may have appeared while this one waited.
    if closure.has_weaker(closure.chains[at], min_id: at + 1) { continue }
    for id in outgoing.get(closure.chains[at].end) else continue {
      graph = closure.chains[at].graph.then(edges[id].graph)
      chain = Chain { previous: at, last_edge: id, end: edges[id].callee, graph }
      if closure.add(chain, start) is some(cycle) { return cycle }
    }
  }

  none
}

// Keeps a chain if it's new. Returns its edges if it's also a cycle that has no descent.
fn Closure.add(edit self, take chain: Chain, start: Size) -> List<Size>? {
  if @has_weaker(chain, min_id: 0) { return none }

  at = @chains.size
  is_endless = chain.end == start and not chain.graph.descends()
  @waiting.push(Waiting { strength: chain.graph.strength(), chain: at }, goes_first)
  @indexes.get_or_insert_by(chain.end, () => GraphIndex()).add(chain.graph, at)
  @chains.push(chain)
  if is_endless { edges_of(@chains, at) } else { none }
}

fn Closure.has_weaker(self, chain: Chain, min_id: Size) -> Bool {
  index = @indexes.get(chain.end) else return false
  index.find_weaker(chain.graph, min_id) is not none
}

fn edges_of(chains: [Chain], last: Size) -> List<Size> {
  var ids = List<Size>(), next: Size? = last
  while next is some(at) {
    ids.push(chains[at].last_edge)
    next = chains[at].previous
  }

  ids.reversed()
}
