// Composes the graphs of the call chains that leave one definition, until nothing new appears.
//
// A chain isn't new if another reaches the same definition with a graph that says no more. However
// the two go on, if the weaker one descends then so does the stronger. Extending the weakest first
// therefore saves most of the work.

part proofs/closure_finds, proofs/closure_cycles, proofs/closure_ends

import ../meaning { Run, Sizes, State, obeys }
import ../sizechange { Change }
import ./budget { Budget, OverBudget }
import ./edge { Edge, allows, are_ids, can_step, is_endless, is_loop, no_loop_visits, takes }
import ./graph_index { GraphIndex }
import ./size_graph {
  SizeGraph, can_repeat, entails, follows_from, loses_nothing, obeys_by, says_all,
}

// A chain of calls from the start to the definition `end`. It's the chain at `previous`, if there
// is one, followed by `last_edge`. An index shares its graph.
type Chain { previous: Size?, last_edge: Size, end: Size, graph: Frozen<SizeGraph> }

spec fn are_linked(chains: [Chain]) -> Bool {
  every at, chain in chains {
    if chain.previous is some(previous) { previous < at }
  }
}

type Closure {
  chains: List<Chain> = [],
  // The chains that haven't been extended yet.
  waiting: Heap<Waiting> = Heap(),
  // The graphs of the chains that end at each definition.
  indexes: Map<Size, GraphIndex> = Map(),
}
  claim every waiting in @waiting.items() { waiting.chain < @chains.size }
  claim are_indexed(@chains, @indexes), are_all_new(@chains)

// The indexes hold each chain's graph under its end, and nothing else.
spec fn are_indexed(chains: [Chain], indexes: Map<Size, GraphIndex>) -> Bool {
  opaque
  (every chain in chains {
    indexes.get(chain.end) is some(index)
      and any entry in index.entries { entry.changes == chain.graph.changes }
  })
    and every end, index in indexes {
      every entry in index.entries {
        chains.get(entry.id) is some(chain)
          and chain.end == end
          and chain.graph.changes == entry.changes
      }
    }
}

// `chain` reaches the same definition as `other`, and says all that it does.
spec fn repeats(chain: Chain, other: Chain) -> Bool {
  chain.end == other.end and says_all(chain.graph.changes, other.graph.changes)
}

spec fn are_all_new(chains: [Chain]) -> Bool {
  opaque
  every later in 0..chains.size {
    every earlier in 0..later { not repeats(chains[later], chains[earlier]) }
  }
}

type Waiting { strength: Int, chain: Size }

// Ties go to the older chain, which keeps cycles short.
fn goes_first(a: Waiting, b: Waiting) -> Bool { (a.strength, a.chain) < (b.strength, b.chain) }

// Each composition so far has been paid for, which left `budget` of `earlier`.
//
// There are two counts, since a user is promised two bounds, and the prover can't get one count
// from the other. Leaving out detours also calls `SizeGraph.then`, so a check that finds a cycle
// can only bound its calls of `compose`. Any other check bounds all its calls of `SizeGraph.then`.
pub spec fn has_paid(earlier: Budget, budget: Budget) -> Bool {
  budget.is_after(earlier, compose.calls.size)
    and budget.is_after(earlier, SizeGraph.then.calls.size)
}

// Returns the edges of a cycle from `start` back to it that has no descent, if there is one. It
// only follows the edges in `group`.
pub fn find_cycle_through(
  edges: [Edge],
  group: [Size],
  start: Size,
  edit budget: Budget,
) -> List<Size>? fails OverBudget {
  proved require are_ids(edges, group)
  claim terminates
  claim has_paid(old budget, budget)
  claim if Budget.spend failed { fails }
  claim budget.is_limited() == (old budget).is_limited()
  claim succeeds or budget.is_limited()
  claim if succeeds and result is none { no_loop_visits(edges, group, start) }
  claim if succeeds and result is some(cycle) { is_endless(edges, cycle) }

  outgoing = by_caller(edges, group)
  var closure = Closure {}
  firsts = edges_from(outgoing, start)
  for done, id in firsts {
    invariant are_exact(edges, start, closure.chains), are_within(edges, closure.chains)

    // Every cycle so far descends, and the calls so far are accounted for.
    invariant all_cycles_descend(closure.chains, start)
      and every each in firsts[..done] { has_edge(closure.chains, edges[each]) }

    graph = Frozen.of(edges[id].graph)
    chain = Chain { previous: none, last_edge: id, end: edges[id].callee, graph }
    if closure.add(chain, start) {
      proof last_is_endless(edges, start, closure.chains)
      return edges_of_last(closure.chains)
    }
  }

  while closure.waiting.pop(goes_first) is some(next) {
    // Each chain is a real one, made of these edges.
    invariant are_exact(edges, start, closure.chains), are_within(edges, closure.chains)

    // Every cycle so far descends, and each of the start's own calls is accounted for.
    invariant all_cycles_descend(closure.chains, start)
      and every each in firsts { has_edge(closure.chains, edges[each]) }
    invariant every each in 0..closure.chains.size {
      closure.is_waiting(each) or is_done(edges, group, closure.chains, each)
    }

    invariant has_paid(old budget, budget)
    decreases chain_limit(edges) - closure.extended_count()

    // Each chain waits once, and there are only so many that are new.
    prove closure.chains.size <= chain_limit(edges) by { chains_are_limited(edges, closure.chains) }
    at = next.chain

    // A weaker chain may have appeared while this one waited.
    if closure.has_weaker(closure.chains[at], min_id: at + 1) { continue }
    nexts = edges_from(outgoing, closure.chains[at].end)
    spec extended = closure.chains[at]
    spec extended_count = closure.extended_count()
    for done, id in nexts {
      invariant at < closure.chains.size and identical(closure.chains[at], extended)
      invariant has_paid(old budget, budget)
      invariant closure.extended_count() == extended_count
      invariant are_exact(edges, start, closure.chains), are_within(edges, closure.chains)
      invariant every each in 0..closure.chains.size {
        each == at or closure.is_waiting(each) or is_done(edges, group, closure.chains, each)
      }

      invariant every each in nexts[..done] { has_extension(closure.chains, extended, edges[each]) }

      budget.spend()
      graph = Frozen.of(compose(closure.chains[at].graph.value, edges[id].graph))
      chain = Chain { previous: at, last_edge: id, end: edges[id].callee, graph }
      spec longer = chain
      if closure.add(chain, start) {
        proof last_is_endless(edges, start, closure.chains)
        return edges_of_last(closure.chains)
      }

      // The chain was kept, or a weaker one was there already.
      proof weaker_is_extension(closure.chains, extended, edges[id], longer)
    }
  }

  proof closure_rules_out_loops(edges, group, start, closure.chains)
  none
}

// The search composes graphs here and nowhere else, so a limit counts the calls of this function.
pub fn compose(first: SizeGraph, second: SizeGraph) -> SizeGraph { first.then(second) }

fn by_caller(edges: [Edge], group: [Size]) -> Map<Size, List<Size>> {
  proved require are_ids(edges, group)
  claim every id in group { result.get(edges[id].caller) is some(ids) and ids.has(id) }
  claim every caller, ids in result {
    every id in ids { id < edges.size and edges[id].caller == caller }
  }

  group.group_by(id => edges[id].caller)
}

fn edges_from(outgoing: Map<Size, List<Size>>, caller: Size) -> [Size] {
  outgoing.get(caller) else return []
}

// Keeps a chain if it's new. Returns true if it's also a cycle that has no descent.
fn Closure.add(edit self, take chain: Chain, start: Size) -> Bool {
  claim @chains == old @chains or @chains == old @chains + [old chain]
  claim any kept in @chains { stands_for(kept, old chain) }
  claim @extended_count() == (old self).extended_count()
  claim every at in 0..@chains.size {
    if at >= old @chains.size or (old self).is_waiting(at) { @is_waiting(at) }
  }

  claim if result {
    @chains == old @chains + [old chain] and is_undescending_cycle(old chain, start)
  }

  claim if not result and all_cycles_descend(old @chains, start) {
    all_cycles_descend(@chains, start)
  }

  if @has_weaker(chain, min_id: 0) { return false }

  at = @chains.size
  may_repeat = chain.end == start and not chain.graph.descends()
  @waiting.push(Waiting { strength: chain.graph.strength(), chain: at }, goes_first)
  @indexes.get_or_insert_by(chain.end, () => GraphIndex()).add(chain.graph, at)
  @chains.push(chain)
  may_repeat
}

fn Closure.has_weaker(self, chain: Chain, min_id: Size) -> Bool {
  claim if result {
    any at in min_id..@chains.size { stands_for(@chains[at], chain) }
  }

  claim if not result and min_id == 0 {
    every kept in @chains { not repeats(chain, kept) }
  }

  index = @indexes.get(chain.end) else return false
  index.find_weaker(chain.graph.value, min_id) is not none
}

fn edges_of_last(chains: [Chain]) -> List<Size> {
  proved require chains.size > 0 and are_linked(chains)
  claim result == route(chains, chains.size - 1)

  var ids = List<Size>(), next: Size? = chains.size - 1
  while next is some(at) {
    invariant route(chains, chains.size - 1)
      == (if next is some(rest) { route(chains, rest) } else { [] }) + ids.reversed()

    decreases if next is some(rest) { rest + 1 } else { 0 }

    ids.push(chains[at].last_edge)
    next = chains[at].previous
  }

  ids.reversed()
}
