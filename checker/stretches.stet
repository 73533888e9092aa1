// Composes blocks of a cycle's calls, so that a few graphs stand for any stretch of it. Without
// them, trying each detour of a long cycle would take a whole lap's time.

part proofs/stretches

import ./lap { Lap, can_repeat }
import ./size_graph { SizeGraph, follows_from, loses_nothing }

// The rest of a lap, on either side of a stretch.
pub spec data Rest { before: List<SizeGraph>, after: List<SizeGraph> }

// Putting these graphs in place of the others never changes whether a lap can repeat.
pub spec fn stand_for(graphs: [SizeGraph], others: [SizeGraph]) -> Bool {
  opaque
  every rest: Rest {
    can_repeat(rest.before + graphs + rest.after) == can_repeat(rest.before + others + rest.after)
  }
}

// The composed graph of the calls from some position up to `end`.
type Block { end: Size, graph: SizeGraph }

pub type Stretches {
  pub readonly graphs: List<SizeGraph>,
  // The blocks that start at each position, from the shortest to the longest.
  blocks: List<List<Block>>,
}
  claim @blocks.size == @graphs.size
  claim every at, each in @blocks {
    every block in each {
      at < block.end <= @graphs.size and stand_for([block.graph], @graphs[at..block.end])
    }
  }

// Joins the calls in pairs, those in fours, and so on, with fewer compositions than there are
// calls.
pub fn Stretches.of(take graphs: List<SizeGraph>) -> Stretches {
  claim terminates
  claim identical(result.graphs, old graphs)

  count = graphs.size
  var stretches = Stretches { graphs, blocks: List.filled(count, List<Block>()) }, width = 1

  // A long cycle usually has the same few graphs again and again.
  var known = Map<List<SizeGraph>, SizeGraph>()
  while width < count {
    invariant every halves, whole in known { stand_for([whole], halves) }
    decreases count - width

    for at in 0..count - width by 2 * width {
      end = min(at + 2 * width, count)
      halves = stretches.between(at, end)
      if not known.has(halves) { known[halves] = condensed(halves) else never }
      stretches.blocks[at].push(Block { end, graph: known[halves] })
    }

    width *= 2
  }

  stretches
}

// Returns graphs that say what those of the calls in `from..to` do.
pub fn Stretches.between(self, from: Size, to: Size) -> List<SizeGraph> {
  proved require from <= to <= @graphs.size
  claim terminates
  claim stand_for(result, @graphs[from..to]) and (result.size > 0) == (from < to)

  var graphs = List<SizeGraph>(), at = from
  while at < to {
    // The graphs so far stand for the calls so far.
    invariant from <= at <= to and stand_for(graphs, @graphs[from..at])
    decreases to - at

    if @blocks[at].last_where(block => block.end <= to) is some(longest) {
      proof both_stand_for(graphs, @graphs[from..at], [longest.graph], @graphs[at..longest.end])
      graphs.push(longest.graph)
      at = longest.end
    } else {
      proof both_stand_for(graphs, @graphs[from..at], [@graphs[at]], [@graphs[at]])
      graphs.push(@graphs[at])
      at += 1
    }
  }

  graphs
}

// Composes these graphs into one, if there are any.
pub fn condensed(take graphs: List<SizeGraph>) -> SizeGraph? {
  claim (result is none) == ((old graphs).size == 0)
  claim if result is some(whole) { stand_for([whole], old graphs) }

  var whole = try graphs.pop()
  for at, graph in reverse graphs {
    invariant stand_for(graphs[..at] + [whole], old graphs)

    joined = graph.then(whole)
    proof join_stands_for(graphs[..at], graph, whole, joined)
    whole = joined
  }

  whole
}
