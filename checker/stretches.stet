// Composes blocks of a cycle's calls, so that a few graphs stand for any stretch of it. Without
// them, trying each detour of a long cycle would take a whole lap's time.
//
// These compositions count toward the limit like any others. Once it's used up, a stretch just has
// more graphs, which say the same.

import ./budget { Budget }
import ./size_graph { SizeGraph }

// The composed graph of the calls from some position up to `end`.
type Block { end: Size, graph: SizeGraph }

// For each position, the blocks that start there, from the one call up to the longest.
pub type Stretches { blocks: List<List<Block>> }

// Joins the calls in pairs, those in fours, and so on, with fewer compositions than there are
// calls.
pub fn Stretches.of(graphs: [SizeGraph], edit budget: Budget) -> Stretches {
  var blocks: List<List<Block>> =
    List.filled_by(graphs.size, at => [Block { end: at + 1, graph: graphs[at] }])
  var width = 1
  while width < graphs.size {
    for at in 0..graphs.size by 2 * width {
      first = blocks[at].last() else never
      if first.end == graphs.size { continue }
      second = blocks[first.end].last() else never
      budget.spend() catch _ { return Stretches { blocks } }
      joined = Block { end: second.end, graph: first.graph.then(second.graph) }
      blocks[at].push(joined)
    }

    width *= 2
  }

  Stretches { blocks }
}

// Returns graphs that say what those of the calls in `from..to` do.
pub fn Stretches.between(self, from: Size, to: Size) -> List<SizeGraph> {
  var graphs = List<SizeGraph>(), at = from
  while at < to {
    longest = @blocks[at].last_where(block => block.end <= to) else never
    graphs.push(longest.graph)
    at = longest.end
  }

  graphs
}

// Composes these graphs into one, or as far as the budget goes.
pub fn condensed(take graphs: List<SizeGraph>, edit budget: Budget) -> List<SizeGraph> {
  while graphs.size >= 2 {
    budget.spend() catch _ { break }
    second = graphs.pop() else never
    first = graphs.pop() else never
    graphs.push(first.then(second))
  }

  graphs
}
