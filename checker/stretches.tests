import ../sizechange { Limit, smaller }

// Call n leads from argument n to the next, so a graph shows which calls it was composed of.
fn steps(count: Size) -> List<SizeGraph> {
  List.filled_by(count, at => SizeGraph.of([smaller(at + 1, than: at)]))
}

fn whole(graphs: [SizeGraph]) -> SizeGraph {
  var unlimited = Budget(none)
  condensed(graphs, edit unlimited)[0]
}

test "a stretch's graphs say what its calls do, at any limit, and are few if there's none" {
  limit: Limit? = each(0, 1, 20, 40, none)
  var budget = Budget(limit)
  stretches = Stretches.of(steps(50), edit budget)
  for to in 0..=50 {
    expect stretches.between(to, to).is_empty()
    for from in 0..to {
      graphs = stretches.between(from, to)
      expect whole(graphs).changes == [smaller(to, than: from)]

      // It takes at most two blocks of each width from 1 to 16.
      expect graphs.size <= 10 or limit is not none
    }
  }
}

test "graphs are condensed only as far as the budget goes" {
  limit = each(0..7)
  var budget = Budget(limit)
  graphs = condensed(steps(5), edit budget)
  expect graphs.size == max(5 - limit, 1) and whole(graphs).changes == [smaller(5, than: 0)]
}

test "blocks that are alike are only paid for once" {
  var budget = Budget(10)
  stretches = Stretches.of(List.filled(1024, SizeGraph.of([smaller(0, than: 0)])), edit budget)
  expect stretches.between(0, 1024).size == 1
}
