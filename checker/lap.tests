import random { Rng }
import ../sizechange { Change, no_larger, smaller }

test "a value has to be passed on by every call in the lap" {
  (shrinks, keeps) = (SizeGraph.of([smaller(0, than: 0)]), SizeGraph.of([no_larger(0, than: 0)]))
  expect descends([keeps, shrinks, keeps])
  expect not descends([keeps, keeps])
  expect not descends([keeps, shrinks, SizeGraph.of([])])
}

test "a value may take several laps to get back, in any position" {
  last = (1 << 56) - 1
  swaps = SizeGraph.of([smaller(0, than: last), no_larger(last, than: 0)])
  expect descends([swaps]) and descends([swaps, swaps, swaps])
}

fn random_graph(edit rng: Rng) -> SizeGraph {
  SizeGraph.of(List.filled_by(2 + rng.below(4), _ => Change {
    callee_argument: rng.below(3),
    relation: if rng.below(4) == 0 { :smaller } else { :no_larger },
    caller_argument: rng.below(3),
  }))
}

test "a lap descends just when its composed graph does, and both answers are common" {
  var rng = random.new(1), descending = 0
  for _ in 0..3000 {
    graphs = List.filled_by(1 + rng.below(5), _ => random_graph(edit rng))
    var whole = graphs[0]
    for graph in graphs[1..] { whole = whole.then(graph) }
    expect descends(graphs) == whole.descends()
    if whole.descends() { descending += 1 }
  }

  expect 1000 <= descending <= 2000
}
