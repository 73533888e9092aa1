import ../sizechange { smaller }

// Call n leads from argument n to the next, so a graph shows which calls it was composed of.
fn steps(count: Size) -> List<SizeGraph> {
  List.filled_by(count, at => SizeGraph.of([smaller(at + 1, than: at)]))
}

test "a stretch's graphs say what its calls do, and are few" {
  stretches = Stretches.of(steps(50))
  for to in 0..=50 {
    expect stretches.between(to, to).is_empty()
    for from in 0..to {
      graphs = stretches.between(from, to)
      expect condensed(graphs) == SizeGraph.of([smaller(to, than: from)])

      // It takes at most two blocks of each width from 1 to 16.
      expect graphs.size <= 10
    }
  }
}

test "a stretch of calls that are all alike is one block" {
  stretches = Stretches.of(List.filled(1024, SizeGraph.of([smaller(0, than: 0)])))
  expect stretches.between(0, 1024).size == 1
}
