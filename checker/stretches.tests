import ../sizechange { smaller }

// Call n leads from argument n to the next, so a graph shows which calls it was composed of.
fn steps(count: Size) -> List<SizeGraph> {
  List.filled_by(count, at => SizeGraph.of([smaller(at + 1, than: at)]))
}

test "a stretch's graphs say what its calls do, and are few" {
  stretches = Stretches.of(steps(50))
  for to in 0..=50 {
    expect stretches.between(to, to).is_empty()
    for from in 0..to {
      graphs = stretches.between(from, to)
      expect condensed(graphs) == SizeGraph.of([smaller(to, than: from)])

      // It takes at most two blocks of each width from 1 to 16.
      expect graphs.size <= 10
    }
  }
}

// Two of these calls say just what one does, so all 1,023 blocks have the same two halves. A test
// can't count a function's calls, but a tested claim can. It's about this one input, so `stet test`
// lists it as partly tested.
fn blocks_of_alike_calls() -> Stretches {
  tested claim SizeGraph.then.calls.size == 1

  Stretches.of(List.filled(1024, SizeGraph.of([smaller(0, than: 0)])))
}

test "blocks that are alike are only composed once" {
  expect blocks_of_alike_calls().between(0, 1024).size == 1
}
