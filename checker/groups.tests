import ./size_graph { SizeGraph }

fn edges_between(pairs: [(Size, Size)]) -> List<Edge> {
  pairs.map(((caller, callee)) => Edge { caller, callee, graph: SizeGraph.of([]) })
}

test "a call between two groups is in neither" {
  edges = edges_between([(0, 1), (1, 2), (1, 0), (2, 2), (2, 3)])
  expect recursive_groups(edges, [0, 1, 2, 3, 4]).sorted() == [[0, 2], [3]]
}

test "leaving a call out splits its group" {
  edges = edges_between([(0, 0), (0, 1), (1, 0), (1, 1)])
  expect recursive_groups(edges, [0, 1, 2, 3]) == [[0, 1, 2, 3]]
  expect recursive_groups(edges, [0, 1, 3]).sorted() == [[0], [3]]
}

test "the search starts from the definition that the others go through" {
  edges = edges_between([(0, 2), (2, 0), (1, 2), (2, 1), (3, 2), (2, 3)])
  expect busiest_definition(edges, [0, 1, 2, 3, 4, 5]) == 2
}
