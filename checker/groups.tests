import ./edge { edge_of }

fn edges_between(pairs: [(Size, Size)]) -> List<Edge> {
  pairs.map(((caller, callee)) => edge_of(caller, callee, []))
}

test "a call between two groups is in neither" {
  edges = edges_between([(0, 1), (1, 2), (1, 0), (2, 2), (2, 3)])
  expect recursive_groups(edges, [0, 1, 2, 3, 4]).sorted() == [[0, 2], [3]]
}

test "leaving a call out splits its group" {
  edges = edges_between([(0, 0), (0, 1), (1, 0), (1, 1)])
  expect recursive_groups(edges, [0, 1, 2, 3]) == [[0, 1, 2, 3]]
  expect recursive_groups(edges, [0, 1, 3]).sorted() == [[0], [3]]
}

test "the search starts from the definition that the others go through" {
  edges = edges_between([(0, 2), (2, 0), (1, 2), (2, 1), (3, 2), (2, 3)])
  expect busiest_definition(edges, [0, 1, 2, 3, 4, 5]) == 2
}

type Few = Size where it < 5

fn reaches(pairs: [(Size, Size)], from: Size, to: Size) -> Bool {
  var reached = Set.of([from])
  for _ in pairs {
    for (caller, callee) in pairs {
      if reached.has(caller) { reached.add(callee) }
    }
  }

  reached.has(to)
}

// No verdict would show it if the groups were too large, but a large system would take far longer.
test "calls share a group exactly when each leads to the other" (drawn: List<(Few, Few)>) {
  pairs = drawn.first_items(10).map(((caller, callee)) => (Size(caller), Size(callee)))
  groups = recursive_groups(edges_between(pairs), List.filled_by(pairs.size, id => Size(id)))
  for first, (a, b) in pairs {
    for second, (c, d) in pairs {
      is_shared = groups.any(group => group.has(first) and group.has(second))
      expect is_shared == (reaches(pairs, b, c) and reaches(pairs, d, a))
    }
  }
}
