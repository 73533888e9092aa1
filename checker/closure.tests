import ../sizechange { Change, no_larger, smaller }

fn edge(caller: Size, callee: Size, take changes: List<Change>) -> Edge {
  Edge { caller, callee, graph: SizeGraph.of(changes) }
}

fn cycle_through(edges: [Edge], group: [Size], start: Size) -> List<Size>? {
  var unlimited = Budget(none)
  find_cycle_through(edges, group, start, edit unlimited)
}

test "a cycle's edges come back in the order that they're called" {
  edges = [edge(2, 0, []), edge(0, 1, []), edge(1, 2, [])]
  expect cycle_through(edges, [0, 1, 2], 0) == [1, 2, 0]
  expect cycle_through(edges, [0, 1, 2], 2) == [0, 1, 2]
  expect cycle_through(edges, [0, 1], 2) is none
}

test "a cycle that doesn't pass through the start is left for another search" {
  edges = [edge(0, 1, []), edge(1, 1, [])]
  expect cycle_through(edges, [0, 1], 0) is none
  expect cycle_through(edges, [0, 1], 1) == [1]
  expect cycle_through(edges, [0, 1], 2) is none
}

test "two calls that each descend may not when they take turns" {
  first = edge(0, 0, [smaller(0, than: 0)])
  expect cycle_through([first, edge(0, 0, [smaller(1, than: 1)])], [0, 1], 0) == [0, 1]

  keeps_first = edge(0, 0, [no_larger(0, than: 0), smaller(1, than: 1)])
  expect cycle_through([first, keeps_first], [0, 1], 0) is none
}
