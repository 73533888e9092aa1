import ../sizechange { no_larger, smaller }
import ./size_graph { SizeGraph }

fn edge(caller: Size, callee: Size, take changes: List<Change>) -> Edge {
  Edge { caller, callee, graph: SizeGraph.of(changes) }
}

test "a measure is told apart from a copy of it that doesn't shrink" {
  edges = [
    edge(0, 1, [no_larger(0, than: 0), no_larger(1, than: 0)]),
    edge(1, 2, [no_larger(0, than: 0), smaller(1, than: 1)]),
    edge(2, 0, [no_larger(0, than: 0), no_larger(0, than: 1)]),
  ]

  expect remaining_edges(edges, [0, 1, 2], start: 0, arguments: [0]) == [0, 2]
}

test "a strict change rules nothing out if some way back doesn't use it" {
  edges = [
    edge(0, 1, [no_larger(0, than: 0), smaller(1, than: 0)]),
    edge(1, 0, [no_larger(0, than: 0), no_larger(0, than: 1)]),
    edge(1, 0, [no_larger(0, than: 0)]),
  ]

  expect remaining_edges(edges, [0, 1, 2], start: 0, arguments: [0]) == [0, 1, 2]
}
