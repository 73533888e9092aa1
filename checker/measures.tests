import ../sizechange { no_larger, smaller }
import ./size_graph { SizeGraph }

fn edge(caller: Size, callee: Size, take changes: List<Change>) -> Edge {
  Edge { caller, callee, graph: SizeGraph.of(changes) }
}

test "a measure may be in another position in each definition" {
  edges = [edge(0, 1, [no_larger(2, than: 0)]), edge(1, 0, [smaller(0, than: 2)])]
  expect remaining_edges(edges, [0, 1]) == [0]
}

test "an argument that some call may raise is no measure" {
  edges = [edge(0, 0, [smaller(0, than: 0)]), edge(0, 0, [smaller(1, than: 1)])]
  expect remaining_edges(edges, [0, 1]) == [0, 1]
}

test "arguments that swap places are left for the full search" {
  edges = [edge(0, 0, [smaller(1, than: 0), no_larger(0, than: 1)])]
  expect remaining_edges(edges, [0]) == [0]
}

test "a second bound doesn't hide a measure that stays in its position" {
  changes: List<Change> = [no_larger(1, than: 0), smaller(1, than: 1)]
  expect remaining_edges([edge(0, 1, changes), edge(1, 0, changes)], [0, 1]).is_empty()
}
