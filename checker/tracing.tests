import ../sizechange { no_larger, smaller }
import ./edge { edge_of }

test "a measure may be in another position in each definition" {
  edges = [edge_of(0, 1, [no_larger(2, than: 0)]), edge_of(1, 0, [smaller(0, than: 2)])]
  expect remaining_by_tracing(edges, [0, 1]) == [0]
}

test "a second bound doesn't hide a measure that stays in its position" {
  changes: List<Change> = [no_larger(1, than: 0), smaller(1, than: 1)]
  expect remaining_by_tracing([edge_of(0, 1, changes), edge_of(1, 0, changes)], [0, 1]).is_empty()
}
