import ../sizechange { no_larger, smaller }
import ./edge { edge_of }

fn cycle_through(edges: [Edge], group: [Size], start: Size) -> List<Size>? {
  var unlimited = Budget(none)
  find_cycle_through(edges, group, start, edit unlimited)
}

test "a cycle's edges come back in the order that they're called" {
  edges = [edge_of(2, 0, []), edge_of(0, 1, []), edge_of(1, 2, [])]
  expect cycle_through(edges, [0, 1, 2], 0) == [1, 2, 0]
  expect cycle_through(edges, [0, 1, 2], 2) == [0, 1, 2]
  expect cycle_through(edges, [0, 1], 2) is none
}

test "a cycle that doesn't pass through the start is left for another search" {
  edges = [edge_of(0, 1, []), edge_of(1, 1, [])]
  expect cycle_through(edges, [0, 1], 0) is none
  expect cycle_through(edges, [0, 1], 1) == [1]
  expect cycle_through(edges, [0, 1], 2) is none
}

test "two calls that each descend may not when they take turns" {
  first = edge_of(0, 0, [smaller(0, than: 0)])
  expect cycle_through([first, edge_of(0, 0, [smaller(1, than: 1)])], [0, 1], 0) == [0, 1]

  keeps_first = edge_of(0, 0, [no_larger(0, than: 0), smaller(1, than: 1)])
  expect cycle_through([first, keeps_first], [0, 1], 0) is none
}
