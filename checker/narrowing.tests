import ../sizechange { no_larger, smaller }
import ./edge { edge_of }

test "a measure is told apart from a copy of it that doesn't shrink" {
  edges = [
    edge_of(0, 1, [no_larger(0, than: 0), no_larger(1, than: 0)]),
    edge_of(1, 2, [no_larger(0, than: 0), smaller(1, than: 1)]),
    edge_of(2, 0, [no_larger(0, than: 0), no_larger(0, than: 1)]),
  ]

  expect remaining_after_trying(edges, [0, 1, 2], start: 0, arguments: [0]) == [0, 2]
}

test "a strict change rules nothing out if some way back doesn't use it" {
  edges = [
    edge_of(0, 1, [no_larger(0, than: 0), smaller(1, than: 0)]),
    edge_of(1, 0, [no_larger(0, than: 0), no_larger(0, than: 1)]),
    edge_of(1, 0, [no_larger(0, than: 0)]),
  ]

  expect remaining_after_trying(edges, [0, 1, 2], start: 0, arguments: [0]) == [0, 1, 2]
}

test "a change is ignored unless the other calls between its definitions have one like it" {
  edges = [
    edge_of(0, 1, [no_larger(0, than: 0), smaller(1, than: 0), smaller(0, than: 1)]),
    edge_of(1, 0, [no_larger(0, than: 0), no_larger(0, than: 1)]),
    edge_of(1, 1, [no_larger(1, than: 0), smaller(1, than: 1)]),
  ]

  agreed = Network(edges, [0, 1, 2]).agreed
  expect agreed[0].graph.changes == [no_larger(0, than: 0), smaller(1, than: 0)]
  expect not agreed.has(1) and agreed[2].graph.changes == [smaller(1, than: 1)]
}

// Returns how many of a row's edges are left after one round, which starts near its beginning.
fn left_of_row(out: [Change], back: [Change], arguments: [Size]) -> Size {
  var edges = List<Edge>()
  for name in 1..600 {
    edges.append([edge_of(name - 1, name, out), edge_of(name, name - 1, back)])
  }

  remaining_after_trying(
    edges,
    List.filled_by(edges.size, id => Size(id)),
    start: 1,
    arguments,
  ).size
}

test "a row that can only go from its end is worn down in one round" {
  // If the call back shrinks nothing, it goes because there's no longer a way to it.
  back: List<Change> = [no_larger(0, than: 0), each(smaller(0, than: 1), no_larger(0, than: 1))]
  expect left_of_row([no_larger(0, than: 0), smaller(1, than: 0)], back, [0]) == 0
}

test "so is one in which two measures have to take turns" {
  // Arguments 1 and 2 swap places, and only a measure that's in 2 can shrink at the end.
  swaps: List<Change> = [no_larger(1, than: 2), no_larger(2, than: 1)]
  expect left_of_row(swaps + [smaller(0, than: 2)], swaps + [no_larger(2, than: 0)], [1, 2]) == 0
}
