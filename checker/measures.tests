import random { Rng }
import ../sizechange { no_larger, smaller }
import ./edge { edge_of }

test "a measure may be in another position in each definition" {
  edges = [edge_of(0, 1, [no_larger(2, than: 0)]), edge_of(1, 0, [smaller(0, than: 2)])]
  expect remaining_edges(edges, [0, 1]) == [0]
}

test "an argument that some call may raise is no measure" {
  edges = [edge_of(0, 0, [smaller(0, than: 0)]), edge_of(0, 0, [smaller(1, than: 1)])]
  expect remaining_edges(edges, [0, 1]) == [0, 1]
}

test "arguments that swap places are left for the full search" {
  edges = [edge_of(0, 0, [smaller(1, than: 0), no_larger(0, than: 1)])]
  expect remaining_edges(edges, [0]) == [0]
}

test "a second bound doesn't hide a measure that stays in its position" {
  changes: List<Change> = [no_larger(1, than: 0), smaller(1, than: 1)]
  expect remaining_edges([edge_of(0, 1, changes), edge_of(1, 0, changes)], [0, 1]).is_empty()
}

// A ring of definitions and some more calls among them. Each definition lists some of its
// arguments, and each call shrinks one entry, keeps those before it, and says other things too.
fn lexicographic_group(edit rng: Rng) -> List<Edge> {
  (definitions, arity, length) = (1 + rng.below(5), 1 + rng.below(6), 1 + rng.below(3))
  orders = List.filled_by(definitions, _ => List.filled_by(length, _ => Size(rng.below(arity))))
  List.filled_by(definitions + rng.below(6), id => {
    caller = id % definitions
    callee = if id < definitions { (id + 1) % definitions } else { rng.below(definitions) }
    level = rng.below(length)
    kept = List.filled_by(level, at => no_larger(orders[callee][at], than: orders[caller][at]))
    shrunk = smaller(orders[callee][level], than: orders[caller][level])
    others = List.filled_by(rng.below(3 * arity), _ => Change {
      callee_argument: rng.below(arity),
      relation: if rng.below(4) == 0 { :smaller } else { :no_larger },
      caller_argument: rng.below(arity),
    })

    edge_of(caller, callee, kept + [shrunk] + others)
  })
}

test "a group in lexicographic order always loses an edge, whatever else its edges say" {
  var rng = random.new(1)
  for _ in 0..3000 {
    edges = lexicographic_group(edit rng)
    expect remaining_edges(edges, List.filled_by(edges.size, id => Size(id))).size < edges.size
  }
}
