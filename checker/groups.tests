import random { Rng }
import ../sizechange { Change, no_larger, smaller }
import ./edge { edge_of }

fn edges_between(pairs: [(Size, Size)]) -> List<Edge> {
  pairs.map(((caller, callee)) => edge_of(caller, callee, []))
}

test "a call between two groups is in neither" {
  edges = edges_between([(0, 1), (1, 2), (1, 0), (2, 2), (2, 3)])
  expect recursive_groups(edges, [0, 1, 2, 3, 4]).sorted() == [[0, 2], [3]]
}

test "leaving a call out splits its group" {
  edges = edges_between([(0, 0), (0, 1), (1, 0), (1, 1)])
  expect recursive_groups(edges, [0, 1, 2, 3]) == [[0, 1, 2, 3]]
  expect recursive_groups(edges, [0, 1, 3]).sorted() == [[0], [3]]
}

test "the search starts from the definition that the others go through" {
  edges = edges_between([(0, 2), (2, 0), (1, 2), (2, 1), (3, 2), (2, 3)])
  expect busiest_definition(edges, [0, 1, 2, 3, 4, 5]) == 2
}

type Few = Size where it < 5

fn reaches(pairs: [(Size, Size)], from: Size, to: Size) -> Bool {
  var reached = Set.of([from])
  for _ in pairs {
    for (caller, callee) in pairs {
      if reached.has(caller) { reached.add(callee) }
    }
  }

  reached.has(to)
}

// No verdict would show it if the groups were too large, but a large system would take far longer.
test "calls share a group exactly when each leads to the other" (drawn: List<(Few, Few)>) {
  pairs = drawn.first_items(10).map(((caller, callee)) => (Size(caller), Size(callee)))
  groups = recursive_groups(edges_between(pairs), List.filled_by(pairs.size, id => Size(id)))
  for first, (a, b) in pairs {
    for second, (c, d) in pairs {
      is_shared = groups.any(group => group.has(first) and group.has(second))
      expect is_shared == (reaches(pairs, b, c) and reaches(pairs, d, a))
    }
  }
}

test "an argument that some call may raise is no measure" {
  edges = [edge_of(0, 0, [smaller(0, than: 0)]), edge_of(0, 0, [smaller(1, than: 1)])]
  expect remaining_edges(edges, [0, 1], :tracing) == [0, 1]
}

test "arguments that swap places are left for the full search" {
  edges = [edge_of(0, 0, [smaller(1, than: 0), no_larger(0, than: 1)])]
  expect remaining_edges(edges, [0], :tracing) == [0]
}

// A ring of definitions and some more calls among them. Each definition lists some of its
// arguments, and each call shrinks one entry, keeps those before it, and says other things too.
fn lexicographic_group(edit rng: Rng) -> List<Edge> {
  (definitions, arity, length) = (1 + rng.below(5), 1 + rng.below(6), 1 + rng.below(3))
  orders = List.filled_by(definitions, _ => List.filled_by(length, _ => Size(rng.below(arity))))
  List.filled_by(definitions + rng.below(6), id => {
    caller = id % definitions
    callee = if id < definitions { (id + 1) % definitions } else { rng.below(definitions) }
    level = rng.below(length)
    kept = List.filled_by(level, at => no_larger(orders[callee][at], than: orders[caller][at]))
    shrunk = smaller(orders[callee][level], than: orders[caller][level])
    others = List.filled_by(rng.below(3 * arity), _ => Change {
      callee_argument: rng.below(arity),
      relation: if rng.below(4) == 0 { :smaller } else { :no_larger },
      caller_argument: rng.below(arity),
    })

    edge_of(caller, callee, kept + [shrunk] + others)
  })
}

test "a group in lexicographic order always loses an edge, whatever else its edges say" {
  var rng = random.new(1)
  for _ in 0..3000 {
    edges = lexicographic_group(edit rng)
    ids = List.filled_by(edges.size, id => Size(id))
    expect remaining_edges(edges, ids, :tracing).size < edges.size
  }
}
