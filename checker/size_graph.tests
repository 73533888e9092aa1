import ../sizechange { no_larger, smaller }

test "a graph keeps the strongest change for each pair of arguments, whatever their order" {
  stated = [
    no_larger(0, than: 1),
    no_larger(1, than: 0),
    smaller(0, than: 1),
    no_larger(1, than: 0),
  ]
  strongest = [no_larger(1, than: 0), smaller(0, than: 1)]
  expect SizeGraph.of(stated).changes == strongest
  expect SizeGraph.of(stated.reversed()).changes == strongest
}

test "composing follows a value through the middle definition, and drops one that's lost there" {
  first = SizeGraph.of([smaller(2, than: 0), no_larger(0, than: 1), no_larger(1, than: 2)])
  second = SizeGraph.of([no_larger(0, than: 2), no_larger(1, than: 0), smaller(2, than: 3)])
  expect first.then(second).changes == [smaller(0, than: 0), no_larger(1, than: 1)]
}

test "of two routes between the same arguments, the strict one counts" {
  first = SizeGraph.of([no_larger(0, than: 0), no_larger(1, than: 0)])
  second = SizeGraph.of([no_larger(0, than: 0), smaller(0, than: 1)])
  expect first.then(second).changes == [smaller(0, than: 0)]
}

test "composing gives every join, whichever arguments share a slot" (
  firsts: List<(u8, u8, Bool)>,
  seconds: List<(u8, u8, Bool)>,
) {
  (first, second) = (graph_of(firsts), graph_of(seconds))
  joins = first.changes.flat_map(a => {
    second.changes.filter(b => b.caller_argument == a.callee_argument).map(b => joined(a, b))
  })

  expect first.then(second) == SizeGraph.of(joins)
}

// The positions are few and far apart.
fn graph_of(stated: [(u8, u8, Bool)]) -> SizeGraph {
  SizeGraph.of(stated.map(((position, than, is_strict)) => Change {
    callee_argument: 60 * Size(position % 4),
    relation: if is_strict { :smaller } else { :no_larger },
    caller_argument: 60 * Size(than % 4),
  }))
}

test "descent needs a strict change that leads back to where it started" {
  expect SizeGraph.of([smaller(0, than: 0)]).descends()
  expect SizeGraph.of([smaller(1, than: 0), no_larger(2, than: 1), no_larger(0, than: 2)])
    .descends()
  expect not SizeGraph.of([]).descends()
  expect not SizeGraph.of([no_larger(0, than: 1), no_larger(1, than: 0)]).descends()
  expect not SizeGraph.of([no_larger(0, than: 0), smaller(1, than: 0), no_larger(1, than: 1)])
    .descends()
}
