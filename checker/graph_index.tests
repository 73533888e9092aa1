import ../sizechange { no_larger, smaller }

test "a strict change implies a loose one, and not the other way around" {
  (strict, loose) = (SizeGraph.of([smaller(0, than: 1)]), SizeGraph.of([no_larger(0, than: 1)]))
  var index = GraphIndex()
  index.add(Frozen.of(strict), 0)
  expect index.find_weaker(loose, 0) is none
  index.add(Frozen.of(loose), 1)
  expect index.find_weaker(strict, 1) == 1
  expect index.find_weaker(strict, 2) is none
}

// With only two positions, graphs often imply each other.
type Position = Size where it < 2
data Stated { position: Position, than: Position, is_strict: Bool }

fn graph_of(stated: [Stated]) -> SizeGraph {
  SizeGraph.of(stated.map(each => {
    if each.is_strict {
      smaller(each.position, each.than)
    } else {
      no_larger(each.position, each.than)
    }
  }))
}

fn is_weaker(weak: SizeGraph, strong: SizeGraph) -> Bool {
  weak.changes.all(change => {
    strong.changes.has(change) or strong.changes.has(Change { ..change, relation: :smaller })
  })
}

test "it finds a weaker graph exactly when a scan would" (graphs: List<List<Stated>>, min_id: u8) {
  var index = GraphIndex(), stored = List<SizeGraph>()
  first = Size(min_id % 3)
  for stated in graphs {
    graph = graph_of(stated)
    match index.find_weaker(graph, first) {
      some(id) => expect id >= first and is_weaker(stored[id], graph)
      none => expect every id, other in stored { id < first or not is_weaker(other, graph) }
    }

    index.add(Frozen.of(graph), stored.size)
    stored.push(graph)
  }
}
