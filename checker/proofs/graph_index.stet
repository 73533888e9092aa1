// Why a search of the trie ends, and misses nothing.

part of graph_index

spec fn subtree_size(nodes: [Node], at: Int) -> Int {
  claim result >= 1

  1 + size_below(nodes, at, nodes.get(at)?.branches.size else 0)
}

// How many nodes are under the first `count` branches of the node at `at`.
spec fn size_below(nodes: [Node], at: Int, count: Int) -> Int {
  decreases (max(nodes.size - at, 0), max(count, 0))
  claim result >= 0

  node = nodes.get(at) else return 0
  branch = node.branches.get(count - 1) else return 0
  if not (at < branch.node < nodes.size) { return 0 }
  size_below(nodes, at, count - 1)
    + 1
    + size_below(nodes, branch.node, nodes[branch.node].branches.size)
}

spec fn implies_first(graph: SizeGraph, changes: [Change], count: Int) -> Bool {
  count <= changes.size and every at in 0..count { says_all(graph.changes, [changes[at]]) }
}

// The graph implies each change on the way to this node.
spec fn is_reached(node: Node, graph: SizeGraph) -> Bool {
  implies_first(graph, node.graph.changes, node.depth)
}

// A search that gets to the node at `at` will find a weaker graph there or below it.
spec fn leads_to_weaker(nodes: [Node], graph: SizeGraph, at: Int) -> Bool {
  decreases max(nodes.size - at, 0)

  node = nodes.get(at) else return false
  says_all(graph.changes, node.graph.changes) or any branch in node.branches {
    at < branch.node < nodes.size
      and is_reached(nodes[branch.node], graph)
      and leads_to_weaker(nodes, graph, branch.node)
  }
}

proof fn root_leads_to_weaker(nodes: [Node], graph: SizeGraph, at: Int) {
  require is_trie(nodes), 0 <= at < nodes.size
  require is_reached(nodes[at], graph), leads_to_weaker(nodes, graph, at)
  decreases at
  claim leads_to_weaker(nodes, graph, 0)

  prove every parent, node in nodes {
    every branch in node.branches {
      if branch.node == at { leads_to_weaker(nodes, graph, 0) }
    }
  } by {
    root_leads_to_weaker(nodes, graph, parent)
  }
}

proof fn every_weaker_is_reached(nodes: [Node], graph: SizeGraph) {
  require is_trie(nodes)
  claim every at, node in nodes {
    if says_all(graph.changes, node.graph.changes) { leads_to_weaker(nodes, graph, 0) }
  } by {
    root_leads_to_weaker(nodes, graph, at)
  }
}
