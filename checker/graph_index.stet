// Finds a stored graph that says no more than a given one, without comparing it with them all. It's
// a trie of the graphs' changes, and a search only follows the changes that the given graph
// implies.

part proofs/graph_index

import ../sizechange { Change }
import ./size_graph { SizeGraph, says_all }

// The root is the first node.
pub type GraphIndex { nodes: List<Node>, pub readonly entries: ProofOnly<List<Entry>> }
  claim is_trie(@nodes), has_only(@nodes, @entries), has_all(@nodes, @entries)

// A graph that has been added.
pub data Entry { id: Size, changes: List<Change> }

// `id` belongs to the graph whose changes are those on the way to this node, which are its `path`.
type Node { id: Size? = none, branches: List<Branch> = [], path: ProofOnly<List<Change>> }
type Branch { change: Change, node: Size }

// Each branch leads to a later node, and each node but the root has a branch that leads to it.
spec fn is_trie(nodes: [Node]) -> Bool {
  nodes.size > 0
    and nodes[0].path.size == 0
    and (every at, node in nodes {
      every branch in node.branches {
        at < branch.node < nodes.size and nodes[branch.node].path == node.path + [branch.change]
      }
    })
    and every at in 1..nodes.size { has_parent(nodes, at) }
}

spec fn has_parent(nodes: [Node], at: Int) -> Bool {
  any node in nodes {
    any branch in node.branches { branch.node == at }
  }
}

spec fn has_only(nodes: [Node], entries: [Entry]) -> Bool {
  every node in nodes {
    if node.id is some(id) {
      any entry in entries { entry.id == id and entry.changes == node.path }
    }
  }
}

spec fn has_all(nodes: [Node], entries: [Entry]) -> Bool {
  every entry in entries {
    any node in nodes { node.id is not none and node.path == entry.changes }
  }
}

pub fn GraphIndex.new() -> GraphIndex {
  claim result.entries.size == 0

  GraphIndex { nodes: [Node { path: proof_only([]) }], entries: proof_only([]) }
}

pub fn GraphIndex.add(edit self, graph: SizeGraph, id: Size) {
  claim @entries == old @entries + [Entry { id, changes: graph.changes }]

  var at: Size = 0
  for done, change in graph.changes {
    invariant is_trie(@nodes), has_only(@nodes, @entries), has_all(@nodes, @entries)
    invariant at < @nodes.size and @nodes[at].path == graph.changes[..done]

    if @nodes[at].branches.first_where(branch => branch.change == change) is some(branch) {
      at = branch.node
    } else {
      @nodes[at].branches.push(Branch { change, node: @nodes.size })
      at = @nodes.size
      @nodes.push(Node { path: proof_only(graph.changes[..done] + [change]) })
    }
  }

  @nodes[at].id = id
  @entries = proof_only(@entries + [Entry { id, changes: graph.changes }])
}

// Returns the id of a graph that `graph` implies. It ignores ids below `min_id`.
pub fn GraphIndex.find_weaker(self, graph: SizeGraph, min_id: Size) -> Size? {
  claim terminates
  claim if result is some(id) {
    id >= min_id
      and any entry in @entries { entry.id == id and says_all(graph.changes, entry.changes) }
  }

  claim if result is none and min_id == 0 {
    every entry in @entries { not says_all(graph.changes, entry.changes) }
  }

  var unvisited: List<Size> = [0]
  while unvisited.pop() is some(at) {
    invariant every each in unvisited {
      each < @nodes.size and says_all(graph.changes, @nodes[each].path)
    }

    invariant if min_id == 0 and leads_to_id(@nodes, graph, 0) {
      any each in unvisited { leads_to_id(@nodes, graph, each) }
    }

    decreases unvisited.sum(each => subtree_size(@nodes, each))

    if @nodes[at].id is some(id) and id >= min_id { return id }
    spec others = unvisited
    for done, branch in @nodes[at].branches {
      invariant every each in unvisited {
        each < @nodes.size and says_all(graph.changes, @nodes[each].path)
      }

      invariant every each in others { unvisited.has(each) }
      invariant every each in @nodes[at].branches[..done] {
        if says_all(graph.changes, [each.change]) { unvisited.has(each.node) }
      }

      invariant unvisited.sum(each => subtree_size(@nodes, each))
        <= others.sum(each => subtree_size(@nodes, each)) + size_below(@nodes, at, done)

      if graph.implies_change(branch.change) { unvisited.push(branch.node) }
    }
  }

  proof every_id_is_reached(@nodes, graph)
  none
}
