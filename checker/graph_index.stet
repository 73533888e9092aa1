// Finds a stored graph that says no more than a given one, without comparing it with them all. It's
// a trie of the graphs' changes, and a search only follows the changes that the given graph
// implies.

import ../sizechange { Change }
import ./size_graph { SizeGraph }

// The root is the first node.
pub type GraphIndex { nodes: List<Node> }

// `id` belongs to the graph whose changes are those on the way to this node.
type Node { id: Size? = none, branches: List<Branch> = [] }
type Branch { change: Change, node: Size }

pub fn GraphIndex.new() -> GraphIndex { GraphIndex { nodes: [Node {}] } }

pub fn GraphIndex.add(edit self, graph: SizeGraph, id: Size) {
  var at: Size = 0
  for change in graph.changes {
    if @nodes[at].branches.first_where(branch => branch.change == change) is some(branch) {
      at = branch.node
    } else {
      @nodes[at].branches.push(Branch { change, node: @nodes.size })
      at = @nodes.size
      @nodes.push(Node {})
    }
  }

  @nodes[at].id = id
}

// Returns the id of a graph that `graph` implies. It ignores ids below `min_id`.
pub fn GraphIndex.find_weaker(self, graph: SizeGraph, min_id: Size) -> Size? {
  var unvisited: List<Size> = [0]
  while unvisited.pop() is some(at) {
    if @nodes[at].id is some(id) and id >= min_id { return id }
    for branch in @nodes[at].branches {
      if graph.implies_change(branch.change) { unvisited.push(branch.node) }
    }
  }

  none
}
