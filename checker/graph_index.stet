// Finds a stored graph that says no more than a given one, without comparing it with them all. It's
// a trie of the graphs' changes, and a search only follows the changes that the given graph
// implies. There's just one node for each graph, which reads its changes from the graph itself.

part proofs/graph_index

import ../sizechange { Change }
import ./size_graph { SizeGraph, says_all }

// The root is the first node.
pub type GraphIndex { nodes: List<Node>, pub readonly entries: ProofOnly<List<Entry>> }
  claim is_trie(@nodes), are_entries_of(@nodes, @entries)

// A graph that has been added.
pub data Entry { id: Size, changes: List<Change> }

// The way to a node has passed the first `depth` of its graph's changes.
type Node { id: Size, graph: Frozen<SizeGraph>, depth: Size, branches: List<Branch> = [] }

// Leads to the graphs that have just the first `shared` of this node's changes, and then `next`, or
// nothing more.
type Branch { shared: Size, next: Change?, node: Size }

// Each branch leads to a later node, and each node but the root has a branch that leads to it.
spec fn is_trie(nodes: [Node]) -> Bool {
  (nodes.size == 0 or nodes[0].depth == 0)
    and (every at, node in nodes {
      node.depth <= node.graph.changes.size and every branch in node.branches {
        at < branch.node < nodes.size
          and leads_to(node, branch, nodes[branch.node].graph.changes, nodes[branch.node].depth)
      }
    })
    and every at in 1..nodes.size { has_parent(nodes, at) }
}

spec fn leads_to(node: Node, branch: Branch, changes: [Change], depth: Int) -> Bool {
  node.depth <= branch.shared
    and begin_alike(node.graph.changes, changes, branch.shared)
    and branch.next == changes.get(branch.shared)
    and depth == min(branch.shared + 1, changes.size)
}

spec fn begin_alike(changes: [Change], others: [Change], count: Int) -> Bool {
  count <= changes.size
    and count <= others.size
    and every at in 0..count { changes[at] == others[at] }
}

spec fn has_parent(nodes: [Node], at: Int) -> Bool {
  any node in nodes {
    any branch in node.branches { branch.node == at }
  }
}

spec fn are_entries_of(nodes: [Node], entries: [Entry]) -> Bool {
  entries.size == nodes.size and every at, entry in entries {
    entry.id == nodes[at].id and entry.changes == nodes[at].graph.changes
  }
}

pub fn GraphIndex.new() -> GraphIndex {
  claim result.entries.size == 0

  GraphIndex { nodes: [], entries: proof_only([]) }
}

pub fn GraphIndex.add(edit self, graph: Frozen<SizeGraph>, id: Size) {
  claim @entries == old @entries + [Entry { id, changes: graph.changes }]

  var at: Size = 0, depth: Size = 0
  while at < @nodes.size {
    invariant if @nodes.size == 0 {
      depth == 0
    } else {
      at < @nodes.size
        and depth == @nodes[at].depth
        and begin_alike(@nodes[at].graph.changes, graph.changes, depth)
    }

    decreases @nodes.size - at

    shared = shared_count(@nodes[at].graph.changes, graph.changes, depth)
    next = graph.changes.get(shared)
    depth = min(shared + 1, graph.changes.size)
    branch = @nodes[at].branches.first_where(each => each.shared == shared and each.next == next)
    if branch is some(found) {
      at = found.node
    } else {
      @nodes[at].branches.push(Branch { shared, next, node: @nodes.size })
      break
    }
  }

  @nodes.push(Node { id, graph, depth })
  @entries = proof_only(@entries + [Entry { id, changes: graph.changes }])
}

// Counts the changes that both lists begin with, of which the first `known` needn't be compared.
fn shared_count(changes: [Change], others: [Change], known: Size) -> Size {
  claim result >= known
  claim if begin_alike(changes, others, known) { begin_alike(changes, others, result) }

  var count = known
  while count < min(changes.size, others.size) and changes[count] == others[count] { count += 1 }
  count
}

// Returns the id of a graph that `graph` implies. It ignores ids below `min_id`.
pub fn GraphIndex.find_weaker(self, graph: SizeGraph, min_id: Size) -> Size? {
  claim terminates
  claim if result is some(id) {
    id >= min_id
      and any entry in @entries { entry.id == id and says_all(graph.changes, entry.changes) }
  }

  claim if result is none and min_id == 0 {
    every entry in @entries { not says_all(graph.changes, entry.changes) }
  }

  if @nodes.is_empty() { return none }
  var unvisited: List<Size> = [0]
  while unvisited.pop() is some(at) {
    invariant every each in unvisited { each < @nodes.size and is_reached(@nodes[each], graph) }
    invariant if min_id == 0 and leads_to_weaker(@nodes, graph, 0) {
      any each in unvisited { leads_to_weaker(@nodes, graph, each) }
    }

    decreases unvisited.sum(each => subtree_size(@nodes, each))

    node = @nodes[at]
    implied = graph.implied_until(node.graph.value, node.depth)
    if implied == node.graph.changes.size and node.id >= min_id { return node.id }
    spec others = unvisited
    for done, branch in node.branches {
      invariant every each in unvisited { each < @nodes.size and is_reached(@nodes[each], graph) }
      invariant every each in others { unvisited.has(each) }
      invariant every each in node.branches[..done] {
        if is_reached(@nodes[each.node], graph) { unvisited.has(each.node) }
      }

      invariant unvisited.sum(each => subtree_size(@nodes, each))
        <= others.sum(each => subtree_size(@nodes, each)) + size_below(@nodes, at, done)

      if branch.shared > implied { continue }
      if branch.next is some(next) and not graph.implies_change(next) { continue }
      unvisited.push(branch.node)
    }
  }

  proof every_weaker_is_reached(@nodes, graph)
  none
}
