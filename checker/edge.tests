import ../sizechange { Change }

// The tests of several modules build their edges with this.
pub fn edge_of(caller: Size, callee: Size, take changes: List<Change>) -> Edge {
  Edge { caller, callee, graph: SizeGraph.of(changes) }
}
