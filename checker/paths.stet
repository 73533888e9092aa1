// What it means for one node of a graph to reach another. Only proofs use this.

pub spec data Path { nodes: List<Size> }

pub spec fn Path.joins(self, arrows: [(Size, Size)], from: Size, to: Size) -> Bool {
  @nodes.size > 0
    and @nodes[0] == from
    and @nodes[@nodes.size - 1] == to
    and every at in 1..@nodes.size { arrows.has((@nodes[at - 1], @nodes[at])) }
}

// A path needn't have any arrows, so each node reaches itself.
pub spec fn reaches(arrows: [(Size, Size)], from: Size, to: Size) -> Bool {
  opaque
  any path: Path { path.joins(arrows, from, to) }
}

pub proof fn reaches_itself(arrows: [(Size, Size)], node: Size) {
  claim reaches(arrows, node, node)

  prove Path { nodes: [node] }.joins(arrows, node, node)
}

pub proof fn arrow_reaches(arrows: [(Size, Size)], from: Size, to: Size) {
  require arrows.has((from, to))
  claim reaches(arrows, from, to)

  prove Path { nodes: [from, to] }.joins(arrows, from, to)
}

pub proof fn reaches_through(arrows: [(Size, Size)], from: Size, middle: Size, to: Size) {
  require reaches(arrows, from, middle), reaches(arrows, middle, to)
  claim reaches(arrows, from, to)

  prove every first: Path {
    every second: Path {
      if first.joins(arrows, from, middle) and second.joins(arrows, middle, to) {
        reaches(arrows, from, to)
      }
    }
  } by {
    prove Path { nodes: first.nodes + second.nodes[1..] }.joins(arrows, from, to)
  }
}
