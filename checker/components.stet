// Finds strongly connected components, by Kosaraju's algorithm. The graph library does this too,
// but doesn't prove their order, which a verdict depends on, and can't be proved not to panic.

// Nodes are numbered from 0, and an arrow leads from its first node to its second.
pub spec fn are_between(arrows: [(Size, Size)], node_count: Int) -> Bool {
  every (from, to) in arrows { from < node_count and to < node_count }
}

spec fn is_graph(targets: [List<Size>]) -> Bool {
  every each in targets {
    every target in each { target < targets.size }
  }
}

// Gives each node a rank, which only its component has. No arrow leads to a higher one.
pub fn ranks(node_count: Size, arrows: [(Size, Size)]) -> List<Size> {
  proved require are_between(arrows, node_count)
  claim terminates
  claim result.size == node_count and every (from, to) in arrows { result[to] <= result[from] }

  var forward = List.filled(node_count, List<Size>()), backward = copy forward
  for done, (from, to) in arrows {
    invariant every (source, target) in arrows[..done] { forward[source].has(target) }

    forward[from].push(to)
    backward[to].push(from)
  }

  rank_by_reach(forward, postorder(backward).reversed())
}

type Visit = enter(Size) | leave(Size)

// Returns every node, in the order that a depth-first search leaves them.
fn postorder(targets: [List<Size>]) -> List<Size> {
  proved require is_graph(targets)
  claim every node in result { node < targets.size }
  claim every node in 0..targets.size { result.has(node) }

  var order = List<Size>(), is_seen = List.filled(targets.size, false)
  var visits = List.filled_by(targets.size, node => Visit.enter(node))
  while visits.pop() is some(visit) {
    invariant every each in visits {
      match each {
        :enter(node) | :leave(node) => node < targets.size
      }
    }

    invariant every node in 0..targets.size {
      if is_seen[node] {
        order.has(node) or visits.has(:leave(node))
      } else {
        visits.has(:enter(node))
      }
    }

    decreases (is_seen.count(seen => not seen), visits.size)

    match visit {
      :leave(node) => order.push(node)
      :enter(node) => if not is_seen[node] {
        is_seen[node] = true
        visits.push(:leave(node))
        for target in targets[node] { visits.push(:enter(target)) }
      }
    }
  }

  order
}

// Each root in turn gives its rank to all that it reaches and that has none yet. Whatever their
// order, no arrow leads to a higher rank. The order only decides how finely the nodes are split.
fn rank_by_reach(targets: [List<Size>], roots: [Size]) -> List<Size> {
  proved require is_graph(targets) and every root in roots { root < targets.size }
  proved require every node in 0..targets.size { roots.has(node) }
  claim result.size == targets.size
  claim every node, each in targets {
    every target in each { result[target] <= result[node] }
  }

  unranked: Size = roots.size
  var found = List.filled(targets.size, unranked), reached = List<Size>()
  for rank, root in roots {
    // Being unranked counts as the highest rank, so what a ranked node leads to is ranked too.
    invariant every node, each in targets {
      every target in each { found[target] <= found[node] }
    }

    reached.push(root)
    while reached.pop() is some(node) {
      invariant every each in found { each <= rank or each == unranked }
      invariant found[root] != unranked or reached.has(root)
      invariant every source, each in targets {
        every target in each {
          found[target] <= found[source] or (found[source] == rank and reached.has(target))
        }
      }

      decreases (found.count(each => each == unranked), reached.size)

      if found[node] != unranked { continue }
      found[node] = rank
      reached.extend(targets[node])
    }
  }

  found
}
