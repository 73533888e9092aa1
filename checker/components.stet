// Finds strongly connected components, by Kosaraju's algorithm. The graph library does this too,
// but doesn't prove their order, which a verdict depends on, and can't be proved not to panic.

part proofs/components

import ./paths { Path, reaches }

// Nodes are numbered from 0, and an arrow leads from its first node to its second.
pub spec fn are_between(arrows: [(Size, Size)], node_count: Int) -> Bool {
  every (from, to) in arrows { from < node_count and to < node_count }
}

spec fn is_graph(targets: [List<Size>]) -> Bool {
  every each in targets {
    every target in each { target < targets.size }
  }
}

// Nodes that have the same label can reach each other.
pub spec fn are_connected(arrows: [(Size, Size)], labels: [Size]) -> Bool {
  every from, label in labels {
    every to, other in labels {
      if label == other { reaches(arrows, from, to) }
    }
  }
}

spec fn are_targets(arrows: [(Size, Size)], targets: [List<Size>]) -> Bool {
  every from, each in targets {
    every to in each { arrows.has((from, to)) }
  }
}

spec fn are_sources(arrows: [(Size, Size)], sources: [List<Size>]) -> Bool {
  (every to, each in sources {
    every from in each { arrows.has((from, to)) }
  }) and every (from, to) in arrows { sources.get(to) is some(each) and each.has(from) }
}

// Gives each node a rank, which only its component has. No arrow leads to a higher one.
pub fn ranks(node_count: Size, arrows: [(Size, Size)]) -> List<Size> {
  proved require are_between(arrows, node_count)
  claim terminates
  claim result.size == node_count and every (from, to) in arrows { result[to] <= result[from] }
  claim are_connected(arrows, result)

  var forward = List.filled(node_count, List<Size>()), backward = copy forward
  for done, (from, to) in arrows {
    invariant every (source, target) in arrows[..done] { forward[source].has(target) }

    forward[from].push(to)
    backward[to].push(from)
  }

  order = postorder(backward, proof_only(arrows))
  found = rank_by_reach(forward, order.reversed(), proof_only(arrows))
  proof ranks_are_connected(arrows, order, found)
  found
}

type Visit = enter(Size) | leave(Size)

// Returns every node, in the order that a depth-first search leaves them. It goes against `arrows`,
// which only the proof needs.
fn postorder(targets: [List<Size>], arrows: ProofOnly<[(Size, Size)]>) -> List<Size> {
  proved require is_graph(targets) and are_sources(arrows, targets)
  claim any blocks: Blocks { blocks.fit(arrows, result) }
  claim every node in result { node < targets.size }
  claim every node in 0..targets.size { result.has(node) }

  var order = List<Size>(), is_seen = List.filled(targets.size, false)
  var visits = List.filled_by(targets.size, node => Visit.enter(node))
  spec var blocks = Blocks { starts: range_list(0, targets.size).map(_ => 0) }
  while visits.pop() is some(visit) {
    invariant every each in visits {
      match each {
        :enter(node) | :leave(node) => node < targets.size
      }
    }

    invariant every node in 0..targets.size {
      if is_seen[node] {
        order.has(node) or visits.has(:leave(node))
      } else {
        visits.has(:enter(node))
      }
    }

    invariant every node in order { node < targets.size and is_seen[node] }
    invariant every (from, to) in arrows {
      if order.has(to) { is_seen[from] }
    }

    invariant every each in visits {
      if each is :leave(node) {
        is_seen[node] and blocks.is_block(arrows, order, node, order.size)
      }
    }

    invariant blocks.fit(arrows, order)
    invariant blocks.are_nested(arrows, visits)
    invariant are_pending(arrows, is_seen, visits)
    decreases (is_seen.count(seen => not seen), visits.size)

    match visit {
      :leave(node) => order.push(node)
      :enter(node) => if not is_seen[node] {
        is_seen[node] = true
        spec blocks = Blocks { starts: blocks.starts.with_item_at(node, order.size) }
        prove every target in targets[node] { reaches(arrows, target, node) } by {
          paths.arrow_reaches(arrows, target, node)
        }

        prove every each in visits {
          every target in targets[node] {
            if each is :leave(outer) { reaches(arrows, target, outer) }
          }
        } by {
          paths.reaches_through(arrows, target, node, node_of(each))
        }

        visits.push(:leave(node))
        spec below = visits
        for done, target in targets[node] {
          invariant visits == below + targets[node][..done].map(each => Visit.enter(each))

          visits.push(:enter(target))
        }
      }
    }
  }

  order
}

// Each root in turn gives its rank to all that it reaches and that has none yet. Whatever their
// order, no arrow leads to a higher rank. The order only decides how finely the nodes are split.
fn rank_by_reach(
  targets: [List<Size>],
  roots: [Size],
  arrows: ProofOnly<[(Size, Size)]>,
) -> List<Size> {
  proved require are_targets(arrows, targets)
  proved require is_graph(targets) and every root in roots { root < targets.size }
  proved require every node in 0..targets.size { roots.has(node) }
  claim result.size == targets.size and are_from_roots(arrows, roots, result)
  claim every node, each in targets {
    every target in each { result[target] <= result[node] }
  }

  unranked: Size = roots.size
  var found = List.filled(targets.size, unranked), reached = List<Size>()
  for rank, root in roots {
    // Being unranked counts as the highest rank, so what a ranked node leads to is ranked too.
    invariant every node, each in targets {
      every target in each { found[target] <= found[node] }
    }

    invariant reached.size == 0
    invariant every node, each in found {
      each == unranked or (each < rank and reaches(arrows, roots[each], node))
    }

    invariant every at in 0..rank { found[roots[at]] <= at }

    proof paths.reaches_itself(arrows, root)
    reached.push(root)
    while reached.pop() is some(node) {
      invariant every each in found { each <= rank or each == unranked }
      invariant found[root] != unranked or reached.has(root)
      invariant every source, each in targets {
        every target in each {
          found[target] <= found[source] or (found[source] == rank and reached.has(target))
        }
      }

      invariant every each in reached { reaches(arrows, root, each) }
      decreases (found.count(each => each == unranked), reached.size)

      if found[node] != unranked { continue }
      found[node] = rank
      prove every target in targets[node] { reaches(arrows, root, target) } by {
        paths.arrow_reaches(arrows, node, target)
        paths.reaches_through(arrows, root, node, target)
      }

      reached.extend(targets[node])
    }
  }

  found
}
