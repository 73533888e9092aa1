// Why narrowing ends, why an edge that passes a choice on strictly is in no loop, and why no
// measure is missed.

part of narrowing

spec fn is_link(
  change: Change,
  from: read Set<Size>?,
  to: read Set<Size>?,
  only: Relation?,
) -> Bool {
  (from?.has(change.caller_argument) else true)
    and (to?.has(change.callee_argument) else true)
    and (only is none or only == change.relation)
}

// There's an argument in `to`, and each is bounded by one in `from`.
spec fn passes_on(edge: Edge, from: read Set<Size>?, to: read Set<Size>?, only: Relation?) -> Bool {
  opaque
  from is not none and to is some(targets) and targets.size > 0 and every target in targets {
    any change in edge.graph.changes {
      change.callee_argument == target and is_link(change, from, to, only)
    }
  }
}

// An edge needs no more work if it passes the choice on, or nothing is asked of it yet.
spec fn is_settled(
  edges: [Edge],
  id: Size,
  base: Choice,
  changed: Choice,
  only: Relation?,
) -> Bool {
  edge = edges.get(id) else return false
  from = changed.get(edge.caller) else base.get(edge.caller)
  to = changed.get(edge.callee) else base.get(edge.callee)
  (to is none and only is none) or passes_on(edge, from, to, only)
}

spec fn keeps(edges: [Edge], id: Size, choice: Choice, only: Relation?) -> Bool {
  edge = edges.get(id) else return false
  to = choice.get(edge.callee)
  (to is none and only is none) or passes_on(edge, choice.get(edge.caller), to, only)
}

spec fn never_grows(edges: [Edge], ids: [Size], choice: Choice) -> Bool {
  every id in ids { keeps(edges, id, choice, none) }
}

spec fn are_settled_except(
  edges: [Edge],
  ids: [Size],
  base: Choice,
  changed: Choice,
  demand: Demand?,
  unsure: [Size],
) -> Bool {
  every id in ids {
    unsure.has(id) or is_settled(edges, id, base, changed, demanded_of(demand, id))
  }
}

spec fn is_narrower(arguments: Set<Size>, before: read Set<Size>?) -> Bool {
  if before is some(wider) { arguments.size < wider.size }
}

spec fn unchanged_count(touching: Map<Size, Set<Size>>, changed: Choice) -> Int {
  touching.keys().count(definition => not changed.has(definition))
}

spec fn argument_count(choice: Choice) -> Int {
  choice.values().sum(arguments => Int(arguments.size))
}

proof fn fewer_are_unchanged(
  touching: Map<Size, Set<Size>>,
  before: Choice,
  after: Choice,
  definition: Size,
) {
  require touching.has(definition)
  require every other: Size {
    after.has(other) == (before.has(other) or other == definition)
  }

  claim unchanged_count(touching, after) <= unchanged_count(touching, before)
  claim if not before.has(definition) {
    unchanged_count(touching, after) < unchanged_count(touching, before)
  }
}

proof fn subset_is_smaller(subset: Set<Size>, before: read Set<Size>?) {
  require every argument in subset { before?.has(argument) else true }
  claim if before is some(whole) and subset.size >= whole.size {
    subset.size == whole.size and every argument in whole { subset.has(argument) }
  }

  if before is some(whole) {
    pigeonhole(subset.keys(), argument => argument, whole.keys())
  }
}

spec fn largest(arguments: [Size], sizes: Sizes) -> Int {
  claim result >= 0 and every argument in arguments { sizes.at(argument) <= result }
  claim if arguments.size == 0 {
    result == 0
  } else {
    any argument in arguments { sizes.at(argument) == result }
  }

  last = arguments.last() else return 0
  max(largest(arguments[..arguments.size - 1], sizes), sizes.at(last))
}

spec fn measured(choice: Choice, state: State<Size>) -> Int {
  opaque
  arguments = choice.get(state.definition) else return 0
  largest(arguments.keys(), state.sizes)
}

proof fn edge_lowers(edges: [Edge], id: Size, choice: Choice, only: Relation?) {
  require keeps(edges, id, choice, only)
  claim loops.lowers(edges, id, state => measured(choice, state), 0)
  claim if only is some(:smaller) { loops.lowers(edges, id, state => measured(choice, state), 1) }
}

proof fn strict_edge_is_ruled_out(edges: [Edge], ids: [Size], choice: Choice, id: Size) {
  require never_grows(edges, ids, choice), keeps(edges, id, choice, :smaller)
  claim is_ruled_out(edges, ids, id)

  prove every each in ids {
    loops.lowers(edges, each, state => measured(choice, state), 0)
  } by {
    edge_lowers(edges, each, choice, none)
  }

  edge_lowers(edges, id, choice, :smaller)
  loops.falling_edge_is_ruled_out(edges, ids, state => measured(choice, state), id)
}

spec fn has_picked(arguments: read Set<Size>?, pick: Pick, definition: Size) -> Bool {
  if arguments is some(kept) {
    pick.positions.get(definition) is some(position) and kept.has(position)
  }
}

// None of the picked arguments has been dropped.
spec fn contains(choice: Choice, pick: Pick) -> Bool {
  every definition: Size { has_picked(choice.get(definition), pick, definition) }
}

spec fn meets(edges: [Edge], ids: [Size], pick: Pick, demand: Demand?) -> Bool {
  every id in ids {
    edges.get(id) is some(edge) and follows(edge, pick, demanded_of(demand, id))
  }
}

// `part` has each of the edge's changes between the picked arguments.
spec fn has_picked_changes(part: Edge, edge: Edge, pick: Pick) -> Bool {
  every change in edge.graph.changes {
    if pick.positions.get(edge.caller) == change.caller_argument
        and pick.positions.get(edge.callee) == change.callee_argument {
      part.graph.changes.has(change)
    }
  }
}

// None of the changes that are ignored is between picked arguments.
spec fn all_spare(edges: [Edge], agreed: Map<Size, Edge>, pick: Pick) -> Bool {
  every id, part in agreed {
    edges.get(id) is some(edge) and has_picked_changes(part, edge, pick)
  }
}

// The step isn't a failure, and drops none of the picked arguments.
spec fn spares(step: Step, pick: Pick) -> Bool {
  match step {
    :done => true
    :impossible => false
    :narrow(definition, arguments) => has_picked(arguments, pick, definition)
  }
}
