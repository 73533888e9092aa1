// Why splitting the edges into groups loses no loop, and comes to an end.

part of groups

spec fn are_ranked(edges: [Edge], ids: [Size], ranks: Map<Size, Size>) -> Bool {
  every id in ids {
    edges.get(id) is some(edge)
      and ranks.get(edge.caller) is some(from)
      and ranks.get(edge.callee) is some(to)
      and to <= from
  }
}

spec fn are_arrows_of(
  edges: [Edge],
  ids: [Size],
  nodes: Map<Size, Size>,
  arrows: [(Size, Size)],
) -> Bool {
  arrows.size == ids.size and every at, id in ids {
    edges.get(id) is some(edge)
      and nodes.position(edge.caller) == arrows[at].0
      and nodes.position(edge.callee) == arrows[at].1
  }
}

// An edge within a component is in that component's group.
spec fn are_grouped(
  edges: [Edge],
  ids: [Size],
  ranks: Map<Size, Size>,
  by_rank: Map<Size, List<Size>>,
) -> Bool {
  every id in ids {
    if edges.get(id) is some(edge)
        and ranks.get(edge.caller) is some(rank)
        and ranks.get(edge.callee) == rank {
      by_rank.get(rank) is some(group) and group.has(id)
    }
  }
}

spec fn rank_at(ranks: Map<Size, Size>, state: State<Size>) -> Size {
  ranks.get(state.definition) else 0
}

proof fn loop_is_grouped(
  edges: [Edge],
  ids: [Size],
  ranks: Map<Size, Size>,
  by_rank: Map<Size, List<Size>>,
  run: Run<Size>,
) {
  require are_ranked(edges, ids, ranks),
    are_grouped(edges, ids, ranks, by_rank),
    is_loop(edges, ids, run)
  claim by_rank.get(rank_at(ranks, run.states[0])) is some(group) and has_loop(edges, group)

  loops.loop_is_level(edges, ids, state => rank_at(ranks, state), run)
}

proof fn loops_are_grouped(
  edges: [Edge],
  ids: [Size],
  ranks: Map<Size, Size>,
  by_rank: Map<Size, List<Size>>,
) {
  require are_ranked(edges, ids, ranks), are_grouped(edges, ids, ranks, by_rank)
  claim if has_loop(edges, ids) {
    any _, group in by_rank { has_loop(edges, group) }
  }

  prove every run: Run<Size> {
    if is_loop(edges, ids, run) {
      any _, group in by_rank { has_loop(edges, group) }
    }
  } by {
    loop_is_grouped(edges, ids, ranks, by_rank, run)
  }
}

proof fn loops_avoid_start(edges: [Edge], group: [Size], start: Size, rest: [Size]) {
  require no_loop_visits(edges, group, start)
  require every id in group {
    if edges.get(id) is some(edge) and edge.caller != start { rest.has(id) }
  }

  claim if has_loop(edges, group) { has_loop(edges, rest) }
}

spec fn edge_count(groups: [List<Size>]) -> Int { groups.sum(group => Int(group.size)) }

spec fn waiting_count(rounds: [Round]) -> Int { rounds.sum(round => Int(round.group.size)) }

spec fn caller_rank(edges: [Edge], ranks: Map<Size, Size>, id: Size) -> Size? {
  ranks.get((try edges.get(id)).caller)
}

// No edge is in two groups, so together they hold no more than they were given.
proof fn groups_share_out(
  edges: [Edge],
  ids: [Size],
  ranks: Map<Size, Size>,
  groups: [MapEntry<Size, List<Size>>],
) {
  require groups.all_distinct(group => group.key)
  require every group in groups {
    group.value.size == ids.count(id => caller_rank(edges, ranks, id) == group.key)
  }

  decreases groups.size
  claim edge_count(groups.map(group => group.value)) <= ids.size

  if groups.last() is some(last) {
    others = ids.filter(id => caller_rank(edges, ranks, id) != last.key)
    groups_share_out(edges, others, ranks, groups[..groups.size - 1])
  }
}
