// Why checking a group alone, under its own numbers, tells the truth about the whole system.

part of survey

spec fn are_inner(partition: Partition, edges: [Edge], group: Size, inner: [Size]) -> Bool {
  (every id in inner {
    edges.get(id) is some(edge) and is_within(partition, edge, group)
  })
    and every id, edge in edges {
      if is_within(partition, edge, group) { inner.has(id) }
    }
}

spec fn alone_edge(partition: Partition, edge: Edge, alone: Edge) -> Bool {
  partition.seats.get(edge.caller)?.position == alone.caller
    and partition.seats.get(edge.callee)?.position == alone.callee
    and identical(alone.graph, edge.graph)
}

spec fn are_alone(partition: Partition, edges: [Edge], inner: [Size], alone: [Edge]) -> Bool {
  alone.size == inner.size and every at, id in inner {
    edges.get(id) is some(edge) and alone_edge(partition, edge, alone[at])
  }
}

spec fn group_at(partition: Partition, run: Run<Size>, at: Int) -> Size {
  require 0 <= at < run.states.size

  partition.group_of(run.states[at].definition) else 0
}

proof fn group_falls(
  partition: Partition,
  edges: [Edge],
  ids: [Size],
  run: Run<Size>,
  from: Int,
  to: Int,
) {
  require is_partition_of(partition, edges), is_loop(edges, ids, run)
  require 0 <= from <= to < run.states.size
  decreases to
  claim group_at(partition, run, to) <= group_at(partition, run, from)

  if from < to { group_falls(partition, edges, ids, run, from, to - 1) }
}

proof fn step_is_alone(
  partition: Partition,
  edges: [Edge],
  group: Size,
  inner: [Size],
  alone: [Edge],
  alone_ids: [Size],
  id: Size,
  from: State<Size>,
  to: State<Size>,
) {
  require edges.size <= 1 << 48
  require are_inner(partition, edges, group, inner), are_alone(partition, edges, inner, alone)
  require search.are_all_ids(alone, alone_ids), allows(edges, id, from, to)
  require partition.group_of(from.definition) == group, partition.group_of(to.definition) == group
  claim can_step(alone, alone_ids, renumbered(partition, from), renumbered(partition, to))
}

spec fn renumbered(partition: Partition, state: State<Size>) -> State<Size> {
  State { definition: partition.seats.get(state.definition)?.position else 0, sizes: state.sizes }
}

// No call leads to a later group, so a loop stays in the group where it began.
proof fn loop_is_alone(
  partition: Partition,
  edges: [Edge],
  group: Size,
  inner: [Size],
  alone: [Edge],
  alone_ids: [Size],
  ids: [Size],
  run: Run<Size>,
) {
  require edges.size <= 1 << 48
  require is_partition_of(partition, edges), are_inner(partition, edges, group, inner)
  require are_alone(partition, edges, inner, alone), search.are_all_ids(alone, alone_ids)
  require is_loop(edges, ids, run), partition.group_of(run.states[0].definition) == group
  claim has_loop(alone, alone_ids)

  prove every at in 0..run.states.size { group_at(partition, run, at) == group } by {
    // It's no later than the first group, and no earlier than the last.
    group_falls(partition, edges, ids, run, 0, at)
    group_falls(partition, edges, ids, run, at, run.states.size - 1)
  }

  states = run.states.map(state => renumbered(partition, state))
  prove every at in 1..states.size {
    every id in ids {
      if allows(edges, id, run.states[at - 1], run.states[at]) {
        can_step(alone, alone_ids, states[at - 1], states[at])
      }
    }
  } by {
    step_is_alone(
      partition,
      edges,
      group,
      inner,
      alone,
      alone_ids,
      id,
      run.states[at - 1],
      run.states[at],
    )
  }

  prove is_loop(alone, alone_ids, Run { states })
}

proof fn acceptance_holds(
  partition: Partition,
  edges: [Edge],
  group: Size,
  inner: [Size],
  alone: [Edge],
) {
  require edges.size <= 1 << 48
  require is_partition_of(partition, edges), are_inner(partition, edges, group, inner)
  require are_alone(partition, edges, inner, alone)
  claim if search.is_true_of(alone, none) { is_true_of(partition, edges, group, :accepted) }

  prove every alone_ids: List<Size> {
    every ids: List<Size> {
      every run: Run<Size> {
        if search.are_all_ids(alone, alone_ids)
            and is_loop(edges, ids, run)
            and partition.group_of(run.states[0].definition) == group {
          has_loop(alone, alone_ids)
        }
      }
    }
  } by {
    loop_is_alone(partition, edges, group, inner, alone, alone_ids, ids, run)
  }
}

proof fn cycle_holds(
  partition: Partition,
  edges: [Edge],
  group: Size,
  inner: [Size],
  alone: [Edge],
  cycle: [Size],
  ids: [Size],
) {
  require edges.size <= 1 << 48
  require is_partition_of(partition, edges), are_inner(partition, edges, group, inner)
  require are_alone(partition, edges, inner, alone), is_endless(alone, cycle)
  require ids.size == cycle.size, every at, each in cycle { inner.get(each) == ids[at] }
  require group < partition.groups.size
  claim is_endless(edges, ids)

  prove every run: Run<Size> {
    if run.is_closed() and takes(alone, cycle, run.states) { is_endless(edges, ids) }
  } by {
    states = run.states.map(state => {
      State { definition: partition.groups[group].get(state.definition) else 0, sizes: state.sizes }
    })

    prove Run { states }.is_closed() and takes(edges, ids, Run { states }.states)
  }
}

proof fn detours_are_needed(
  partition: Partition,
  edges: [Edge],
  inner: [Size],
  alone: [Edge],
  cycle: [Size],
  ids: [Size],
) {
  require are_alone(partition, edges, inner, alone), needs_every_detour(alone, cycle)
  require ids.size == cycle.size, every at, each in cycle { inner.get(each) == ids[at] }
  claim needs_every_detour(edges, ids)
}
