// Why a composed graph can take the place of its two halves in any lap. Sizes that fit the halves
// fit it. Sizes that fit it, once they're spread out, leave room for those between the halves.

part of stretches

pub proof fn both_stand_for(
  first: [SizeGraph],
  first_others: [SizeGraph],
  second: [SizeGraph],
  second_others: [SizeGraph],
) {
  require stand_for(first, first_others), stand_for(second, second_others)
  claim stand_for(first + second, first_others + second_others)

  prove every rest: Rest {
    can_repeat(rest.before + (first + second) + rest.after)
      == can_repeat(rest.before + (first_others + second_others) + rest.after)
  } by {
    swap_in(rest.before, first, first_others, second + rest.after)

    // With the first part swapped, the second can be too.
    swap_in(rest.before + first_others, second, second_others, rest.after)
  }
}

pub proof fn swap_in(
  before: [SizeGraph],
  graphs: [SizeGraph],
  others: [SizeGraph],
  after: [SizeGraph],
) {
  require stand_for(graphs, others)
  claim can_repeat(before + graphs + after) == can_repeat(before + others + after)

  rest = Rest { before, after }
  prove can_repeat(rest.before + graphs + rest.after)
    == can_repeat(rest.before + others + rest.after)
}

// `joined` is `graphs` with the two at `at` composed.
spec fn is_joined_at(joined: [SizeGraph], graphs: [SizeGraph], at: Int) -> Bool {
  0 <= at < joined.size
    and graphs.size == joined.size + 1
    and follows_from(joined[at].changes, graphs[at].changes, graphs[at + 1].changes)
    and loses_nothing(joined[at].changes, graphs[at].changes, graphs[at + 1].changes)
    and (every other in 0..at { joined[other].changes == graphs[other].changes })
    and every other in at + 1..joined.size { joined[other].changes == graphs[other + 1].changes }
}

proof fn joined_repeats(joined: [SizeGraph], graphs: [SizeGraph], at: Int, lap: Lap) {
  require is_joined_at(joined, graphs, at), lap.repeats(graphs)
  claim can_repeat(joined)

  prove Lap { sizes: lap.sizes[..at + 1] + lap.sizes[at + 2..] }.repeats(joined)
}

proof fn halves_repeat(joined: [SizeGraph], graphs: [SizeGraph], at: Int, lap: Lap) {
  require is_joined_at(joined, graphs, at), lap.repeats(joined)
  claim can_repeat(graphs)

  roomy = lap.sizes.map(sizes => size_graph.spread(sizes, 2))
  (first, second) = (graphs[at].changes, graphs[at + 1].changes)
  size_graph.middle_fits(joined[at].changes, first, second, roomy[at], roomy[at + 1], 1)
  middle = size_graph.least_sizes(second, roomy[at + 1])
  prove Lap { sizes: roomy[..at + 1] + [middle] + roomy[at + 1..] }.repeats(graphs)
}

proof fn join_keeps_repeating(joined: [SizeGraph], graphs: [SizeGraph], at: Int) {
  require is_joined_at(joined, graphs, at)
  claim can_repeat(joined) == can_repeat(graphs)

  prove every lap: Lap {
    if lap.repeats(graphs) { can_repeat(joined) }
  } by {
    joined_repeats(joined, graphs, at, lap)
  }

  prove every lap: Lap {
    if lap.repeats(joined) { can_repeat(graphs) }
  } by {
    halves_repeat(joined, graphs, at, lap)
  }
}

proof fn join_stands_for(
  earlier: [SizeGraph],
  first: SizeGraph,
  second: SizeGraph,
  joined: SizeGraph,
) {
  require follows_from(joined.changes, first.changes, second.changes)
  require loses_nothing(joined.changes, first.changes, second.changes)
  claim stand_for(earlier + [joined], earlier + [first, second])

  prove every rest: Rest {
    can_repeat(rest.before + (earlier + [joined]) + rest.after)
      == can_repeat(rest.before + (earlier + [first, second]) + rest.after)
  } by {
    join_keeps_repeating(
      rest.before + (earlier + [joined]) + rest.after,
      rest.before + (earlier + [first, second]) + rest.after,
      rest.before.size + earlier.size,
    )
  }
}
