// Why what's left of a cycle can still repeat. A cycle is endless just if its calls join up in a
// ring and its graphs can repeat, and leaving out a detour keeps the ring joined.

part of detours

proof fn endless_is_ring(edges: [Edge], cycle: [Size]) {
  require is_endless(edges, cycle)
  claim is_repeating_ring(edges, cycle)

  prove every run: Run<Size> {
    if run.is_closed() and takes(edges, cycle, run.states) { is_repeating_ring(edges, cycle) }
  } by {
    prove Lap { sizes: run.states.map(state => state.sizes) }.repeats(graphs_of(edges, cycle))
  }
}

proof fn ring_is_endless(edges: [Edge], cycle: [Size]) {
  require is_repeating_ring(edges, cycle)
  claim is_endless(edges, cycle)

  prove every lap: Lap {
    if lap.repeats(graphs_of(edges, cycle)) { is_endless(edges, cycle) }
  } by {
    states = range_list(0, cycle.size + 1).map(at => State {
      definition: edges[cycle[if at == cycle.size { 0 } else { at }]].caller,
      sizes: lap.sizes[at],
    })

    prove Run { states }.is_closed() and takes(edges, cycle, Run { states }.states)
  }
}

// Each detour that starts or ends at one of the first `count` calls is needed.
spec fn needs_those_before(edges: [Edge], cycle: [Size], count: Int) -> Bool {
  are_ids(edges, cycle) and every to in 0..cycle.size {
    every from in 0..min(to, count) {
      if edges[cycle[from]].caller == edges[cycle[to]].caller {
        needs_both(graphs_of(edges, cycle), from, to)
      }
    }
  }
}

// It's a cycle that can repeat, and is shorter than `cycle` unless nothing was left out.
spec fn Remainder.is_of(self, edges: [Edge], cycle: [Size]) -> Bool {
  @start < @end <= cycle.size
    and (if @start == 0 { @kept.size == 0 } else { @kept.size < @start })
    and are_ids(edges, @kept)
    and is_repeating_ring(edges, @kept + cycle[@start..@end])
    and stand_for(@kept_graphs(), graphs_of(edges, @kept))
}

spec fn are_blocks_of(edges: [Edge], cycle: [Size], blocks: Stretches) -> Bool {
  is_ring(edges, cycle) and identical(blocks.graphs, graphs_of(edges, cycle))
}

// The calls at these two positions are from the same definition.
spec fn is_split(edges: [Edge], cycle: [Size], at: Size, back: Size) -> Bool {
  are_ids(edges, cycle)
    and at < cycle.size
    and back < cycle.size
    and edges[cycle[at]].caller == edges[cycle[back]].caller
}

proof fn inside_repeats(edges: [Edge], cycle: [Size], at: Size, back: Size, inside: [SizeGraph]) {
  require is_ring(edges, cycle), at < back < cycle.size
  require edges[cycle[at]].caller == edges[cycle[back]].caller
  require stand_for(inside, graphs_of(edges, cycle)[at..back])
  claim can_repeat(inside) == can_repeat(graphs_of(edges, cycle)[at..back])
  claim if can_repeat(inside) { Remainder { start: at, end: back }.is_of(edges, cycle) }

  stretches.swap_in([], inside, graphs_of(edges, cycle)[at..back], [])
}

proof fn outside_repeats(
  edges: [Edge],
  cycle: [Size],
  left: Remainder,
  at: Int,
  back: Int,
  since: [SizeGraph],
  after: [SizeGraph],
) {
  spec kept = left.kept
  spec kept_graphs = left.kept_graphs()
  spec start = left.start
  spec end = left.end

  require are_ids(edges, cycle), left.is_of(edges, cycle)
  require start <= at < back < end, edges[cycle[at]].caller == edges[cycle[back]].caller

  spec graphs = graphs_of(edges, cycle)
  spec longer = kept + cycle[start..at]

  require stand_for(since, graphs[start..at]), stand_for(after, graphs[back..end])

  claim stand_for(kept_graphs + since, graphs_of(edges, longer))
  claim if can_repeat(kept_graphs + since + after) {
    is_repeating_ring(edges, longer + cycle[back..end])
  } else {
    end - start < cycle.size or not can_repeat(graphs[..at] + graphs[back..])
  }

  both_stand_for(kept_graphs, graphs_of(edges, kept), since, graphs[start..at])
  prove identical(graphs_of(edges, longer), graphs_of(edges, kept) + graphs[start..at])
  stretches.swap_in(
    [],
    kept_graphs + since + after,
    graphs_of(edges, longer) + graphs[back..end],
    [],
  )
}

// A lap that can repeat could also start one call earlier.
proof fn lap_turns(graphs: [SizeGraph], last: SizeGraph) {
  claim if can_repeat(graphs + [last]) { can_repeat([last] + graphs) }

  prove every lap: Lap {
    if lap.repeats(graphs + [last]) { can_repeat([last] + graphs) }
  } by {
    sizes = [lap.sizes[graphs.size]] + lap.sizes[..graphs.size + 1]
    prove Lap { sizes }.repeats([last] + graphs)
  }
}

proof fn split_slides(graphs: [SizeGraph], at: Int, back: Int) {
  require 0 < at < back <= graphs.size, identical(graphs[at - 1], graphs[back - 1])
  claim if needs_both(graphs, at - 1, back - 1) { needs_both(graphs, at, back) }

  lap_turns(graphs[at..back - 1], graphs[back - 1])
}
