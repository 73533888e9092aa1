// Why some edges are in no loop. Only proofs use this.
//
// A loop ends just as it began, so a number that never rises along it can't fall either. Here that
// number is a state's height. It may be the rank of its definition, or the size of a measure.

import ../meaning { Run, State }
import ./edge { Edge, allows, has_loop, is_loop }

// No loop among `ids` takes the edge `id`.
pub spec fn is_ruled_out(edges: [Edge], ids: [Size], id: Size) -> Bool {
  opaque
  every run: Run<Size> {
    every at in 1..run.states.size {
      if is_loop(edges, ids, run) { not allows(edges, id, run.states[at - 1], run.states[at]) }
    }
  }
}

pub spec fn are_ruled_out(edges: [Edge], ids: [Size], some_ids: [Size]) -> Bool {
  every id in some_ids { is_ruled_out(edges, ids, id) }
}

// Each step that the edge allows lowers the height by at least this much.
pub spec fn lowers(edges: [Edge], id: Size, height: fn(State<Size>) -> Int, least: Int) -> Bool {
  every from: State<Size> {
    every to: State<Size> {
      if allows(edges, id, from, to) { height(to) + least <= height(from) }
    }
  }
}

pub spec fn never_rises(edges: [Edge], ids: [Size], height: fn(State<Size>) -> Int) -> Bool {
  every id in ids { lowers(edges, id, height, 0) }
}

proof fn later_is_no_higher(
  edges: [Edge],
  ids: [Size],
  height: fn(State<Size>) -> Int,
  run: Run<Size>,
  from: Int,
  to: Int,
) {
  require never_rises(edges, ids, height), is_loop(edges, ids, run)
  require 0 <= from <= to < run.states.size
  decreases to
  claim height(run.states[to]) <= height(run.states[from])

  if from < to { later_is_no_higher(edges, ids, height, run, from, to - 1) }
}

pub proof fn loop_is_level(
  edges: [Edge],
  ids: [Size],
  height: fn(State<Size>) -> Int,
  run: Run<Size>,
) {
  require never_rises(edges, ids, height), is_loop(edges, ids, run)
  claim every at in 0..run.states.size { height(run.states[at]) == height(run.states[0]) } by {
    // It's at most the first height, and at least the last.
    later_is_no_higher(edges, ids, height, run, 0, at)
    later_is_no_higher(edges, ids, height, run, at, run.states.size - 1)
  }
}

pub proof fn falling_edge_is_ruled_out(
  edges: [Edge],
  ids: [Size],
  height: fn(State<Size>) -> Int,
  id: Size,
) {
  require never_rises(edges, ids, height), lowers(edges, id, height, 1)
  claim is_ruled_out(edges, ids, id)

  prove every run: Run<Size> {
    every at in 1..run.states.size {
      if is_loop(edges, ids, run) { not allows(edges, id, run.states[at - 1], run.states[at]) }
    }
  } by {
    if is_loop(edges, ids, run) { loop_is_level(edges, ids, height, run) }
  }
}

// Dropping edges that are ruled out loses no loop.
pub proof fn loops_remain(edges: [Edge], ids: [Size], rest: [Size]) {
  require every id in ids { rest.has(id) or is_ruled_out(edges, ids, id) }
  claim if has_loop(edges, ids) { has_loop(edges, rest) }

  prove every run: Run<Size> {
    if is_loop(edges, ids, run) { is_loop(edges, rest, run) }
  }
}
