// Why a call that shrinks a measure is in no loop.

part of measures

spec fn never_grows(edges: [Edge], ids: [Size], measure: Measure) -> Bool {
  every id in ids {
    edges.get(id) is some(edge) and says(edge, measure, :no_larger)
  }
}

spec fn measured(measure: Measure, state: State<Size>) -> Int {
  state.sizes.at(measure.get(state.definition) else 0)
}

proof fn measure_falls(
  edges: [Edge],
  ids: [Size],
  measure: Measure,
  run: Run<Size>,
  from: Int,
  to: Int,
) {
  require never_grows(edges, ids, measure), is_loop(edges, ids, run)
  require 0 <= from <= to < run.states.size
  decreases to
  claim measured(measure, run.states[to]) <= measured(measure, run.states[from])

  if from < to { measure_falls(edges, ids, measure, run, from, to - 1) }
}

// A loop ends with the measure that it began with, and nothing could make up for a fall.
proof fn loops_are_level(edges: [Edge], ids: [Size], measure: Measure, level: [Size]) {
  require never_grows(edges, ids, measure)
  require every id in ids {
    if edges.get(id) is some(edge) and not says(edge, measure, :smaller) { level.has(id) }
  }

  claim if has_loop(edges, ids) { has_loop(edges, level) }

  prove every run: Run<Size> {
    every at in 1..run.states.size {
      if is_loop(edges, ids, run) { can_step(edges, level, run.states[at - 1], run.states[at]) }
    }
  } by {
    if is_loop(edges, ids, run) {
      measure_falls(edges, ids, measure, run, 0, at - 1)
      measure_falls(edges, ids, measure, run, at, run.states.size - 1)
    }
  }
}
