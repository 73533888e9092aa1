// Why a call that shrinks a measure is in no loop.

part of tracing

spec fn never_grows(edges: [Edge], ids: [Size], measure: Measure) -> Bool {
  every id in ids {
    edges.get(id) is some(edge) and says(edge, measure, :no_larger)
  }
}

spec fn measured(measure: Measure, state: State<Size>) -> Int {
  state.sizes.at(measure.get(state.definition) else 0)
}

proof fn loops_keep_measure(edges: [Edge], ids: [Size], measure: Measure, level: [Size]) {
  require never_grows(edges, ids, measure)
  require every id in ids {
    if edges.get(id) is some(edge) and not says(edge, measure, :smaller) { level.has(id) }
  }

  claim if has_loop(edges, ids) { has_loop(edges, level) }

  prove every id in ids { level.has(id) or loops.is_ruled_out(edges, ids, id) } by {
    if not level.has(id) {
      loops.falling_edge_is_ruled_out(edges, ids, state => measured(measure, state), id)
    }
  }

  loops.loops_remain(edges, ids, level)
}
