// Why an infinite chain must, sooner or later, come back to a definition with nothing smaller.

part of laws

// A link as a row of numbers. The first two columns count its call from each end of the list, so if
// neither falls, it's the same call. The sizes come after those.
spec fn cell_of(call_count: Int, link: Link, column: Int) -> Int {
  claim result >= 0

  match column {
    0 => max(link.call, 0)
    1 => max(call_count - link.call, 0)
    else => link.sizes.at(column - 2)
  }
}

// There's a column for every position that a change could name.
spec fn column_count() -> Int { 2 + (1 << 56) + 1 }

spec fn state_of<Name, Site>(calls: [Call<Name, Site>], link: Link) -> State<Name> {
  require calls.size > 0

  State { definition: calls[link.call.clamp(0, calls.size - 1)].caller, sizes: link.sizes }
}

proof fn rise_is_no_shrinking<Name: Equal, Site>(
  calls: [Call<Name, Site>],
  chain: fn(Int) -> Link,
  first: Unbounded,
  second: Unbounded,
) {
  require is_infinite_chain(calls, chain), 0 <= first.value < second.value
  require every column in 0..column_count() {
    cell_of(calls.size, chain(first.value), column)
      <= cell_of(calls.size, chain(second.value), column)
  }

  claim not always_shrinks(calls)
  claim not always_shrinks_from(calls, state_of(calls, chain(0)).definition)

  (from, to) = (chain(first.value), chain(second.value))
  prove cell_of(calls.size, from, 0) <= cell_of(calls.size, to, 0)
  prove cell_of(calls.size, from, 1) <= cell_of(calls.size, to, 1)

  run = Run {
    states: range_list(first.value, second.value + 1).map(at => state_of(calls, chain(at))),
  }

  prove every at in 1..run.states.size {
    any call in calls { call_allows(call, run.states[at - 1], run.states[at]) }
  }

  prove not always_shrinks_at(calls, state_of(calls, from).definition)
  chain_is_route(calls, chain, first)
}

proof fn chain_is_route<Name: Equal, Site>(
  calls: [Call<Name, Site>],
  chain: fn(Int) -> Link,
  end: Unbounded,
) {
  require is_infinite_chain(calls, chain), end.value >= 0, calls.size > 0
  claim can_reach(
    calls,
    state_of(calls, chain(0)).definition,
    state_of(calls, chain(end.value)).definition,
  )

  stops = range_list(0, end.value + 1).map(at => state_of(calls, chain(at)).definition)

  prove Route { stops }.joins(calls, stops[0], stops[end.value])
}

proof fn infinite_chain_stops_shrinking<Name: Equal, Site>(
  calls: [Call<Name, Site>],
  chain: fn(Int) -> Link,
) {
  require is_infinite_chain(calls, chain)
  claim not always_shrinks(calls)
  claim calls.size > 0 and not always_shrinks_from(calls, state_of(calls, chain(0)).definition)

  some_row_rises((row, column) => cell_of(calls.size, chain(row), column), column_count())
  prove every first: Unbounded {
    every second: Unbounded {
      if 0 <= first.value < second.value and every column in 0..column_count() {
        cell_of(calls.size, chain(first.value), column)
          <= cell_of(calls.size, chain(second.value), column)
      } {
        not always_shrinks(calls)
          and not always_shrinks_from(calls, state_of(calls, chain(0)).definition)
      }
    }
  } by {
    rise_is_no_shrinking(calls, chain, first, second)
  }
}
