// Why an infinite chain must, sooner or later, come back to a definition with nothing smaller.

part of laws

// A link as a row of numbers. The first two columns count its call from each end of the list, so if
// neither falls, it's the same call. The sizes come after those.
spec fn cell_of(call_count: Int, link: Link, column: Int) -> Int {
  claim result >= 0

  match column {
    0 => max(link.call, 0)
    1 => max(call_count - link.call, 0)
    else => link.sizes.at(column - 2)
  }
}

// There's a column for every position that a change could name.
spec fn column_count() -> Int { 2 + (1 << 56) + 1 }

spec fn state_of<Name, Site>(calls: [Call<Name, Site>], link: Link) -> State<Name> {
  require calls.size > 0

  State { definition: calls[link.call.clamp(0, calls.size - 1)].caller, sizes: link.sizes }
}

proof fn link_is_allowed<Name: Equal, Site>(
  calls: [Call<Name, Site>],
  chain: fn(Int) -> Link,
  at: Unbounded,
) {
  require is_infinite_chain(calls, chain), at.value >= 0
  claim 0 <= chain(at.value).call < calls.size
    and call_allows(
      calls[chain(at.value).call],
      state_of(calls, chain(at.value)),
      state_of(calls, chain(at.value + 1)),
    )
}

proof fn rise_is_no_shrinking<Name: Equal, Site>(
  calls: [Call<Name, Site>],
  chain: fn(Int) -> Link,
  first: Unbounded,
  second: Unbounded,
) {
  require is_infinite_chain(calls, chain), 0 <= first.value < second.value
  require every column in 0..column_count() {
    cell_of(calls.size, chain(first.value), column)
      <= cell_of(calls.size, chain(second.value), column)
  }

  claim not always_shrinks(calls)

  (from, to) = (chain(first.value), chain(second.value))
  link_is_allowed(calls, chain, first)
  link_is_allowed(calls, chain, second)
  prove cell_of(calls.size, from, 0) <= cell_of(calls.size, to, 0)
  prove cell_of(calls.size, from, 1) <= cell_of(calls.size, to, 1)
  prove every position: Size { from.sizes.at(position) <= to.sizes.at(position) } by {
    prove cell_of(calls.size, from, position + 2) <= cell_of(calls.size, to, position + 2)
  }

  run = Run {
    states: range_list(first.value, second.value + 1).map(at => state_of(calls, chain(at))),
  }

  prove every at in 1..run.states.size {
    any call in calls { call_allows(call, run.states[at - 1], run.states[at]) }
  } by {
    link_is_allowed(calls, chain, Unbounded { value: first.value + at - 1 })
  }

  prove is_run_of(calls, run) and run.comes_back() and not run.shrinks()
}

proof fn infinite_chain_stops_shrinking<Name: Equal, Site>(
  calls: [Call<Name, Site>],
  chain: fn(Int) -> Link,
) {
  require is_infinite_chain(calls, chain)
  claim not always_shrinks(calls)

  some_row_rises((row, column) => cell_of(calls.size, chain(row), column), column_count())
  prove every first: Unbounded {
    every second: Unbounded {
      if 0 <= first.value < second.value and every column in 0..column_count() {
        cell_of(calls.size, chain(first.value), column)
          <= cell_of(calls.size, chain(second.value), column)
      } {
        not always_shrinks(calls)
      }
    }
  } by {
    rise_is_no_shrinking(calls, chain, first, second)
  }
}

proof fn repetition_goes_on<Name: Equal, Site>(cycle: [Call<Name, Site>], run: Run<Name>, at: Int) {
  require run.is_closed(), makes(run, cycle)
  claim leads_to(cycle, link_of_repeated(run, at), link_of_repeated(run, at + 1))

  (call, next) = (at.floor_mod(cycle.size), (at + 1).floor_mod(cycle.size))
  prove next == if call + 1 == cycle.size { 0 } else { call + 1 }
  prove call_allows(cycle[call], run.states[call], run.states[call + 1])
  prove call_allows(cycle[next], run.states[next], run.states[next + 1])
}
