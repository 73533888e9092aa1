// Checks systems whose cycle is long, and has detours to try. Rows are in rows.stet.

import sizechange { Change, no_larger, smaller }
import ./answers { expect_cycle, expect_cycle_length, expect_to_give_up }
import ./shapes { System, shrinks_0, shrinks_1 }

// The first definition calls itself, but the ring would loop without that.
fn ring_with_detour(definitions: Size) -> System {
  var system = System { arity: 2, definitions }
  system.add(0, 0, [shrinks_0])
  for name in 0..definitions {
    system.add(name, (name + 1) % definitions, [if name == 0 { shrinks_1 } else { shrinks_0 }])
  }

  system
}

// Argument 0 shrinks on the way to the next definition, unless this one has just called itself. If
// the last call loses that argument, the ring can do without all those detours.
fn ring_of_detours(definitions: Size, are_needed: Bool) -> System {
  var system = System { arity: 2, definitions }
  for name in 0..definitions {
    system.add(name, name, [no_larger(1, than: 0), shrinks_1])
    system.add(name, (name + 1) % definitions, [shrinks_0, no_larger(0, than: 1)])
  }

  if not are_needed { system.calls[system.calls.size - 1].changes.clear() }
  system
}

// Two calls close a ring, and each loses one of the two arguments, so a cycle has to take both.
fn twice_round(definitions: Size) -> System {
  var system = System { arity: 2, definitions }
  for name in 1..definitions { system.add(name - 1, name, [shrinks_0, shrinks_1]) }
  system.add(definitions - 1, 0, [shrinks_0])
  system.add(definitions - 1, 0, [shrinks_1])
  system
}

// Each call loses one argument and shrinks the others, so a cycle has to take them all.
fn forgetters(arity: Size) -> System {
  var system = System { arity, definitions: 1 }
  for lost in 0..arity {
    var changes = List.filled_by(arity, at => smaller(at, than: at))
    _ = changes.remove(lost)
    system.add(0, 0, changes)
  }

  system
}

// One call turns several dials of arguments, and shrinks argument 0. Another loses that, and
// shrinks each dial that isn't at its last step. A cycle has to repeat the first until they all
// are.
fn dials(sizes: [Size]) -> System {
  var turns: List<Change> = [smaller(0, than: 0)], resets = List<Change>(), first = 1
  for size in sizes {
    for step in 0..size {
      turns.push(no_larger(first + (step + 1) % size, than: first + step))
      resets.push(no_larger(first, than: first + step))
      if step < size - 1 { resets.push(smaller(first, than: first + step)) }
    }

    first += size
  }

  var system = System { arity: first, definitions: 1 }
  system.add(0, 0, turns)
  system.add(0, 0, resets)
  system
}

// The call that turns the dials goes to a second definition, which calls back.
fn relayed(direct: System) -> System {
  var system = System { arity: direct.arity, definitions: 2 }
  system.add(0, 1, direct.calls[0].changes)
  system.add(1, 0, List.filled_by(direct.arity, at => no_larger(at, than: at)))
  system.add(0, 0, direct.calls[1].changes)
  system
}

fn detours() {
  expect_cycle_length("a ring of 100,000 with one detour", ring_with_detour(100_000), 100_000)
  expect_cycle_length(
    "100,000 detours that can go",
    ring_of_detours(100_000, are_needed: false),
    100_000,
  )
  expect_cycle_length(
    "100,000 detours that can't",
    ring_of_detours(100_000, are_needed: true),
    200_000,
  )
  expect_cycle_length("twice round a ring of 100,000", twice_round(100_000), 200_000)
  expect_cycle_length("100 calls from a definition to itself", forgetters(100), 100)
  expect_cycle_length("one call 2,309 times over", dials([2, 3, 5, 7, 11]), 2310)
  expect_cycle_length(
    "4,094 times, with most of a limit used",
    dials([5, 7, 9, 13]),
    4095,
    limit: 10_000,
  )
  expect_cycle_length(
    "the one detour, with all of it used",
    ring_with_detour(100_000),
    100_000,
    limit: 100_001,
  )
}

fn tight_limits() {
  turns = List.filled(4997, 0) + [1]
  expect_cycle("two dials", dials([49, 102]), turns)
  expect_cycle("two dials, with 6 of a limit to spare", dials([49, 102]), turns, limit: 10_000)

  five = relayed(dials([2, 3, 5, 7, 11]))
  relays = List.filled_by(2 * 2309, at => Int(at % 2)) + [2]
  expect_cycle("five dials, with none to spare", five, relays, limit: 6927)
  expect_to_give_up("five dials, with one too few", five, limit: 6926)
}

fn main() {
  detours()
  tight_limits()
}
