// Checks large systems of several shapes, and prints how long each takes.

import random
import sizechange { Change, no_larger, smaller }
import ./answers { expect_accepted, expect_cycle_length, expect_to_give_up }
import ./shapes { System, dials, rotation_and_swap, row_of }

// Each definition calls itself and the next.
fn layers(definitions: Size) -> System {
  var system = System { arity: 1, definitions, is_one_group: false }
  for name in 0..definitions {
    system.add(name, name, [smaller(0, than: 0)])
    if name > 0 { system.add(name - 1, name, []) }
  }

  system
}

// Each definition calls the next, and the last calls the first with `closing`.
fn ring(definitions: Size, closing: Change) -> System {
  var system = System { arity: 1, definitions }
  for name in 1..definitions { system.add(name - 1, name, [no_larger(0, than: 0)]) }
  system.add(definitions - 1, 0, [closing])
  system
}

// Definitions call each other at random, and descend in lexicographic order.
fn tangle(definitions: Size, calls: Size) -> System {
  var system = System { arity: 4, definitions, is_one_group: false }, rng = random.new(1)
  for _ in 0..calls {
    shrinking = rng.below(system.arity)
    kept = List.filled_by(shrinking, at => no_larger(at, than: at))
    system.add(
      rng.below(definitions),
      rng.below(definitions),
      kept + [smaller(shrinking, than: shrinking)],
    )
  }

  system
}

// Two calls put the arguments in every order, and shrink them all.
fn shuffles(arity: Size) -> System {
  var system = System { arity, definitions: 1 }
  (rotates, swaps) = rotation_and_swap(arity, smaller)
  system.add(0, 0, rotates)
  system.add(0, 0, swaps)
  system
}

// Each call shrinks one argument, and keeps the rest. Any subset of them may shrink on a cycle.
fn counters(arity: Size) -> System {
  var system = System { arity, definitions: 1 }
  for shrinking in 0..arity {
    kept = List.filled_by(arity, at => no_larger(at, than: at))
    system.add(0, 0, kept + [smaller(shrinking, than: shrinking)])
  }

  system
}

// Each call uses up some of argument 0, and overwrites one other. Any subset of those may be lost.
fn overwrites(arity: Size) -> System {
  var system = System { arity, definitions: 1 }
  for lost in 1..arity {
    var changes = List.filled_by(arity, at => no_larger(at, than: at))
    changes[lost] = smaller(0, than: 0)
    system.add(0, 0, changes)
  }

  system
}

// One call moves every argument along by one place, and shrinks just one of them.
fn rotation(arity: Size) -> System {
  var system = System { arity, definitions: 1 }
  moved = List.filled_by(arity, at => no_larger(at, than: (at + 1) % arity))
  system.add(0, 0, moved + [smaller(arity - 1, than: 0)])
  system
}

// Each call uses up its own input and raises its own output. No two sets of them say the same.
fn independent(rules: Size) -> System {
  var system = System { arity: 2 * rules, definitions: 1 }
  for rule in 0..rules {
    var changes = List.filled_by(system.arity, at => no_larger(at, than: at))
    changes[2 * rule + 1] = smaller(2 * rule, than: 2 * rule)
    system.add(0, 0, changes)
  }

  system
}

// Makes two of each argument, which swap places unless a call goes to a later definition. The
// verdict is the same, but no one argument is a measure, so it takes the full search.
fn crossed(plain: System) -> System {
  var system = System { ..plain, arity: 2 * plain.arity, calls: [] }
  for call in plain.calls {
    var changes = List<Change>()
    for change in call.changes {
      for twin in 0..2 {
        changes.push(Change {
          callee_argument: 2 * change.callee_argument + twin,
          relation: change.relation,
          caller_argument: 2 * change.caller_argument
            + if call.callee > call.caller { twin } else { 1 - twin },
        })
      }
    }

    system.add(call.caller, call.callee, changes)
  }

  system
}

// Moves each definition's arguments to other positions, and adds random bounds to each call. An
// order is still there, but can't be found by following one bound of each argument.
fn obscured(take system: System, extra_bounds: Size) -> System {
  var rng = random.new(2)
  arity = system.arity
  for edit call in system.calls {
    for edit change in call.changes {
      change.callee_argument = (change.callee_argument + call.callee) % arity
      change.caller_argument = (change.caller_argument + call.caller) % arity
    }

    for _ in 0..extra_bounds {
      call.changes.push(no_larger(rng.below(arity), than: rng.below(arity)))
    }
  }

  system
}

const shrinks_0 = smaller(0, than: 0)
const shrinks_1 = smaller(1, than: 1)

// The first definition calls itself, but the ring would loop without that.
fn ring_with_detour(definitions: Size) -> System {
  var system = System { arity: 2, definitions }
  system.add(0, 0, [shrinks_0])
  for name in 0..definitions {
    system.add(name, (name + 1) % definitions, [if name == 0 { shrinks_1 } else { shrinks_0 }])
  }

  system
}

// Argument 0 shrinks on the way to the next definition, unless this one has just called itself. If
// the last call loses that argument, the ring can do without all those detours.
fn ring_of_detours(definitions: Size, are_needed: Bool) -> System {
  var system = System { arity: 2, definitions }
  for name in 0..definitions {
    system.add(name, name, [no_larger(1, than: 0), shrinks_1])
    system.add(name, (name + 1) % definitions, [shrinks_0, no_larger(0, than: 1)])
  }

  if not are_needed { system.calls[system.calls.size - 1].changes.clear() }
  system
}

// Each end of a row loses one of the two arguments, so a cycle has to go all the way and back.
fn there_and_back(definitions: Size) -> System {
  var system = System { arity: 2, definitions }
  for name in 1..definitions {
    var changes: List<Change> = [shrinks_0, shrinks_1]
    if name == 1 { changes = [shrinks_0] }
    if name == definitions - 1 { changes = [shrinks_1] }
    system.add(name - 1, name, changes)
    system.add(name, name - 1, changes)
  }

  system
}

// Two calls close a ring, and each loses one of the two arguments, so a cycle has to take both.
fn twice_round(definitions: Size) -> System {
  var system = System { arity: 2, definitions }
  for name in 1..definitions { system.add(name - 1, name, [shrinks_0, shrinks_1]) }
  system.add(definitions - 1, 0, [shrinks_0])
  system.add(definitions - 1, 0, [shrinks_1])
  system
}

// Each call loses one argument and shrinks the others, so a cycle has to take them all.
fn forgetters(arity: Size) -> System {
  var system = System { arity, definitions: 1 }
  for lost in 0..arity {
    var changes = List.filled_by(arity, at => smaller(at, than: at))
    _ = changes.remove(lost)
    system.add(0, 0, changes)
  }

  system
}

fn detours() {
  expect_cycle_length("a ring of 100,000 with one detour", ring_with_detour(100_000), 100_000)
  expect_cycle_length(
    "100,000 detours that can go",
    ring_of_detours(100_000, are_needed: false),
    100_000,
  )
  expect_cycle_length(
    "100,000 detours that can't",
    ring_of_detours(100_000, are_needed: true),
    200_000,
  )
  expect_cycle_length("along a row of 100,000 and back", there_and_back(100_000), 199_998)
  expect_cycle_length("twice round a ring of 100,000", twice_round(100_000), 200_000)
  expect_cycle_length("100 calls from a definition to itself", forgetters(100), 100)
  expect_cycle_length("one call 2,309 times over", dials([2, 3, 5, 7, 11]), 2310)
  expect_cycle_length(
    "4,094 times, with most of a limit used",
    dials([5, 7, 9, 13]),
    4095,
    limit: 10_000,
  )
  expect_cycle_length(
    "the one detour, with all of it used",
    ring_with_detour(100_000),
    100_000,
    limit: 100_001,
  )
}

fn main() {
  row = row_of(20_000, 1, [no_larger(0, than: 0)], [shrinks_0])
  expect_accepted("100,000 recursive definitions in layers", layers(100_000))
  expect_accepted("a ring of 100,000 definitions", ring(100_000, smaller(0, than: 0)))
  expect_cycle_length("the same with no descent", ring(100_000, no_larger(0, than: 0)), 100_000)
  expect_accepted("a row of 20,000 definitions", row)
  expect_accepted("3,000 random calls among 1,000 definitions", tangle(1000, 3000))
  expect_accepted("8 arguments in every order", shuffles(8))
  expect_accepted("100 arguments that each count down", counters(100))
  expect_accepted("100 arguments that are overwritten", overwrites(100))
  expect_accepted("1,000 arguments that rotate", rotation(1000))
  expect_accepted("500 independent rules", independent(500))
  expect_accepted("30,000 random calls among 10,000 definitions", tangle(10_000, 30_000))
  expect_accepted("the ring, crossed", crossed(ring(100_000, smaller(0, than: 0))))
  expect_accepted("the row, crossed", crossed(row))
  expect_accepted("the 3,000 random calls, crossed", crossed(tangle(1000, 3000)))
  expect_accepted("the 100 that count down, crossed", crossed(counters(100)))
  expect_accepted("the 100 that are overwritten, crossed", crossed(overwrites(100)))
  expect_accepted("the 3,000 random calls, obscured", obscured(tangle(1000, 3000), 16))
  expect_accepted("the 30,000 random calls, obscured", obscured(tangle(10_000, 30_000), 3))
  expect_to_give_up("12 arguments in every order, with a limit", shuffles(12), 10_000)
  expect_to_give_up("30 arguments in every order, with a limit", shuffles(30), 10_000)
  expect_to_give_up("100 arguments in every order, with a limit", shuffles(100), 10_000)
  detours()
}
