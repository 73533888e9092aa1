// Checks large systems of the shapes that have no script of their own.

import random
import sizechange { Change, no_larger, smaller }
import ./answers { expect_accepted, expect_cycle_length, expect_to_give_up }
import ./shapes { System, crossed, keeps_0, rotation_and_swap, shrinks_1 }

// Each definition calls itself and the next.
fn layers(definitions: Size) -> System {
  var system = System { arity: 1, definitions, is_one_group: false }
  for name in 0..definitions {
    system.add(name, name, [smaller(0, than: 0)])
    if name > 0 { system.add(name - 1, name, []) }
  }

  system
}

// Each definition calls the next, and the last calls the first with `closing`.
fn ring(definitions: Size, closing: Change) -> System {
  var system = System { arity: 1, definitions }
  for name in 1..definitions { system.add(name - 1, name, [no_larger(0, than: 0)]) }
  system.add(definitions - 1, 0, [closing])
  system
}

// Each definition calls its two children, which call it back.
fn tree(definitions: Size) -> System {
  var system = System { arity: 2, definitions }
  for name in 1..definitions {
    parent = (name - 1) / 2
    system.add(parent, name, [keeps_0, smaller(0, than: 1), smaller(1, than: 0)])
    system.add(name, parent, [keeps_0, smaller(0, than: 1), shrinks_1])
  }

  system
}

// Definitions call each other at random, and descend in lexicographic order.
fn tangle(definitions: Size, calls: Size) -> System {
  var system = System { arity: 4, definitions, is_one_group: false }, rng = random.new(1)
  for _ in 0..calls {
    shrinking = rng.below(system.arity)
    kept = List.filled_by(shrinking, at => no_larger(at, than: at))
    system.add(
      rng.below(definitions),
      rng.below(definitions),
      kept + [smaller(shrinking, than: shrinking)],
    )
  }

  system
}

// Two calls put the arguments in every order, and shrink them all.
fn shuffles(arity: Size) -> System {
  var system = System { arity, definitions: 1 }
  (rotates, swaps) = rotation_and_swap(arity, smaller)
  system.add(0, 0, rotates)
  system.add(0, 0, swaps)
  system
}

// Each call shrinks one argument, and keeps the rest. Any subset of them may shrink on a cycle.
fn counters(arity: Size) -> System {
  var system = System { arity, definitions: 1 }
  for shrinking in 0..arity {
    kept = List.filled_by(arity, at => no_larger(at, than: at))
    system.add(0, 0, kept + [smaller(shrinking, than: shrinking)])
  }

  system
}

// Each call uses up some of argument 0, and overwrites one other. Any subset of those may be lost.
fn overwrites(arity: Size) -> System {
  var system = System { arity, definitions: 1 }
  for lost in 1..arity {
    var changes = List.filled_by(arity, at => no_larger(at, than: at))
    changes[lost] = smaller(0, than: 0)
    system.add(0, 0, changes)
  }

  system
}

// One call moves every argument along by one place, and shrinks just one of them.
fn rotation(arity: Size) -> System {
  var system = System { arity, definitions: 1 }
  moved = List.filled_by(arity, at => no_larger(at, than: (at + 1) % arity))
  system.add(0, 0, moved + [smaller(arity - 1, than: 0)])
  system
}

// Each call uses up its own input and raises its own output. No two sets of them say the same.
fn independent(rules: Size) -> System {
  var system = System { arity: 2 * rules, definitions: 1 }
  for rule in 0..rules {
    var changes = List.filled_by(system.arity, at => no_larger(at, than: at))
    changes[2 * rule + 1] = smaller(2 * rule, than: 2 * rule)
    system.add(0, 0, changes)
  }

  system
}

// Moves each definition's arguments to other positions, and adds random bounds to each call. An
// order is still there, but can't be found by following one bound of each argument.
fn obscured(take system: System, extra_bounds: Size) -> System {
  var rng = random.new(2)
  arity = system.arity
  for edit call in system.calls {
    for edit change in call.changes {
      change.callee_argument = (change.callee_argument + call.callee) % arity
      change.caller_argument = (change.caller_argument + call.caller) % arity
    }

    for _ in 0..extra_bounds {
      call.changes.push(no_larger(rng.below(arity), than: rng.below(arity)))
    }
  }

  system
}

fn main() {
  expect_accepted("100,000 recursive definitions in layers", layers(100_000))
  expect_accepted("a ring of 100,000 definitions", ring(100_000, smaller(0, than: 0)))
  expect_cycle_length("the same with no descent", ring(100_000, no_larger(0, than: 0)), 100_000)
  expect_accepted("a tree of 2,000, at limit 0", tree(2000), limit: 0)
  expect_accepted("3,000 random calls among 1,000 definitions", tangle(1000, 3000))
  expect_accepted("8 arguments in every order", shuffles(8))
  expect_accepted("100 arguments that each count down", counters(100))
  expect_accepted("100 arguments that are overwritten", overwrites(100))
  expect_accepted("1,000 arguments that rotate", rotation(1000))
  expect_accepted("500 independent rules", independent(500))
  expect_accepted("30,000 random calls among 10,000 definitions", tangle(10_000, 30_000))
  expect_accepted("the ring, crossed", crossed(ring(100_000, smaller(0, than: 0))))
  expect_accepted("the 3,000 random calls, crossed", crossed(tangle(1000, 3000)))
  expect_accepted("the 100 that count down, crossed", crossed(counters(100)))
  expect_accepted("the 100 that are overwritten, crossed", crossed(overwrites(100)))
  expect_accepted("the 3,000 random calls, obscured", obscured(tangle(1000, 3000), 16))
  expect_accepted("the 30,000 random calls, obscured", obscured(tangle(10_000, 30_000), 3))
  expect_to_give_up("12 arguments in every order, with a limit", shuffles(12), 10_000)
  expect_to_give_up("30 arguments in every order, with a limit", shuffles(30), 10_000)
  expect_to_give_up("100 arguments in every order, with a limit", shuffles(100), 10_000)
}
