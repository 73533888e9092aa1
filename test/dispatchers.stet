// Checks large dispatchers, in which one definition calls each of the others and is called back.

import random
import sizechange { Change, no_larger, smaller }
import ./answers { expect_accepted, expect_last_two, expect_same }
import ./shapes { System, keeps_0, random_changes }

// Definition 0 calls each of the others with `out`, which calls it back with `back`.
fn dispatcher_of(definitions: Size, arity: Size, out: [Change], back: [Change]) -> System {
  var system = System { arity, definitions }
  for name in 1..definitions {
    system.add(0, name, out)
    system.add(name, 0, back)
  }

  system
}

fn stated_calls() {
  out = [keeps_0, smaller(1, than: 0)]
  shrinking = dispatcher_of(30_001, 2, out, [keeps_0, smaller(0, than: 1)])
  expect_accepted("30,000 handlers", shrinking)
  expect_accepted("30,000 handlers, at limit 0", shrinking, limit: 0)

  keeping = dispatcher_of(30_001, 2, out, [keeps_0, no_larger(0, than: 1)])
  expect_accepted("30,000 handlers that shrink nothing", keeping)
  expect_last_two("30,000 handlers and a bad call", shrinking, [keeps_0])
  expect_last_two(
    "30,000 handlers and a bad call, with a limit",
    shrinking,
    [keeps_0],
    limit: 10_000,
  )
}

// Draws what the two calls say.
fn drawn_calls() {
  var rng = random.new(1)
  for draw in 0..40 {
    arity = 2 + draw % 2
    (out, back) = (random_changes(edit rng, arity), random_changes(edit rng, arity))
    (large, small) = (dispatcher_of(30_001, arity, out, back), dispatcher_of(2, arity, out, back))
    expect_same("dispatcher {draw}", large, small, edit rng)
  }
}

fn main() {
  stated_calls()
  drawn_calls()
}
