// Inputs that once froze an editor. Each has to be answered quickly, by a check and by a report.

import sizechange { no_larger, smaller }
import ./answers { expect_accepted, expect_cycle, expect_last_two, expect_to_give_up }
import ./shapes { System, dials, dispatcher_of, row_of }

const keeps_0 = no_larger(0, than: 0)

fn rows() {
  out = [keeps_0, smaller(0, than: 1), smaller(1, than: 0)]
  var system = row_of(2000, 2, out, [keeps_0, smaller(0, than: 1), smaller(1, than: 1)])
  for title in ["a row of 2,000", "the row in reverse"] {
    expect_accepted(title, system)
    expect_accepted("{title}, at limit 0", system, limit: 0)
    system.calls.reverse()
  }
}

fn dispatchers() {
  out = [keeps_0, smaller(1, than: 0)]
  shrinking = dispatcher_of(30_001, 2, out, [keeps_0, smaller(0, than: 1)])
  expect_accepted("30,000 handlers", shrinking)
  expect_accepted("30,000 handlers, at limit 0", shrinking, limit: 0)

  keeping = dispatcher_of(30_001, 2, out, [keeps_0, no_larger(0, than: 1)])
  expect_accepted("30,000 handlers that shrink nothing", keeping)
  expect_last_two("30,000 handlers and a bad call", shrinking, [keeps_0])
  expect_last_two(
    "30,000 handlers and a bad call, with a limit",
    shrinking,
    [keeps_0],
    limit: 10_000,
  )
}

fn bad_calls() {
  one = [smaller(0, than: 0)]
  all = List.filled_by(30, at => smaller(at, than: at))
  expect_last_two(
    "a bad call after 2,000 of 30 arguments",
    row_of(2000, 30, all, all),
    [],
    limit: 10_000,
  )
  expect_last_two("a bad call after 100,000", row_of(100_000, 1, one, one), [])
}

// The call that turns the dials goes to a second definition, which calls back.
fn relayed(direct: System) -> System {
  var system = System { arity: direct.arity, definitions: 2 }
  system.add(0, 1, direct.calls[0].changes)
  system.add(1, 0, List.filled_by(direct.arity, at => no_larger(at, than: at)))
  system.add(0, 0, direct.calls[1].changes)
  system
}

fn tight_limits() {
  turns = List.filled(4997, 0) + [1]
  expect_cycle("two dials", dials([49, 102]), turns)
  expect_cycle("two dials, with 6 of a limit to spare", dials([49, 102]), turns, limit: 10_000)

  five = relayed(dials([2, 3, 5, 7, 11]))
  relays = List.filled_by(2 * 2309, at => Int(at % 2)) + [2]
  expect_cycle("five dials, with none to spare", five, relays, limit: 6927)
  expect_to_give_up("five dials, with one too few", five, limit: 6926)
}

fn main() {
  rows()
  dispatchers()
  bad_calls()
  tight_limits()
}
