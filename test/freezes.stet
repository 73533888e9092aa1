// Inputs that once froze an editor. Each has to be answered quickly, by a check and by a report.

import sizechange { Change, Limit, no_larger, smaller }
import ./shapes { System, WrongVerdict, dials, dispatcher_of, row_of }

// The cycle may start at any of its calls.
fn expect_cycle(title: Str, system: System, limit: Limit?, sites: [Int]) {
  :cycle(cycle) = system.quick_answer(title, limit) else fail WrongVerdict { title }
  found = cycle.map(call => call.site)
  is_right = found.size == sites.size
    and found.find(sites[sites.size - 1]) is some(last)
    and found[last + 1..] + found[..last + 1] == sites
  if not is_right { fail WrongVerdict { title } }
}

// The very last call says only this.
fn expect_last_two(title: Str, take system: System, limit: Limit?, take changes: List<Change>) {
  last = system.calls.size - 1
  system.calls[last].changes = changes
  expect_cycle(title, system, limit, [last - 1, last])
}

fn expect_to_give_up(title: Str, system: System, limit: Limit) {
  if system.quick_answer(title, limit) is not :gave_up { fail WrongVerdict { title } }
}

fn expect_accepted(title: Str, system: System, limit: Limit?) {
  if system.quick_answer(title, limit) is not :accepted { fail WrongVerdict { title } }
}

const keeps_0 = no_larger(0, than: 0)

fn rows() {
  out = [keeps_0, smaller(0, than: 1), smaller(1, than: 0)]
  var system = row_of(2000, 2, out, [keeps_0, smaller(0, than: 1), smaller(1, than: 1)])
  for title in ["a row of 2,000", "the row in reverse"] {
    expect_accepted(title, system, none)
    expect_accepted("{title}, at limit 0", system, 0)
    system.calls.reverse()
  }
}

fn dispatchers() {
  out = [keeps_0, smaller(1, than: 0)]
  shrinking = dispatcher_of(30_001, 2, out, [keeps_0, smaller(0, than: 1)])
  expect_accepted("30,000 handlers", shrinking, none)
  expect_accepted("30,000 handlers, at limit 0", shrinking, 0)

  keeping = dispatcher_of(30_001, 2, out, [keeps_0, no_larger(0, than: 1)])
  expect_accepted("30,000 handlers that shrink nothing", keeping, none)
  expect_last_two("30,000 handlers and a bad call", shrinking, none, [keeps_0])
  expect_last_two("30,000 handlers and a bad call, with a limit", shrinking, 10_000, [keeps_0])
}

fn bad_calls() {
  one = [smaller(0, than: 0)]
  all = List.filled_by(30, at => smaller(at, than: at))
  expect_last_two("a bad call after 2,000 of 30 arguments", row_of(2000, 30, all, all), 10_000, [])
  expect_last_two("a bad call after 100,000", row_of(100_000, 1, one, one), none, [])
}

// The call that turns the dials goes to a second definition, which calls back.
fn relayed(direct: System) -> System {
  var system = System { arity: direct.arity, definitions: 2 }
  system.add(0, 1, direct.calls[0].changes)
  system.add(1, 0, List.filled_by(direct.arity, at => no_larger(at, than: at)))
  system.add(0, 0, direct.calls[1].changes)
  system
}

fn tight_limits() {
  turns = List.filled(4997, 0) + [1]
  expect_cycle("two dials", dials([49, 102]), none, turns)
  expect_cycle("two dials, with 6 of a limit to spare", dials([49, 102]), 10_000, turns)

  five = relayed(dials([2, 3, 5, 7, 11]))
  relays = List.filled_by(2 * 2309, at => Int(at % 2)) + [2]
  expect_cycle("five dials, with none to spare", five, 6927, relays)
  expect_to_give_up("five dials, with one too few", five, 6926)
}

fn main() {
  rows()
  dispatchers()
  bad_calls()
  tight_limits()
}
