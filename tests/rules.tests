// Tries the rules in NOTES.md on many systems of calls.

import random
import sizechange { Call, Change, check, check_within, no_larger, smaller }
import ./systems { System, random_change, random_system, verdict_without_search }
import ./textbook { Numbered }

// Returns the package's verdict, after comparing it and any cycle with the textbook's.
fn is_accepted(system: System) -> Bool {
  width = system.arities.max() else 0
  verdict = check(system.declared(), system.calls) catch e {
    panic("a valid call was refused: {e}")
  }

  expect (verdict is :terminates) == textbook.accepts(system.calls, width)
  if verdict is :may_loop(cycle) {
    expect cycle.all(call => system.calls.has(call))
    expect textbook.is_endless_cycle(cycle, width)
    expect textbook.without_one_detour(cycle, width).is_empty()
  }

  verdict is :terminates
}

// Returns a call from definition 0 to itself. Each of four digits in base 3 says what's known about
// one pair of arguments.
fn call_numbered(code: Int) -> Numbered {
  var changes = List<Change>()
  for pair in 0..4 {
    digit = code / 3.pow(pair) % 3
    if digit == 1 { changes.push(no_larger(pair % 2, than: pair / 2)) }
    if digit == 2 { changes.push(smaller(pair % 2, than: pair / 2)) }
  }

  Call { site: code, caller: 0, callee: 0, changes }
}

test "every pair of calls on two arguments gets the textbook's verdict" {
  for first in 0..81 {
    for second in 0..81 {
      _ = is_accepted(System { arities: [2], calls: [call_numbered(first), call_numbered(second)] })
    }
  }
}

test "random systems get the textbook's verdict, and both verdicts are common" {
  set_time_limit(120s)
  var rng = random.new(1), accepted = 0
  for _ in 0..3000 {
    if is_accepted(random_system(edit rng)) { accepted += 1 }
  }

  expect 1000 <= accepted <= 2000
}

test "the order of the calls doesn't change the verdict" (seed: u64) {
  var rng = random.new(seed), system = random_system(edit rng)
  verdict = is_accepted(system)
  rng.shuffle(edit system.calls)
  expect is_accepted(system) == verdict
}

test "more size information never turns acceptance into rejection" (seed: u64) {
  var rng = random.new(seed), system = random_system(edit rng)
  for at in 0..system.calls.size {
    was_accepted = is_accepted(system)
    edit call = system.calls[at]
    (from, to) = (system.arities[call.caller], system.arities[call.callee])
    if from == 0 or to == 0 { continue }

    call.changes.push(random_change(edit rng, rng.below(to), rng.below(from)))
    expect is_accepted(system) or not was_accepted
  }
}

test "the first call that could repeat forever alone is the whole cycle" {
  var rng = random.new(2), found = 0
  for _ in 0..1000 {
    system = random_system(edit rng)
    width = system.arities.max() else 0
    first = system.calls.first_where(call => textbook.is_endless_cycle([call], width)) else continue
    expect verdict_without_search(system.declared(), system.calls) == :may_loop([first])
    found += 1
  }

  expect found >= 200
}

test "a rising limit gives up until it gives just what `check` does, and then always gives that" {
  set_time_limit(120s)
  var rng = random.new(3), searched = List<Bool>()
  for _ in 0..3000 {
    system = random_system(edit rng)
    verdict = check(system.declared(), system.calls)
    var needed = 0
    while check_within(system.declared(), system.calls, needed) is :gave_up { needed += 1 }
    for limit in [needed, needed + 1, 2 * needed + 2, Int.max_value()] {
      expect check_within(system.declared(), system.calls, limit) == :decided(verdict)
    }

    if needed > 0 { searched.push(verdict is :terminates) }
  }

  // Both verdicts often took a search.
  expect searched.count(accepted => accepted) >= 50
    and searched.count(accepted => not accepted) >= 50
}
