// How the scripts check a large system. Each of these prints how long the check took, holds it to a
// deadline, and does the same for a report, which has to agree.

import random { Rng }
import sizechange { Answer, Call, Change, Limit, OwnAnswer, check, check_within, report_on }
import ./shapes { System }

pub data WrongVerdict { title: Text }
pub data TooSlow { title: Text }

pub fn expect_accepted(title: Str, system: System, limit: Limit? = none) {
  if quick_answer(title, system, limit) is not :accepted { fail WrongVerdict { title } }
}

pub fn expect_to_give_up(title: Str, system: System, limit: Limit) {
  if quick_answer(title, system, limit) is not :gave_up { fail WrongVerdict { title } }
}

// The cycle may start at any of its calls.
pub fn expect_cycle(title: Str, system: System, sites: [Int], limit: Limit? = none) {
  found = cycle_sites(title, system, limit)
  is_right = found.size == sites.size
    and found.find(sites[sites.size - 1]) is some(last)
    and found[last + 1..] + found[..last + 1] == sites
  if not is_right { fail WrongVerdict { title } }
}

pub fn expect_cycle_length(title: Str, system: System, length: Size, limit: Limit? = none) {
  if cycle_sites(title, system, limit).size != length { fail WrongVerdict { title } }
}

// Has the very last call say only `changes`, so that it loops with the one before it.
pub fn expect_last_two(
  title: Str,
  take system: System,
  take changes: List<Change>,
  limit: Limit? = none,
) {
  last = system.calls.size - 1
  system.calls[last].changes = changes
  expect_cycle(title, system, [last - 1, last], limit)
}

// However the large system's calls are listed, its verdict has to be that of the small one. Limit 0
// has to give the same answer, or give up.
pub fn expect_same(title: Str, take large: System, small: System, edit rng: Rng) {
  large.reorder(edit rng)
  answer = quick_answer(title, large)
  at_zero = quick_answer("{title}, at limit 0", large, limit: 0)
  is_right = (answer is :accepted) == (check(small.arities(), small.calls) is :terminates)
  if not is_right or (at_zero != answer and at_zero is not :gave_up) { fail WrongVerdict { title } }
}

pub fn cycle_sites(title: Str, system: System, limit: Limit? = none) -> List<Int> {
  :cycle(cycle) = quick_answer(title, system, limit) else fail WrongVerdict { title }
  cycle.map(call => call.site)
}

// Each check that's held to this takes a small part of it, which leaves room for a slow machine.
const patience = 10s

pub fn quick_answer(title: Str, system: System, limit: Limit? = none) -> OwnAnswer<Int, Int> {
  arities = system.arities()
  start = Clock.monotonic()
  answer = checked_as_group(arities, system.calls, limit)
  checked = Clock.monotonic()
  Console.print("{(checked - start).ms()} ms: {title}")
  if checked - start > patience { fail TooSlow { title } }

  report = report_on(arities, system.calls, limit)
  if Clock.monotonic() - checked > patience { fail TooSlow { title } }
  agrees = report.groups.all(group => group.standing is :safe) == (answer is :accepted)
    and (not system.is_one_group or (report.groups is [only] and only.own_answer == answer))
  if not agrees { fail WrongVerdict { title } }
  answer
}

fn checked_as_group(
  arities: Map<Int, Size>,
  calls: [Call<Int, Int>],
  limit: Limit?,
) -> OwnAnswer<Int, Int> {
  answer = match limit {
    some(most) => check_within(arities, calls, most)
    none => Answer<Int, Int>.decided(check(arities, calls))
  }

  match answer {
    :decided(:terminates) => :accepted
    :decided(:may_loop(cycle)) => :cycle(cycle)
    :gave_up => :gave_up
  }
}
