// Checks long rows, in which each definition calls both of its neighbors.

import random { Rng }
import sizechange { Change, Limit, no_larger, smaller }
import ./answers {
  WrongVerdict, cycle_sites, expect_accepted, expect_cycle_length, expect_last_two, expect_same,
  expect_to_give_up,
}
import ./shapes { System, crossed, keeps_0, random_changes, shrinks_0, shrinks_1 }

// Each definition calls the next with `out`, which calls it back with `back`.
fn row_of(definitions: Size, arity: Size, out: [Change], back: [Change]) -> System {
  var system = System { arity, definitions }
  for name in 1..definitions {
    system.add(name - 1, name, out)
    system.add(name, name - 1, back)
  }

  system
}

// Each end of a row loses one of the two arguments, so a cycle has to go all the way and back.
fn there_and_back(definitions: Size) -> System {
  var system = System { arity: 2, definitions }
  for name in 1..definitions {
    var changes: List<Change> = [shrinks_0, shrinks_1]
    if name == 1 { changes = [shrinks_0] }
    if name == definitions - 1 { changes = [shrinks_1] }
    system.add(name - 1, name, changes)
    system.add(name, name - 1, changes)
  }

  system
}

// This descends, but its calls can only be ruled out a few at a time.
fn wearing_row() -> System {
  out = [keeps_0, smaller(0, than: 1), smaller(1, than: 0)]
  row_of(2000, 2, out, [keeps_0, smaller(0, than: 1), shrinks_1])
}

fn descending_calls() {
  plain = row_of(20_000, 1, [keeps_0], [shrinks_0])
  expect_accepted("a row of 20,000 definitions", plain)
  expect_accepted("the row, crossed", crossed(plain))

  var system = wearing_row()
  for title in ["a row of 2,000", "the row in reverse"] {
    expect_accepted(title, system)
    expect_accepted("{title}, at limit 0", system, limit: 0)
    system.calls.reverse()
  }
}

// Draws what the two calls say. These rows are long enough that quadratic time can't pass.
fn drawn_calls() {
  var rng = random.new(2)
  for draw in 0..60 {
    arity = 2 + draw % 3
    (out, back) = (random_changes(edit rng, arity), random_changes(edit rng, arity))
    (large, small) = (row_of(10_000, arity, out, back), row_of(20, arity, out, back))
    expect_same("row {draw}", large, small, edit rng)
  }
}

fn bad_calls() {
  one = [shrinks_0]
  all = List.filled_by(30, at => smaller(at, than: at))
  expect_last_two(
    "a bad call after 2,000 of 30 arguments",
    row_of(2000, 30, all, all),
    [],
    limit: 10_000,
  )
  expect_last_two("a bad call after 100,000", row_of(100_000, 1, one, one), [])
  expect_cycle_length("along a row of 100,000 and back", there_and_back(100_000), 199_998)
}

// The call from 1,000 to 999 shrinks nothing. The least limit that finds it shows how much of the
// row was ruled out with no search.
fn bad_call_in_the_middle() {
  var system = wearing_row()
  system.calls[1999].changes = [keeps_0]
  title = "a bad call in the middle of 2,000"
  limits: List<Limit?> = [none, 10_209]
  for limit in limits {
    if cycle_sites(title, system, limit) != [1998, 1999] { fail WrongVerdict { title } }
  }

  expect_to_give_up("{title}, with one too few", system, limit: 10_208)
}

// Passes on every argument, in some order, and shrinks them all if `is_strict`.
fn moves(edit rng: Rng, arity: Size, is_strict: Bool) -> List<Change> {
  var sources = List.filled_by(arity, at => Size(at))
  rng.shuffle(edit sources)
  List.filled_by(arity, at => {
    if is_strict { smaller(at, than: sources[at]) } else { no_larger(at, than: sources[at]) }
  })
}

// Wherever the bad call is, and however far from it the search starts, the cycle has to be that
// call and the one that answers it.
fn drawn_bad_calls() {
  var rng = random.new(1)
  for draw in 0..12 {
    arity = 1 + rng.below(3)
    out = moves(edit rng, arity, is_strict: true)
    back = moves(edit rng, arity, is_strict: rng.below(2) == 0)
    var system = row_of(40_000, arity, out, back)
    bad = [0, rng.below(system.calls.size), system.calls.size - 1][draw % 3]
    system.calls[bad].changes.clear()
    system.reorder(edit rng)

    title = "call {bad} of a row with {arity.with_noun("argument", "arguments")} is bad"
    sites = cycle_sites(title, system)
    if sites.size != 2 or not sites.all(site => site / 2 == bad / 2) { fail WrongVerdict { title } }
  }
}

fn main() {
  descending_calls()
  drawn_calls()
  bad_calls()
  bad_call_in_the_middle()
  drawn_bad_calls()
}
