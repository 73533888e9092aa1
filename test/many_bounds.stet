// Arguments that have many bounds make large graphs. Two such calls have to reach an editor's limit
// in little time and memory. This is a script of its own, since it reads the process's peak.

import random { Rng }
import sizechange { Change, Relation, no_larger, smaller }
import unix
import ./answers { WrongVerdict, quick_answer }
import ./shapes { System, rotation_and_swap }

data TooLarge { title: Text }

const most_bytes = 500_000_000

// Two calls put the arguments at `shuffled` in every order, and both also state `bounds`.
fn shuffles_with(arity: Size, shuffled: [Size], bounds: [Change]) -> System {
  var system = System { arity, definitions: 1 }
  (rotates, swaps) = rotation_and_swap(shuffled.size, (at, source) => {
    smaller(shuffled[at], than: shuffled[source])
  })

  system.add(0, 0, rotates + bounds)
  system.add(0, 0, swaps + bounds)
  system
}

// The first 12 arguments are shuffled, and each other is bounded by those that `is_bound` says.
fn bounded(arity: Size, is_bound: fn(Size, Size) -> Bool) -> System {
  var bounds = List<Change>()
  for at in 12..arity {
    for than in 12..arity {
      if is_bound(at, than) { bounds.push(no_larger(at, than)) }
    }
  }

  shuffles_with(arity, List.filled_by(12, at => Size(at)), bounds)
}

// Of 50 arguments, 12 are shuffled, which may come first, last or in between. The others have many
// bounds, and those may be strict, or be sorted in either direction.
fn drawn(edit rng: Rng) -> System {
  first = [0, 38, rng.below(39)][rng.below(3)]
  var others = List.filled_by(50, at => Size(at))
  shuffled = copy others[first..first + 12]
  others.remove_range(first, first + 12)
  if rng.below(2) == 0 { others.reverse() }

  // Two more that swap places make graphs differ at both ends, and not just at one.
  (left, right) = (others[0], others[1])
  var bounds: List<Change> = [no_larger(left, than: right), no_larger(right, than: left)]
  (rarity, is_strict, is_sorted) = (1 + rng.below(4), rng.below(2) == 0, rng.below(3) > 0)
  for at in 2..others.size {
    bounds.push(no_larger(others[at], than: others[at]))
    for than in 2..others.size {
      if than == at or (than < at and is_sorted) or rng.below(rarity) > 0 { continue }
      relation: Relation = if is_strict and is_sorted { :smaller } else { :no_larger }
      bounds.push(Change { callee_argument: others[at], relation, caller_argument: others[than] })
    }
  }

  shuffles_with(50, shuffled, bounds)
}

// None of these strict changes leads back to itself, and they all come before any that does.
fn strictly_sorted() -> System {
  var bounds = List.filled_by(58, at => no_larger(at, than: at))
  for than in 0..58 { bounds.append(List.filled_by(than, at => smaller(at, than))) }
  shuffles_with(70, List.filled_by(12, at => Size(58 + at)), bounds)
}

fn expect_cheap(title: Str, system: System) {
  if quick_answer(title, system, limit: 10_000) is :cycle(_) { fail WrongVerdict { title } }
  :ok(_, _, peak) = Process.resource_usage() else panic("the peak memory can't be read")
  Console.print("{peak / 1_000_000} MB so far")
  if peak > most_bytes { fail TooLarge { title } }
}

fn main() {
  var rng = random.new(1)
  for draw in 0..6 { expect_cheap("draw {draw} of 50 arguments", drawn(edit rng)) }
  expect_cheap("30 arguments that all bound each other", bounded(30, (_, _) => true))
  expect_cheap("100 with two bounds each", bounded(100, (at, than) => at <= than <= at + 1))
  expect_cheap("70 that are sorted", bounded(70, (at, than) => at <= than))
  expect_cheap("70 that are strictly sorted", strictly_sorted())
}
