// Arguments that have many bounds make large graphs. Two such calls have to reach an editor's limit
// in little time and memory. This is a script of its own, since it reads the process's peak.

import sizechange { Change, no_larger, smaller }
import unix
import ./shapes { System, WrongVerdict }

data TooLarge { title: Text }

const most_bytes = 500_000_000

// Two calls put the arguments at `shuffled` in every order, and both also state `bounds`.
fn shuffles_with(arity: Size, shuffled: [Size], bounds: [Change]) -> System {
  var system = System { arity, definitions: 1 }
  count = shuffled.size
  rotates = List.filled_by(count, at => smaller(shuffled[at], than: shuffled[(at + 1) % count]))
  swaps = List.filled_by(count, at => {
    smaller(shuffled[at], than: shuffled[if at < 2 { 1 - at } else { at }])
  })

  system.add(0, 0, rotates + bounds)
  system.add(0, 0, swaps + bounds)
  system
}

// The first 12 arguments are shuffled, and each other is bounded by those that `is_bound` says.
fn bounded(arity: Size, is_bound: fn(Size, Size) -> Bool) -> System {
  var bounds = List<Change>()
  for at in 12..arity {
    for than in 12..arity {
      if is_bound(at, than) { bounds.push(no_larger(at, than)) }
    }
  }

  shuffles_with(arity, List.filled_by(12, at => Size(at)), bounds)
}

fn expect_cheap(title: Str, system: System) {
  if system.quick_answer(title, 10_000) is :cycle(_) { fail WrongVerdict { title } }
  :ok(_, _, peak) = Process.resource_usage() else panic("the peak memory can't be read")
  Console.print("{peak / 1_000_000} MB so far")
  if peak > most_bytes { fail TooLarge { title } }
}

fn main() {
  expect_cheap("30 arguments that all bound each other", bounded(30, (_, _) => true))
  expect_cheap("100 with two bounds each", bounded(100, (at, than) => at <= than <= at + 1))
  expect_cheap("70 that are sorted", bounded(70, (at, than) => at <= than))
}
