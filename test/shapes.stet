// Large systems that several scripts and tests use.

import random { Rng }
import sizechange { Call, Change, no_larger, smaller }

// Definitions are numbered from 0, and all have the same number of arguments. So are the sites.
pub data System {
  arity: Size,
  definitions: Size,
  calls: List<Call<Int, Int>> = [],
  // Whether every definition can reach every other.
  is_one_group: Bool = true,
}

pub fn System.add(edit self, caller: Int, callee: Int, take changes: List<Change>) {
  @calls.push(Call { site: @calls.size, caller, callee, changes })
}

pub fn System.arities(self) -> Map<Int, Size> {
  Map.of_pairs(List.filled_by(@definitions, name => (Int(name), @arity)))
}

// Lists the calls in one of several orders. Each keeps its site.
pub fn System.reorder(edit self, edit rng: Rng) {
  if rng.below(2) == 0 { @calls.reverse() }
  match rng.below(4) {
    0 => rng.shuffle(edit @calls)
    1 => @calls.sort_by(call => call.caller < call.callee)
    else => {}
  }
}

// Each definition calls the next with `out`, which calls it back with `back`.
pub fn row_of(definitions: Size, arity: Size, out: [Change], back: [Change]) -> System {
  var system = System { arity, definitions }
  for name in 1..definitions {
    system.add(name - 1, name, out)
    system.add(name, name - 1, back)
  }

  system
}

// Definition 0 calls each of the others with `out`, which calls it back with `back`.
pub fn dispatcher_of(definitions: Size, arity: Size, out: [Change], back: [Change]) -> System {
  var system = System { arity, definitions }
  for name in 1..definitions {
    system.add(0, name, out)
    system.add(name, 0, back)
  }

  system
}

// One call turns several dials of arguments, and shrinks argument 0. Another loses that, and
// shrinks each dial that isn't at its last step. A cycle has to repeat the first until they all
// are.
pub fn dials(sizes: [Size]) -> System {
  var turns: List<Change> = [smaller(0, than: 0)], resets = List<Change>(), first = 1
  for size in sizes {
    for step in 0..size {
      turns.push(no_larger(first + (step + 1) % size, than: first + step))
      resets.push(no_larger(first, than: first + step))
      if step < size - 1 { resets.push(smaller(first, than: first + step)) }
    }

    first += size
  }

  var system = System { arity: first, definitions: 1 }
  system.add(0, 0, turns)
  system.add(0, 0, resets)
  system
}

// Returns the changes of two calls that put `count` arguments in every order, which is the
// exponential case. One rotates them, and the other swaps the first two. `moved(at, source)` gives
// the change for the argument that goes from `source` to `at`.
pub fn rotation_and_swap(
  count: Size,
  moved: fn(Size, Size) -> Change,
) -> (List<Change>, List<Change>) {
  rotates = List.filled_by(count, at => moved(at, (at + 1) % count))
  swaps = List.filled_by(count, at => moved(at, if at < 2 { 1 - at } else { at }))
  (rotates, swaps)
}
