// Large systems that several scripts and tests use.

import random { Rng }
import sizechange { Call, Change, no_larger, smaller }

pub const keeps_0 = no_larger(0, than: 0)
pub const shrinks_0 = smaller(0, than: 0)
pub const shrinks_1 = smaller(1, than: 1)

// Definitions are numbered from 0, and all have the same number of arguments. So are the sites.
pub data System {
  arity: Size,
  definitions: Size,
  calls: List<Call<Int, Int>> = [],
  // Whether every definition can reach every other.
  is_one_group: Bool = true,
}

pub fn System.add(edit self, caller: Int, callee: Int, take changes: List<Change>) {
  @calls.push(Call { site: @calls.size, caller, callee, changes })
}

pub fn System.arities(self) -> Map<Int, Size> {
  Map.of_pairs(List.filled_by(@definitions, name => (Int(name), @arity)))
}

// Lists the calls in one of several orders. Each keeps its site.
pub fn System.reorder(edit self, edit rng: Rng) {
  if rng.below(2) == 0 { @calls.reverse() }
  match rng.below(4) {
    0 => rng.shuffle(edit @calls)
    1 => @calls.sort_by(call => call.caller < call.callee)
    else => {}
  }
}

// Returns the changes of two calls that put `count` arguments in every order, which is the
// exponential case. One rotates them, and the other swaps the first two. `moved(at, source)` gives
// the change for the argument that goes from `source` to `at`.
pub fn rotation_and_swap(
  count: Size,
  moved: fn(Size, Size) -> Change,
) -> (List<Change>, List<Change>) {
  rotates = List.filled_by(count, at => moved(at, (at + 1) % count))
  swaps = List.filled_by(count, at => moved(at, if at < 2 { 1 - at } else { at }))
  (rotates, swaps)
}

// Makes two of each argument, which swap places unless a call goes to a later definition. The
// verdict is the same, but no one argument is a measure, so it takes the full search.
pub fn crossed(plain: System) -> System {
  var system = System { ..plain, arity: 2 * plain.arity, calls: [] }
  for call in plain.calls {
    var changes = List<Change>()
    for change in call.changes {
      for twin in 0..2 {
        changes.push(Change {
          callee_argument: 2 * change.callee_argument + twin,
          relation: change.relation,
          caller_argument: 2 * change.caller_argument
            + if call.callee > call.caller { twin } else { 1 - twin },
        })
      }
    }

    system.add(call.caller, call.callee, changes)
  }

  system
}

// Argument 0 is usually kept, so there's often a measure, and the other changes obscure it.
pub fn random_changes(edit rng: Rng, arity: Size) -> List<Change> {
  var changes = List.filled_by(1 + rng.below(2 * arity), _ => {
    (position, than) = (rng.below(arity), rng.below(arity))
    if than != position and rng.below(2) == 0 {
      smaller(position, than)
    } else {
      no_larger(position, than)
    }
  })

  if rng.below(4) > 0 { changes.push(no_larger(0, than: 0)) }
  changes
}
