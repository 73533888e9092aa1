// Calls and checks that several files of tests use.

import random { Rng }
import sizechange { Call, Change, Verdict, check, check_within, no_larger, smaller }
import ../test/shapes { rotation_and_swap }
import ./textbook { Numbered }

// Returns the verdict at limit 0, after comparing it with that of `check`.
pub fn verdict_without_search(
  arities: Map<Int, Size>,
  calls: [Call<Int, Int>],
) -> Verdict<Int, Int> {
  :decided(verdict) = check_within(arities, calls, 0) else panic("it needed a search")
  expect check(arities, calls) == verdict
  verdict
}

// A call from definition 0 to itself.
pub fn self_call(site: Int, take changes: List<Change>) -> Call<Int, Int> {
  Call { site, caller: 0, callee: 0, changes }
}

// A rotation and a swap, which put the arguments in every order. Each lowers the sum of the sizes.
pub fn shuffle(arity: Size) -> List<Call<Int, Int>> {
  (rotates, swaps) = rotation_and_swap(arity, (at, source) => {
    if at == 0 { smaller(at, than: source) } else { no_larger(at, than: source) }
  })

  [self_call(0, rotates), self_call(1, swaps)]
}

// Definitions are known by their positions in `arities`.
pub data System { arities: List<Size>, calls: List<Numbered> }

pub fn System.declared(self) -> Map<Int, Size> {
  Map.of_pairs(List.filled_by(@arities.size, name => (Int(name), @arities[name])))
}

// Evenly random changes nearly always give a short cycle with no descent. So these calls mostly
// pass their arguments on in some order, which makes close cases common.
pub fn random_system(edit rng: Rng) -> System {
  usual_arity = 1 + rng.below(4)
  arities = List.filled_by(1 + rng.below(5), _ => {
    Size(if rng.below(6) == 0 { rng.below(5) } else { usual_arity })
  })

  calls = List.filled_by(1 + rng.below(arities.size + 3), site => {
    (caller, callee) = (Int(rng.below(arities.size)), Int(rng.below(arities.size)))
    Call {
      site: Int(site),
      caller,
      callee,
      changes: random_changes(edit rng, arities[caller], arities[callee]),
    }
  })

  System { arities, calls }
}

fn random_changes(edit rng: Rng, caller_arity: Size, callee_arity: Size) -> List<Change> {
  var sources = List.filled_by(caller_arity, position => Size(position)), changes = List<Change>()
  if rng.below(2) == 0 { rng.shuffle(edit sources) }
  for position, source in sources.first_items(callee_arity) {
    if rng.below(8) > 0 { changes.push(random_change(edit rng, position, source)) }
    if rng.below(6) == 0 {
      changes.push(random_change(edit rng, position, rng.below(caller_arity)))
    }
  }

  rng.shuffle(edit changes)
  changes
}

pub fn random_change(edit rng: Rng, position: Size, than: Size) -> Change {
  if rng.below(2) == 0 { smaller(position, than) } else { no_larger(position, than) }
}
