// Calls and checks that several files of tests use.

import sizechange { Call, Change, Verdict, check, check_within, no_larger, smaller }

// Returns the verdict at limit 0, after comparing it with that of `check`.
pub fn verdict_without_search(
  arities: Map<Int, Size>,
  calls: [Call<Int, Int>],
) -> Verdict<Int, Int> {
  :decided(verdict) = check_within(arities, calls, 0) else panic("it needed a search")
  expect check(arities, calls) == verdict
  verdict
}

// A call from definition 0 to itself.
pub fn self_call(site: Int, take changes: List<Change>) -> Call<Int, Int> {
  Call { site, caller: 0, callee: 0, changes }
}

// A rotation and a swap, which put the arguments in every order. Each lowers the sum of the sizes.
pub fn shuffle(arity: Size) -> List<Call<Int, Int>> {
  var rotates = List.filled_by(arity, at => no_larger(at, than: (at + 1) % arity))
  var swaps = List.filled_by(arity, at => no_larger(at, than: if at == 1 { 0 } else { at }))
  rotates[0] = smaller(0, than: 1)
  swaps[0] = smaller(0, than: 1)
  [self_call(0, rotates), self_call(1, swaps)]
}
