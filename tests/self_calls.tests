// A call that could repeat forever alone is the whole cycle, whatever else is in the list.

import sizechange { Call, no_larger, smaller }
import ./systems { self_call, shuffle, verdict_without_search }

test "a plain loop doesn't wait for a slow search, wherever it's listed" {
  spin = Call { site: 2, caller: 1, callee: 1, changes: [no_larger(0, than: 0)] }
  var calls = shuffle(12)
  calls.insert(each(0..3), spin)
  arities: Map<Int, Size> = Map.of_pairs([(0, 12), (1, 1)])
  expect verdict_without_search(arities, calls) == :may_loop([spin])
}

test "of several calls that loop alone, the first is the cycle" {
  calls = [
    self_call(0, [no_larger(0, than: 1), smaller(1, than: 0)]),
    self_call(1, [smaller(0, than: 1)]),
    self_call(2, []),
  ]

  arities: Map<Int, Size> = Map.of_pairs([(0, 2)])
  expect verdict_without_search(arities, calls) == :may_loop([calls[1]])
}

test "of a change that's stated both ways, the strict one counts" {
  calls = [self_call(0, [no_larger(0, than: 0), smaller(0, than: 0), no_larger(0, than: 0)])]
  expect verdict_without_search(Map.of_pairs([(0, Size(2))]), calls) is :terminates
}

test "a cycle's call has its changes just as they were stated" {
  keeps = no_larger(1, than: 1)
  repeats = self_call(0, [keeps, smaller(0, than: 1), keeps, no_larger(0, than: 1)])
  expect verdict_without_search(Map.of_pairs([(0, Size(2))]), [repeats]) == :may_loop([repeats])
}
