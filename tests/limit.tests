import sizechange { Answer, Call, InvalidCall, Limit, check, check_within, no_larger, smaller }
import ./systems { self_call, shuffle, verdict_without_search }

fn shuffle_within(arity: Size, limit: Limit) -> Answer<Int, Int> {
  check_within(Map.of_pairs([(0, arity)]), shuffle(arity), limit)
}

test "a search that would use up the memory gives up" {
  expect shuffle_within(each(12, 30), limit: 10_000) is :gave_up
}

test "a small shuffle is given up on until it's accepted, and is accepted from then on" {
  answers = List.filled_by(200, limit => shuffle_within(4, limit))
  needed = answers.count(answer => answer is :gave_up)
  expect 0 < needed < answers.size
  expect answers[needed..].all(answer => answer is :decided(:terminates))
  expect shuffle_within(4, limit: 1_000_000) is :decided(:terminates)
  expect shuffle_within(4, limit: Int.max_value()) is :decided(:terminates)
}

test "a cycle that's found within a limit is the one that `check` finds" {
  arities: Map<Int, Size> = Map.of_pairs([(0, 2)])
  calls = [self_call(0, [smaller(0, than: 0)]), self_call(1, [smaller(1, than: 1)])]
  expect check(arities, calls) == :may_loop([calls[0], calls[1]])
  expect check_within(arities, calls, each(2, 1000)) == :decided(check(arities, calls))
  expect check_within(arities, calls, each(0, 1)) is :gave_up
}

test "the limit is exact, and is for the whole check and not each definition" {
  // A swap takes two compositions: one to swap back, and one to find that a third swap is no news.
  swaps = List.filled_by(5, name => Call {
    site: 0,
    caller: Int(name),
    callee: Int(name),
    changes: [no_larger(0, than: 1), smaller(1, than: 0)],
  })

  arities = Map.of(swaps, call => (call.caller, Size(2)))
  expect check_within(arities, swaps, 9) is :gave_up
  expect check_within(arities, swaps, 10) is :decided(:terminates)
}

test "calls that never come back need no search" {
  calls: List<Call<Int, Int>> = [
    Call { site: 0, caller: 0, callee: 1, changes: [] },
    Call { site: 1, caller: 1, callee: 2, changes: [] },
  ]

  expect verdict_without_search(Map.of([0, 1, 2], name => (name, Size(0))), calls) is :terminates
}

test "an invalid call is refused at any limit, even after a hard search" {
  arities: Map<Int, Size> = Map.of_pairs([(0, 12)])
  calls = shuffle(12) + [Call { site: 2, caller: 0, callee: 1, changes: [] }]
  expect check_within(arities, calls, each(0, 10_000)) fails InvalidCall {
    index: 2,
    problem: :unknown_callee,
  }
}
