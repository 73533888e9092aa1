// Systems with many arguments that a user could well have. A search through every combination of
// their calls would run into a test's time limit.

import sizechange { Call, Change, check, no_larger, smaller }

// A rule that uses up some of one argument, may raise another, and leaves the rest alone.
fn rule(arity: Size, used: Size, raised: Size) -> List<Change> {
  List
    .filled_by(arity, at => if at == used { smaller(at, at) } else { no_larger(at, at) })
    .filter(change => change.callee_argument != raised)
}

test "thirty rules that each turn their own input into their own output are accepted" {
  calls = List.filled_by(30, site => {
    Call { site, caller: 0, callee: 0, changes: rule(60, used: 2 * site, raised: 2 * site + 1) }
  })

  expect check(Map.of_pairs([(0, Size(60))]), calls) is :terminates
}
