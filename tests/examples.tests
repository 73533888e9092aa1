// Most of these definitions are the examples in Lee, Jones and Ben-Amram's paper.

import sizechange { Call, InvalidCall, Problem, check, check_within, no_larger, report_on, smaller }
import ./named { Named, call }

fn arities(pairs: [(Str, Size)]) -> Map<Text, Size> { Map.of(pairs, pair => (copy pair.0, pair.1)) }

test "with no calls there's nothing to repeat" {
  expect check(arities([]), List<Named>()) is :terminates
}

test "calls that never come back need no descent" {
  calls = [call("A", "f", "g", []), call("B", "g", "h", []), call("C", "f", "h", [])]
  expect check(arities([("f", 0), ("g", 0), ("h", 0)]), calls) is :terminates
}

test "Ackermann's function descends in lexicographic order" {
  calls = [
    call("A", "ack", "ack", [smaller(0, than: 0)]),
    call("B", "ack", "ack", [no_larger(0, than: 0), smaller(1, than: 1)]),
  ]

  expect check(arities([("ack", 2)]), calls) is :terminates
}

test "one descent is enough for a cycle through several definitions" {
  calls = [
    call("A", "f", "g", [smaller(0, than: 0), no_larger(1, than: 1), no_larger(2, than: 0)]),
    call("B", "g", "f", [no_larger(0, than: 0)]),
  ]

  expect check(arities([("f", 2), ("g", 3)]), calls) is :terminates
}

test "arguments may swap places" {
  calls = [
    call("A", "p", "p", [no_larger(0, than: 0), smaller(1, than: 2), no_larger(2, than: 1)]),
    call("B", "p", "p", [no_larger(0, than: 2), smaller(1, than: 1), no_larger(2, than: 0)]),
  ]

  expect check(arities([("p", 3)]), calls) is :terminates
}

test "arguments may swap places and be dropped" {
  calls = [
    call("A", "f", "f", [no_larger(0, than: 1), smaller(1, than: 1)]),
    call("B", "f", "f", [no_larger(0, than: 1), smaller(1, than: 0)]),
  ]

  expect check(arities([("f", 2)]), calls) is :terminates
}

test "a swap alone is no descent" {
  swaps = call("A", "f", "f", [no_larger(0, than: 1), no_larger(1, than: 0)])
  expect check(arities([("f", 2)]), [swaps]) == :may_loop([swaps])
}

test "a smaller value that's never used again is no descent" {
  drops = call("A", "f", "f", [no_larger(0, than: 0), smaller(1, than: 0)])
  expect check(arities([("f", 2)]), [drops]) == :may_loop([drops])
}

test "a loop is found beside definitions that are fine, even if nothing calls it" {
  calls = [
    call("A", "f", "f", [smaller(0, than: 0)]),
    call("B", "g", "g", []),
    call("C", "g", "f", []),
  ]
  expect check(arities([("f", 1), ("g", 0)]), calls) == :may_loop([calls[1]])
}

test "calls that share a site are kept apart" {
  calls = [call("A", "f", "f", [smaller(0, than: 0)]), call("A", "f", "f", [no_larger(0, than: 0)])]
  expect check(arities([("f", 1)]), calls) == :may_loop([calls[1]])
}

test "an argument's position costs nothing, however large it is" {
  last = (1 << 56) - 1
  swaps = call("A", "f", "f", [smaller(0, than: last), no_larger(last, than: 0)])
  expect check(arities([("f", last + 1)]), [swaps]) is :terminates
}

type Rule = restock | reorder
data Place { file: Text, line: Int }

test "names and sites can be the caller's own types" {
  site = Place { file: "stock.rules", line: 3 }
  repeats = Call { site, caller: Rule.reorder, callee: Rule.reorder, changes: [] }
  rules = Map.of(Rule.all, rule => (rule, Size(1)))
  expect check(rules, [repeats]) == :may_loop([repeats])
}

type Nested = top | inside(List<Nested>)

test "a name may be a tree, and a site needn't be equal to itself" {
  (outer, inner) = (Nested.top, Nested.inside([Nested.top]))
  calls: List<Call<Nested, F64>> = [
    Call { site: 0.0 / 0.0, caller: outer, callee: inner, changes: [] },
    Call { site: 0.0 / 0.0, caller: inner, callee: inner, changes: [] },
  ]

  verdict = check(Map.of([outer, inner], name => (name, Size(0))), calls)
  expect verdict is :may_loop([only]) and only.caller == inner and only.site.is_nan()
}

test "a misspelled definition is refused, and the first one is reported" {
  known = arities([("even", 1)])
  (to_typo, from_typo) = (call("A", "even", "evne", []), call("B", "evne", "even", []))
  expect check(known, [to_typo, from_typo]) fails InvalidCall { index: 0, problem: :unknown_callee }
  expect check(known, [from_typo, to_typo]) fails InvalidCall { index: 0, problem: :unknown_caller }
}

test "an argument that a definition doesn't have is refused, even after a loop" {
  known = arities([("f", 1), ("g", 2)])
  loops = call("A", "f", "f", [])
  expect check(known, [call("B", "f", "g", [smaller(1, than: 0)])]) is :terminates
  expect check(known, [loops, call("B", "f", "g", [smaller(2, than: 0)])]) fails InvalidCall {
    index: 1,
    problem: :unknown_callee_argument(2),
  }

  expect check(known, [loops, call("B", "f", "g", [smaller(0, than: 1)])]) fails InvalidCall {
    index: 1,
    problem: :unknown_caller_argument(1),
  }
}

fn expect_refused(take only: Named, problem: Problem) {
  (known, calls) = (arities([("f", 1)]), [only])
  expect check(known, calls) fails InvalidCall { index: 0, problem }
  expect check_within(known, calls, each(0, 10_000)) fails InvalidCall { index: 0, problem }
  expect report_on(known, calls) fails InvalidCall { index: 0, problem }
}

test "of a call's mistakes, the caller's comes first, and so does an earlier change's" {
  expect_refused(call("A", "g", "h", [smaller(7, than: 8)]), :unknown_caller)
  expect_refused(call("A", "f", "f", [smaller(7, than: 8)]), :unknown_caller_argument(8))
  expect_refused(
    call("A", "f", "f", [smaller(7, than: 0), smaller(0, than: 8)]),
    :unknown_callee_argument(7),
  )
}

fn message(problem: Problem) -> Text { "{InvalidCall { index: 4, problem }}" }

test "a refusal says where the mistake is" {
  expect message(:unknown_caller) == "call 4's caller isn't defined"
  expect message(:unknown_callee) == "call 4's callee isn't defined"
  expect message(:unknown_caller_argument(1)) == "call 4's caller has no argument 1"
  expect message(:unknown_callee_argument(2)) == "call 4's callee has no argument 2"
}
