// A cycle has no detour that it could do without.

import sizechange { Limit, check, check_within, no_larger, report_on, smaller }
import ./named { Named, call, declared }

const shrinks_0 = smaller(0, than: 0)
const shrinks_1 = smaller(1, than: 1)
const keeps_0 = no_larger(0, than: 0)
const keeps_1 = no_larger(1, than: 1)

// Returns the sites of the cycle, which has to be the same with a limit and in a report.
fn cycle_of(arities: Map<Text, Size>, calls: [Named]) -> Text {
  :may_loop(cycle) = check(arities, calls) else panic("they were accepted")
  expect check_within(arities, calls, 10_000) == :decided(:may_loop(cycle))
  limit: Limit? = each(none, 10_000)
  expect report_on(arities, calls, limit).groups[0].own_answer == :cycle(cycle)
  cycle.map(each => each.site).join(" ")
}

const eval_calls: List<Named> = [
  call("A", "eval", "eval", [shrinks_0]),
  call("B", "eval", "apply", [shrinks_1]),
  call("C", "apply", "eval", [shrinks_0]),
]

test "a call from a definition to itself is left out" {
  expect cycle_of(declared("eval apply", arity: 2), eval_calls) == "B C"
}

test "a detour of several calls is left out" {
  calls = [
    call("A", "block", "stmt", [keeps_1]),
    call("B", "stmt", "block", [shrinks_0, keeps_1]),
    call("C", "stmt", "expr", [shrinks_0]),
    call("D", "expr", "stmt", [shrinks_0]),
  ]

  expect cycle_of(declared("block stmt expr", arity: 2), calls) == "B A"
}

test "two separate detours are both left out" {
  calls = [
    call("A", "f", "f", [shrinks_1]),
    call("B", "h", "g", [keeps_1]),
    call("C", "g", "g", [shrinks_0]),
    call("D", "f", "h", [shrinks_0]),
    call("E", "g", "f", [keeps_0, keeps_1]),
  ]

  expect cycle_of(declared("f g h", arity: 2), calls) == "E D B"
}

test "a detour may run over the end of the list" {
  calls = [
    call("A", "f", "g", [smaller(1, than: 0), smaller(2, than: 2)]),
    call("B", "g", "g", [smaller(1, than: 2), no_larger(2, than: 1)]),
    call("C", "g", "f", [shrinks_0, smaller(2, than: 1)]),
  ]

  expect cycle_of(declared("f g", arity: 3), calls) == "C A"
}

test "a detour may have detours of its own, and be most of the cycle" {
  calls = [
    call("A", "p", "q", [shrinks_1]),
    call("B", "s", "r", [keeps_1]),
    call("C", "r", "p", [shrinks_1]),
    call("D", "r", "s", [shrinks_0]),
    call("E", "q", "p", [keeps_0, keeps_1]),
    call("F", "p", "s", [shrinks_0, keeps_1]),
  ]

  expect cycle_of(declared("p q r s", arity: 2), calls) == "B D"
}

test "a report has the shorter cycle, and the same standings and blame" {
  calls = eval_calls + [call("D", "main", "eval", [])]
  limit: Limit? = each(none, 10_000)
  [callees, main] = report_on(declared("main eval apply", arity: 2), calls, limit).groups else {
    panic("there weren't two groups")
  }

  expect callees.definitions == ["eval", "apply"] and callees.own_answer == :cycle(calls[1..3])
  expect callees.standing is :may_loop and callees.call_to_blame is none
  expect main.definitions == ["main"] and main.own_answer is :accepted
  expect main.standing is :may_loop and main.call_to_blame == calls[3]
}

test "a cycle with no detour starts where the search did" {
  calls = [call("A", "ping", "pong", [keeps_0]), call("B", "pong", "ping", [keeps_0])]
  expect cycle_of(declared("ping pong", arity: 2), calls) == "B A"
}

test "calls that descend are still accepted" {
  var calls = eval_calls
  calls[1].changes.push(keeps_0)
  expect check(declared("eval apply", arity: 2), calls) is :terminates
  expect check_within(declared("eval apply", arity: 2), calls, 10_000) is :decided(:terminates)
}

test "a detour stays if the rest would descend without it" {
  calls = [
    call("A", "f", "f", [shrinks_1]),
    call("B", "f", "g", [shrinks_0]),
    call("C", "g", "f", [keeps_0]),
  ]

  expect cycle_of(declared("f g", arity: 2), calls) == "A B C"
}

test "two detours that could only go together both stay" {
  calls = [
    call("A", "f", "g", [keeps_1, smaller(2, than: 2)]),
    call("B", "g", "f", [smaller(0, than: 2), keeps_1, no_larger(2, than: 0)]),
    call("C", "f", "f", [smaller(0, than: 2), smaller(2, than: 0)]),
    call("D", "g", "g", [no_larger(0, than: 2), shrinks_1]),
  ]

  expect cycle_of(declared("f g", arity: 3), calls) == "D B C A"
  expect check(declared("f g", arity: 3), calls[..2]) is :may_loop(_)
}
