import sizechange {
  Change, Group, InvalidCall, Limit, check, check_within, no_larger, report_on, smaller,
}
import ./named { Named, call, declared }
import ./systems { shuffle }

const shrinks: List<Change> = [smaller(0, than: 0)]
const keeps: List<Change> = [no_larger(0, than: 0)]

fn described(group: Group<Text, Text>) -> Text {
  answer: Text = match group.own_answer {
    :accepted => "accepted"
    :cycle(cycle) => "cycle {cycle.map(each => each.site).join(" ")}"
    :gave_up => "gave up"
  }

  blame: Text = if group.call_to_blame is some(blamed) { ", blames {blamed.site}" } else { "" }
  "{group.definitions.join(" ")}: {answer}, {group.standing.name}{blame}"
}

fn lines(arities: Map<Text, Size>, calls: [Named], limit: Limit? = none) -> List<Text> {
  report_on(arities, calls, limit).groups.map(described)
}

const spin_arities = declared("main even odd spin len unused", arity: 1)

const spin_calls: List<Named> = [
  call("A", "main", "even"),
  call("B", "even", "odd", shrinks),
  call("C", "odd", "even", shrinks),
  call("D", "main", "spin", shrinks),
  call("E", "spin", "spin", keeps),
  call("F", "len", "len", shrinks),
]

test "a loop marks its callers, and leaves the other definitions safe" {
  limit: Limit? = each(none, 0)
  expect lines(spin_arities, each(spin_calls, spin_calls.reversed()), limit) == [
    "even odd: accepted, safe",
    "spin: cycle E, may_loop",
    "main: accepted, may_loop, blames D",
    "len: accepted, safe",
    "unused: accepted, safe",
  ]
}

test "a definition's group is found by name, if it was declared" {
  report = report_on(spin_arities, spin_calls)
  expect report.group_of("odd") == report.groups[0]
  expect report.group_of("main")?.call_to_blame == spin_calls[3]
  expect report.group_of("undeclared") is none
}

test "with no definitions there are no groups" {
  report = report_on(declared("", arity: 1), List<Named>())
  expect report.groups.is_empty() and report.group_of("f") is none
}

test "a group with a cycle blames nothing, but one that gave up blames the loop that it calls" {
  arities: Map<Text, Size> = Map.of_pairs([("k", 2), ("h", 1)])
  calls = [
    call("P", "k", "k", shrinks),
    call("Q", "k", "k", [smaller(1, than: 1)]),
    call("R", "k", "h"),
    call("S", "h", "h", shrinks),
    call("T", "h", "h", keeps),
    call("U", "h", "h"),
  ]

  expect lines(arities, calls) == ["h: cycle T, may_loop", "k: cycle P Q, may_loop"]
  expect lines(arities, calls, 0) == ["h: cycle T, may_loop", "k: gave up, may_loop, blames R"]
}

test "a check stops at a call that loops alone, but a report searches the other groups too" {
  arities = declared("ping pong spin", arity: 1)
  calls = [
    call("A", "ping", "pong", keeps),
    call("B", "pong", "ping", keeps),
    call("C", "spin", "spin"),
  ]
  expect check(arities, calls) == :may_loop([calls[2]])
  expect check_within(arities, calls, 0) == :decided(:may_loop([calls[2]]))
  expect lines(arities, calls, 0) == ["ping pong: gave up, unknown", "spin: cycle C, may_loop"]
  expect lines(arities, calls, 1) == ["ping pong: cycle B A, may_loop", "spin: cycle C, may_loop"]
}

fn hard_arities() -> Map<Text, Size> {
  var arities = declared("top user hard ping pong len", arity: 1)
  arities["hard"] = 12
  arities
}

fn hard_calls() -> List<Named> {
  easy: List<Named> = [
    call("A", "top", "user"),
    call("B", "top", "pong"),
    call("C", "user", "hard"),
    call("D", "ping", "pong", keeps),
    call("E", "pong", "ping", keeps),
    call("F", "len", "len", shrinks),
  ]

  easy + shuffle(12).map(each => call("shuffle", "hard", "hard", each.changes))
}

// The line for ping and pong, with the cycle that `check` gives for those two alone.
fn ping_pong_line(calls: [Named]) -> Text {
  inner = calls.filter(each => each.site == "D" or each.site == "E")
  :may_loop(cycle) = check(declared("ping pong", arity: 1), inner) else panic("they were accepted")
  sites = cycle.map(each => each.site)
  expect sites.sorted() == ["D", "E"]
  "ping pong: cycle {sites.join(" ")}, may_loop"
}

test "a costly definition hides neither a loop nor a safe definition" {
  calls = each(hard_calls(), hard_calls().reversed())
  expect lines(hard_arities(), calls, 10_000) == [
    "hard: gave up, unknown",
    "user: accepted, unknown, blames C",
    ping_pong_line(calls),
    "top: accepted, may_loop, blames B",
    "len: accepted, safe",
  ]
}

test "a loop is passed on through a group that gave up" {
  calls = hard_calls() + [call("G", "hard", "ping")]
  expect lines(hard_arities(), calls, 10_000) == [
    ping_pong_line(calls),
    "hard: gave up, may_loop, blames G",
    "user: accepted, may_loop, blames C",
    "top: accepted, may_loop, blames A",
    "len: accepted, safe",
  ]
}

test "each group has the whole limit, and nothing that another left unused" {
  names = List.filled_by(5001, at => "f{at}")
  arities = Map.of(names, name => (name, Size(2)))
  calls = names.map(name => call(name, name, name, [no_larger(0, than: 1), smaller(1, than: 0)]))
  for limit in [2, 10_000] {
    expect lines(arities, calls, limit) == names.map(name => "{name}: accepted, safe")
  }

  expect lines(arities, calls, 1) == names.map(name => "{name}: gave up, unknown")
  expect check_within(arities, calls, 10_000) is :gave_up
}

test "the call to blame is the first in the list, from any of the group's definitions" {
  arities = declared("f g mid spin", arity: 1)
  calls = [
    call("A", "f", "g", shrinks),
    call("B", "g", "f", shrinks),
    call("X", "g", "mid"),
    call("Y", "f", "spin"),
    call("Z", "mid", "spin"),
    call("E", "spin", "spin", keeps),
  ]

  callees: List<Text> = ["spin: cycle E, may_loop", "mid: accepted, may_loop, blames Z"]
  expect lines(arities, calls) == callees + ["f g: accepted, may_loop, blames X"]
  expect lines(arities, calls.reversed()) == callees + ["f g: accepted, may_loop, blames Y"]
}

test "an invalid call is refused by its position in the whole list, before any search" {
  calls = hard_calls() + [call("G", "top", "len", [smaller(1, than: 0)])]
  limit: Limit? = each(none, 0)
  expect report_on(hard_arities(), calls, limit) fails InvalidCall {
    index: 8,
    problem: :unknown_callee_argument(1),
  }
}
