// Checks that recursive definitions always stop calling each other, by the size-change principle of
// Lee, Jones and Ben-Amram.

pub module

must not panic
must terminate

part report, checker/proofs/naming, checker/proofs/orders, checker/proofs/reporting

import ./checker/detours
import ./checker/edge { Edge, Pick }
import ./checker/lap { Lap }
import ./checker/partition { Partition }
import ./checker/paths
import ./checker/search
import ./checker/size_graph { SizeGraph }
import ./checker/survey { Finding }
import ./meaning {
  Order, Run, Sizes, State, always_shrinks, can_repeat_forever, fits, has_needless_detour,
  has_problem, is_first_to_loop_alone, is_lexicographic, is_right_refusal, is_right_report,
  is_right_verdict, obeys,
}

pub type Relation = smaller | no_larger

// Says how one of the callee's arguments compares with one of the caller's. Positions start at 0.
pub data Change { callee_argument: Size, relation: Relation, caller_argument: Size }

// The callee's argument at `position` is strictly smaller than the caller's at `than`.
pub fn smaller(position: Size, than: Size) -> Change {
  claim result.callee_argument == position and result.caller_argument == than
  claim every before: Sizes {
    every after: Sizes {
      obeys([result], before, after) == (after.at(position) < before.at(than))
    }
  }

  Change { callee_argument: position, relation: :smaller, caller_argument: than }
}

// The callee's argument at `position` is no larger than the caller's at `than`.
pub fn no_larger(position: Size, than: Size) -> Change {
  claim result.callee_argument == position and result.caller_argument == than
  claim every before: Sizes {
    every after: Sizes {
      obeys([result], before, after) == (after.at(position) <= before.at(than))
    }
  }

  Change { callee_argument: position, relation: :no_larger, caller_argument: than }
}

// A call that one definition may make to another, or to itself. `Name` and `Site` are your own
// identifiers. Nothing is assumed about a pair of arguments that `changes` doesn't mention.
pub data Call<Name, Site> { site: Site, caller: Name, callee: Name, changes: List<Change> }

pub type Verdict<Name, Site> =
  // No infinite chain of calls exists, if the changes are true and values can't shrink forever.
  | terminates
  // Each of these calls leads to the next, and the last leads to the first. Nothing that was stated
  // stops them from repeating forever, though the real program may still terminate. Any detour
  // that they could do without has been left out.
  | may_loop(List<Call<Name, Site>>)

// How many times two size-change graphs may be composed, in the search for a verdict.
pub type Limit = Int where it >= 0

pub type Answer<Name, Site> =
  // The verdict that `check` gives.
  | decided(Verdict<Name, Site>)
  // The limit was too low to tell whether the calls stop.
  | gave_up

// The call at `index` in your list names something that doesn't exist.
pub data InvalidCall { index: Size, problem: Problem }

pub type Problem =
  | unknown_caller
  | unknown_callee
  | unknown_caller_argument(position: Size)
  | unknown_callee_argument(position: Size)

pub InvalidCall is Shown {
  fn text(self) -> LogLine {
    match @problem {
      :unknown_caller => "call {@index}'s caller isn't defined"
      :unknown_callee => "call {@index}'s callee isn't defined"
      :unknown_caller_argument(position) => "call {@index}'s caller has no argument {position}"
      :unknown_callee_argument(position) => "call {@index}'s callee has no argument {position}"
    }
  }
}

// Decides whether these calls always stop. `arities` has each definition's number of arguments. It
// fails for the first call that doesn't fit them.
pub fn check<Name: Key + Copy + Owned, Site: Copy + Owned>(
  arities: Map<Name, Size>,
  calls: [Call<Name, Site>],
) -> Verdict<Name, Site> fails InvalidCall {
  claim terminates
  claim never panics

  // It gives a verdict exactly when every call fits.
  claim succeeds == every call in calls { fits(arities, call) }

  // A refusal names the first call that doesn't fit, and something that's really wrong with it.
  claim if fails InvalidCall { index, problem } {
    index < calls.size
      and has_problem(arities, calls[index], problem)
      and every call in calls[..index] { fits(arities, call) }
  }

  // Accepted calls never come back to a definition without shrinking one of its arguments.
  claim if succeeds and result is :terminates { always_shrinks(calls) }

  // A cycle is made of the given calls, and could repeat forever for all that they say.
  claim if succeeds and result is :may_loop(cycle) {
    can_repeat_forever(cycle) and every call in cycle {
      any given in calls { identical(call, given) }
    }
  }

  // It couldn't do without any of its detours.
  claim if succeeds and result is :may_loop(cycle) { not has_needless_detour(cycle) }

  // The first call that could repeat forever alone is the whole cycle.
  claim every at, call in calls {
    if succeeds and is_first_to_loop_alone(calls, at) {
      result is :may_loop([only]) and identical(only, call)
    }
  }

  // Calls that descend in lexicographic order are accepted.
  claim if succeeds and is_lexicographic(calls) { result is :terminates }

  edges = edges_of(arities, calls)
  found = search.find_cycle(edges)
  verdict = verdict_of(calls, found)
  proof verdict_is_right(arities, calls, edges, found, verdict)
  verdict
}

// Like `check`, but it gives up if reaching a verdict would compose size-change graphs more than
// `limit` times. Leaving out a cycle's detours doesn't count. Its time and memory are polynomial in
// the limit and the size of the input.
pub fn check_within<Name: Key + Copy + Owned, Site: Copy + Owned>(
  arities: Map<Name, Size>,
  calls: [Call<Name, Site>],
  limit: Limit,
) -> Answer<Name, Site> fails InvalidCall {
  claim terminates
  claim never panics

  // The limit changes no refusal, and a verdict means all that one from `check` does.
  claim succeeds == every call in calls { fits(arities, call) }
  claim if fails InvalidCall { index, problem } { is_right_refusal(arities, calls, index, problem) }
  claim if succeeds and result is :decided(verdict) { is_right_verdict(calls, verdict) }

  // A call that could repeat forever alone is found at any limit, and so is a lexicographic order.
  claim if succeeds and any call in calls { can_repeat_forever([call]) } { result is :decided(_) }
  claim if succeeds and is_lexicographic(calls) { result is :decided(:terminates) }

  edges = edges_of(arities, calls)
  found = search.find_cycle_within(edges, limit) catch _ { return :gave_up }
  verdict = verdict_of(calls, found)
  proof verdict_is_right(arities, calls, edges, found, verdict)
  :decided(verdict)
}

fn verdict_of<Name: Copy + Owned, Site: Copy + Owned>(
  calls: [Call<Name, Site>],
  found: List<Size>?,
) -> Verdict<Name, Site> {
  claim is_verdict_of(calls, found, result)

  cycle_ids = found else return :terminates

  // It's proved that every id has a call. A library that imports this one can't use that proof, so
  // `calls[id]` would leave a guard that stops its release.
  :may_loop(cycle_ids.filter_map(id => calls.get(id)))
}

fn edges_of<Name: Key, Site>(arities: Map<Name, Size>, calls: [Call<Name, Site>]) -> List<Edge>
    fails InvalidCall {
  claim succeeds == every call in calls { fits(arities, call) }
  claim if fails InvalidCall { index, problem } { is_right_refusal(arities, calls, index, problem) }
  claim if succeeds {
    are_edges_of(arities, calls, result) and loop_alike(calls, result)
  }

  claim if succeeds and is_lexicographic(calls) { edge.always_has_measure(result) }

  ids = List.filled_by(calls.size, id => Size(id))
  edges = ids.map(id => edge_of(arities, calls[id], id))
  proof edges_loop_alike(arities, calls, edges)
  proof order_gives_measures(arities, calls, edges)
  edges
}

// A definition's number is its position in `arities`.
fn edge_of<Name: Key, Site>(arities: Map<Name, Size>, call: Call<Name, Site>, index: Size) -> Edge
    fails InvalidCall {
  claim succeeds == fits(arities, call)
  claim if succeeds { is_edge_of(arities, call, result) }
  claim if succeeds { size_graph.says_all(result.graph.changes, call.changes) }
  claim if fails InvalidCall { index: reported, problem } {
    reported == index and has_problem(arities, call, problem)
  }

  caller = arities.position(call.caller) else fail InvalidCall { index, problem: :unknown_caller }
  callee = arities.position(call.callee) else fail InvalidCall { index, problem: :unknown_callee }
  for change in call.changes {
    if change.caller_argument >= arities.value_at(caller) {
      fail InvalidCall { index, problem: :unknown_caller_argument(change.caller_argument) }
    }

    if change.callee_argument >= arities.value_at(callee) {
      fail InvalidCall { index, problem: :unknown_callee_argument(change.callee_argument) }
    }
  }

  Edge { caller, callee, graph: SizeGraph.of(call.changes) }
}
