// Rules that follow from the claims on `check` and `report_on`, for any names and sites. Cite one
// in a proof of your own, and it's proved again for your types.

pub module

part checker/proofs/dickson, checker/proofs/infinite_chains, checker/proofs/standings

import ./meaning {
  Link, Route, Run, State, Unbounded, always_shrinks, always_shrinks_at, always_shrinks_from,
  call_allows, can_reach, can_repeat_forever, fits, is_infinite_chain, is_right_report, is_run_of,
  makes, starts_from,
}
import ./sizechange { Call, Change, Report, check, report_on }

// If calls are accepted, no infinite chain of them exists. `chain` may be any function at all.
pub proof fn acceptance_rules_out_infinite_chains<Name: Key + Copy + Owned, Site: Copy + Owned>(
  arities: Map<Name, Size>,
  calls: [Call<Name, Site>],
  chain: fn(Int) -> Link,
) {
  require fits_in_memory(calls)
  claim if check(arities, calls) returns :terminates { not is_infinite_chain(calls, chain) }

  if is_infinite_chain(calls, chain) { infinite_chain_stops_shrinking(calls, chain) }
}

// The run that `check` promises of a returned cycle can be repeated into an infinite chain.
pub proof fn closed_run_is_infinite_chain<Name: Equal, Site>(
  cycle: [Call<Name, Site>],
  run: Run<Name>,
) {
  require run.is_closed(), makes(run, cycle)
  claim is_infinite_chain(cycle, at => link_of_repeated(run, at))
}

// Calls are accepted exactly when they always shrink something, so none are rejected needlessly.
pub proof fn verdict_is_exact<Name: Key + Copy + Owned, Site: Copy + Owned>(
  arities: Map<Name, Size>,
  calls: [Call<Name, Site>],
) {
  require fits_in_memory(calls)
  claim if check(arities, calls) returns verdict {
    (verdict is :terminates) == always_shrinks(calls)
  }
}

// The order of the calls doesn't change the verdict, and nor does listing one twice.
pub proof fn order_is_ignored<Name: Key + Copy + Owned, Site: Copy + Owned>(
  arities: Map<Name, Size>,
  calls: [Call<Name, Site>],
  reordered: [Call<Name, Site>],
) {
  require fits_in_memory(calls), fits_in_memory(reordered)
  require are_among(calls, reordered), are_among(reordered, calls)
  claim if check(arities, calls) returns first and check(arities, reordered) returns second {
    (first is :terminates) == (second is :terminates)
  }

  more_information_keeps_acceptance(arities, calls, reordered)

  // Each list says no less than the other, so the same holds the other way around.
  more_information_keeps_acceptance(arities, reordered, calls)
}

// Nor does their order change whether they're refused, since `check` takes any calls that fit.
pub proof fn refusal_ignores_order<Name: Key + Copy + Owned, Site: Copy + Owned>(
  arities: Map<Name, Size>,
  calls: [Call<Name, Site>],
  reordered: [Call<Name, Site>],
) {
  require fits_in_memory(calls), fits_in_memory(reordered)
  require are_among(calls, reordered), are_among(reordered, calls)
  claim if check(arities, calls) returns _ {
    every call in reordered { fits(arities, call) }
  }
}

// Accepted calls stay accepted if changes are added or made strict, or if calls are removed.
pub proof fn more_information_keeps_acceptance<Name: Key + Copy + Owned, Site: Copy + Owned>(
  arities: Map<Name, Size>,
  calls: [Call<Name, Site>],
  refined: [Call<Name, Site>],
) {
  require fits_in_memory(calls), fits_in_memory(refined)
  require every call in refined {
    any original in calls { says_no_less(call, original) }
  }

  claim if check(arities, calls) returns :terminates and check(arities, refined) returns verdict {
    verdict is :terminates
  }

  prove every run: Run<Name> {
    if is_run_of(refined, run) { is_run_of(calls, run) }
  }

  verdict_is_exact(arities, calls)
}

// Two definitions share a group exactly when each can reach the other.
pub proof fn groups_are_exact<Name: Key + Copy + Owned, Site: Copy + Owned>(
  arities: Map<Name, Size>,
  calls: [Call<Name, Site>],
  limit: sizechange.Limit?,
  first: Name,
  second: Name,
) {
  require fits_in_memory(calls), arities.has(first)
  claim if report_on(arities, calls, limit) returns report {
    (report.place_of(first) == report.place_of(second))
      == (can_reach(calls, first, second) and can_reach(calls, second, first))
  }

  if report_on(arities, calls, limit) returns report {
    reach_falls(arities, calls, report, first, second)
    reach_falls(arities, calls, report, second, first)
  }
}

// If a definition is reported safe, no infinite chain of calls starts from it.
pub proof fn safety_rules_out_infinite_chains<Name: Key + Copy + Owned, Site: Copy + Owned>(
  arities: Map<Name, Size>,
  calls: [Call<Name, Site>],
  limit: sizechange.Limit?,
  name: Name,
  chain: fn(Int) -> Link,
) {
  require fits_in_memory(calls), starts_from(calls, chain, name)
  claim if report_on(arities, calls, limit) returns report
      and report.group_of(name)?.standing == :safe {
    not is_infinite_chain(calls, chain)
  }

  standing_is_exact(arities, calls, limit, name)
  if is_infinite_chain(calls, chain) { infinite_chain_stops_shrinking(calls, chain) }
}

// If it may loop, calls lead from it to a reported cycle, which could repeat forever.
pub proof fn looping_leads_to_cycle<Name: Key + Copy + Owned, Site: Copy + Owned>(
  arities: Map<Name, Size>,
  calls: [Call<Name, Site>],
  limit: sizechange.Limit?,
  name: Name,
) {
  require fits_in_memory(calls)
  claim if report_on(arities, calls, limit) returns report
      and report.group_of(name)?.standing == :may_loop {
    any group in report.groups {
      group.own_answer is :cycle(cycle)
        and cycle.size > 0
        and can_reach(calls, name, cycle[0].caller)
        and are_among(cycle, calls)
        and can_repeat_forever(cycle)
    }
  }

  if report_on(arities, calls, limit) returns report {
    cycle_is_reached(arities, calls, report, name)
  }
}

// Unless it's unknown, a standing says whether all that the definition reaches always shrinks.
pub proof fn standing_is_exact<Name: Key + Copy + Owned, Site: Copy + Owned>(
  arities: Map<Name, Size>,
  calls: [Call<Name, Site>],
  limit: sizechange.Limit?,
  name: Name,
) {
  require fits_in_memory(calls)
  claim if report_on(arities, calls, limit) returns report
      and report.group_of(name) is some(group) {
    match group.standing {
      :safe => always_shrinks_from(calls, name)
      :may_loop => not always_shrinks_from(calls, name)
      :unknown => limit is not none
    }
  }

  if report_on(arities, calls, limit) returns report {
    standing_is_true(arities, calls, report, name)
  }
}

// A limit may turn a standing into unknown, but never into anything else.
pub proof fn limit_only_makes_unknown<Name: Key + Copy + Owned, Site: Copy + Owned>(
  arities: Map<Name, Size>,
  calls: [Call<Name, Site>],
  limit: sizechange.Limit,
  name: Name,
) {
  require fits_in_memory(calls)
  claim if report_on(arities, calls, limit) returns limited
      and report_on(arities, calls, none) returns full {
    standing = limited.group_of(name)?.standing
    standing == :unknown or standing == full.group_of(name)?.standing
  }

  standing_is_exact(arities, calls, limit, name)

  // The full report tells the same truth, and is never unknown.
  standing_is_exact(arities, calls, none, name)
}

// With no limit, the order of the calls changes no standing.
pub proof fn standing_ignores_order<Name: Key + Copy + Owned, Site: Copy + Owned>(
  arities: Map<Name, Size>,
  calls: [Call<Name, Site>],
  reordered: [Call<Name, Site>],
  name: Name,
) {
  require fits_in_memory(calls), fits_in_memory(reordered)
  require are_among(calls, reordered), are_among(reordered, calls)
  claim if report_on(arities, calls, none) returns first
      and report_on(arities, reordered, none) returns second {
    first.group_of(name)?.standing == second.group_of(name)?.standing
  }

  standing_is_exact(arities, calls, none, name)
  fewer_calls_shrink(calls, reordered, name)

  // Each list is among the other, so the same holds the other way around.
  standing_is_exact(arities, reordered, none, name)
  fewer_calls_shrink(reordered, calls, name)
}

// With no limit, all groups are safe exactly when `check` accepts the whole list.
pub proof fn all_safe_is_acceptance<Name: Key + Copy + Owned, Site: Copy + Owned>(
  arities: Map<Name, Size>,
  calls: [Call<Name, Site>],
) {
  require fits_in_memory(calls)
  claim if report_on(arities, calls, none) returns report
      and check(arities, calls) returns verdict {
    (verdict is :terminates) == every group in report.groups { group.standing is :safe }
  }

  verdict_is_exact(arities, calls)
  if report_on(arities, calls, none) returns report {
    all_safe_is_shrinking(arities, calls, report)
  }
}

pub spec fn link_of_repeated<Name>(run: Run<Name>, at: Int) -> Link {
  require run.states.size >= 2

  call = at.floor_mod(run.states.size - 1)
  Link { call, sizes: run.states[call].sizes }
}

// A proof's lists may be any length, but those that `check` takes are real ones, which all pass
// this.
pub spec fn fits_in_memory<Name, Site>(calls: [Call<Name, Site>]) -> Bool { calls.size <= 1 << 48 }

// This doesn't use `==`, since a site may not have it, or may hold a NaN.
pub spec fn are_among<Name, Site>(calls: [Call<Name, Site>], others: [Call<Name, Site>]) -> Bool {
  every call in calls {
    any other in others { identical(call, other) }
  }
}

// `call` links the same definitions as `original`, and has each of its changes or the strict form.
pub spec fn says_no_less<Name: Equal, Site>(
  call: Call<Name, Site>,
  original: Call<Name, Site>,
) -> Bool {
  call.caller == original.caller
    and call.callee == original.callee
    and every change in original.changes {
      call.changes.has(change) or call.changes.has(Change { ..change, relation: :smaller })
    }
}
