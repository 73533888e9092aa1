// Rules that follow from the claims on `check`, for any names and sites. Cite one in a proof of
// your own, and it's proved again for your types.

pub module

part checker/proofs/dickson, checker/proofs/infinite_chains

import ./meaning {
  Link, Run, State, Unbounded, always_shrinks, call_allows, fits, is_infinite_chain, is_run_of,
  makes,
}
import ./sizechange { Call, Change, check }

// If calls are accepted, no infinite chain of them exists. `chain` may be any function at all.
pub proof fn acceptance_rules_out_infinite_chains<Name: Key + Copy + Owned, Site: Copy + Owned>(
  arities: Map<Name, Size>,
  calls: [Call<Name, Site>],
  chain: fn(Int) -> Link,
) {
  require fits_in_memory(calls)
  claim if check(arities, calls) returns :terminates { not is_infinite_chain(calls, chain) }

  if is_infinite_chain(calls, chain) { infinite_chain_stops_shrinking(calls, chain) }
}

// The run that `check` promises of a returned cycle can be repeated into an infinite chain.
pub proof fn closed_run_is_infinite_chain<Name: Equal, Site>(
  cycle: [Call<Name, Site>],
  run: Run<Name>,
) {
  require run.is_closed(), makes(run, cycle)
  claim is_infinite_chain(cycle, at => link_of_repeated(run, at))
}

// Calls are accepted exactly when they always shrink something, so none are rejected needlessly.
pub proof fn verdict_is_exact<Name: Key + Copy + Owned, Site: Copy + Owned>(
  arities: Map<Name, Size>,
  calls: [Call<Name, Site>],
) {
  require fits_in_memory(calls)
  claim if check(arities, calls) returns verdict {
    (verdict is :terminates) == always_shrinks(calls)
  }
}

// The order of the calls doesn't change the verdict, and nor does listing one twice.
pub proof fn order_is_ignored<Name: Key + Copy + Owned, Site: Copy + Owned>(
  arities: Map<Name, Size>,
  calls: [Call<Name, Site>],
  reordered: [Call<Name, Site>],
) {
  require fits_in_memory(calls), fits_in_memory(reordered)
  require are_among(calls, reordered), are_among(reordered, calls)
  claim if check(arities, calls) returns first and check(arities, reordered) returns second {
    (first is :terminates) == (second is :terminates)
  }

  more_information_keeps_acceptance(arities, calls, reordered)

  // Each list says no less than the other, so the same holds the other way around.
  more_information_keeps_acceptance(arities, reordered, calls)
}

// Nor does their order change whether they're refused, since `check` takes any calls that fit.
pub proof fn refusal_ignores_order<Name: Key + Copy + Owned, Site: Copy + Owned>(
  arities: Map<Name, Size>,
  calls: [Call<Name, Site>],
  reordered: [Call<Name, Site>],
) {
  require fits_in_memory(calls), fits_in_memory(reordered)
  require are_among(calls, reordered), are_among(reordered, calls)
  claim if check(arities, calls) returns _ {
    every call in reordered { fits(arities, call) }
  }
}

// Accepted calls stay accepted if changes are added or made strict, or if calls are removed.
pub proof fn more_information_keeps_acceptance<Name: Key + Copy + Owned, Site: Copy + Owned>(
  arities: Map<Name, Size>,
  calls: [Call<Name, Site>],
  refined: [Call<Name, Site>],
) {
  require fits_in_memory(calls), fits_in_memory(refined)
  require every call in refined {
    any original in calls { says_no_less(call, original) }
  }

  claim if check(arities, calls) returns :terminates and check(arities, refined) returns verdict {
    verdict is :terminates
  }

  prove every run: Run<Name> {
    if is_run_of(refined, run) { is_run_of(calls, run) }
  }

  verdict_is_exact(arities, calls)
}

pub spec fn link_of_repeated<Name>(run: Run<Name>, at: Int) -> Link {
  require run.states.size >= 2

  call = at.floor_mod(run.states.size - 1)
  Link { call, sizes: run.states[call].sizes }
}

// A proof's lists may be any length, but those that `check` takes are real ones, which all pass
// this.
pub spec fn fits_in_memory<Name, Site>(calls: [Call<Name, Site>]) -> Bool { calls.size <= 1 << 48 }

// This doesn't use `==`, since a site may not have it, or may hold a NaN.
pub spec fn are_among<Name, Site>(calls: [Call<Name, Site>], others: [Call<Name, Site>]) -> Bool {
  every call in calls {
    any other in others { identical(call, other) }
  }
}

// `call` links the same definitions as `original`, and has each of its changes or the strict form.
pub spec fn says_no_less<Name: Equal, Site>(
  call: Call<Name, Site>,
  original: Call<Name, Site>,
) -> Bool {
  call.caller == original.caller
    and call.callee == original.callee
    and every change in original.changes {
      call.changes.has(change) or call.changes.has(Change { ..change, relation: :smaller })
    }
}
