// Rules that follow from the claims on `check`, for any names and sites. Cite one in a proof of
// your own, and it's proved again for your types.

pub module

import ./meaning { Run, always_shrinks, is_run_of }
import ./sizechange { Call, Change, check }

// Calls are accepted exactly when they always shrink something, so none are rejected needlessly.
pub proof fn verdict_is_exact<Name: Key + Copy + Owned, Site: Copy + Owned>(
  arities: Map<Name, Size>,
  calls: [Call<Name, Site>],
) {
  require fits_in_memory(calls)
  claim if check(arities, calls) returns verdict {
    (verdict is :terminates) == always_shrinks(calls)
  }
}

// The order of the calls doesn't change the verdict, and nor does listing one twice.
pub proof fn order_is_ignored<Name: Key + Copy + Owned, Site: Copy + Owned>(
  arities: Map<Name, Size>,
  calls: [Call<Name, Site>],
  reordered: [Call<Name, Site>],
) {
  require fits_in_memory(calls), fits_in_memory(reordered)
  require are_among(calls, reordered), are_among(reordered, calls)
  claim if check(arities, calls) returns first and check(arities, reordered) returns second {
    (first is :terminates) == (second is :terminates)
  }

  more_information_keeps_acceptance(arities, calls, reordered)
  more_information_keeps_acceptance(arities, reordered, calls)
}

// Accepted calls stay accepted if changes are added or made strict, or if calls are removed.
pub proof fn more_information_keeps_acceptance<Name: Key + Copy + Owned, Site: Copy + Owned>(
  arities: Map<Name, Size>,
  calls: [Call<Name, Site>],
  refined: [Call<Name, Site>],
) {
  require fits_in_memory(calls), fits_in_memory(refined)
  require every call in refined {
    any original in calls { says_no_less(call, original) }
  }

  claim if check(arities, calls) returns :terminates and check(arities, refined) returns verdict {
    verdict is :terminates
  }

  prove every run: Run<Name> {
    if is_run_of(refined, run) { is_run_of(calls, run) }
  }

  verdict_is_exact(arities, calls)
}

// A proof's lists may be any length, but those that `check` takes are real ones, which all pass
// this.
pub spec fn fits_in_memory<Name, Site>(calls: [Call<Name, Site>]) -> Bool { calls.size <= 1 << 48 }

// This doesn't use `==`, since a site may not have it, or may hold a NaN.
pub spec fn are_among<Name, Site>(calls: [Call<Name, Site>], others: [Call<Name, Site>]) -> Bool {
  every call in calls {
    any other in others { identical(call, other) }
  }
}

// `call` links the same definitions as `original`, and has each of its changes or the strict form.
pub spec fn says_no_less<Name: Equal, Site>(
  call: Call<Name, Site>,
  original: Call<Name, Site>,
) -> Bool {
  call.caller == original.caller
    and call.callee == original.callee
    and every change in original.changes {
      call.changes.has(change) or call.changes.has(Change { ..change, relation: :smaller })
    }
}
