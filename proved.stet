// This file is only here for its proofs, of rules that follow from the claims on `check`.

import ./meaning { Run, always_shrinks, call_allows, can_repeat_forever, is_run_of, makes }
import ./sizechange { Call, Change, Verdict, check }

type Named = Call<Text, Text>

// Calls are accepted exactly when they always shrink something, so none are rejected needlessly.
pub proof fn verdict_is_exact(arities: Map<Text, Size>, calls: [Named]) {
  claim if check(arities, calls) returns verdict {
    (verdict is :terminates) == always_shrinks(calls)
  }
}

// The order of the calls doesn't change the verdict, and nor does listing one twice.
pub proof fn order_is_ignored(arities: Map<Text, Size>, calls: [Named], reordered: [Named]) {
  require every call in calls { reordered.has(call) }
  require every call in reordered { calls.has(call) }
  claim if check(arities, calls) returns first and check(arities, reordered) returns second {
    (first is :terminates) == (second is :terminates)
  }

  more_information_keeps_acceptance(arities, calls, reordered)
  more_information_keeps_acceptance(arities, reordered, calls)
}

// Accepted calls stay accepted if changes are added or made strict, or if calls are removed.
pub proof fn more_information_keeps_acceptance(
  arities: Map<Text, Size>,
  calls: [Named],
  refined: [Named],
) {
  require every call in refined {
    any original in calls { says_no_less(call, original) }
  }

  claim if check(arities, calls) returns :terminates and check(arities, refined) returns verdict {
    verdict is :terminates
  }

  prove every run: Run<Text> {
    if is_run_of(refined, run) { is_run_of(calls, run) }
  }

  verdict_is_exact(arities, calls)
}

// `call` links the same definitions as `original`, and has each of its changes or the strict form.
pub spec fn says_no_less(call: Named, original: Named) -> Bool {
  call.caller == original.caller
    and call.callee == original.callee
    and every change in original.changes {
      call.changes.has(change) or call.changes.has(Change { ..change, relation: :smaller })
    }
}

// A generic function is proved for the types that it's given, so this adds numbers to texts.
pub fn check_numbered(arities: Map<Int, Size>, calls: [Call<Int, Int>]) -> Verdict<Int, Int> {
  check(arities, calls)
}
