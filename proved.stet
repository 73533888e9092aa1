// Stet proves generic code for the types that it's given. This file gives the checks, the report
// and the laws each kind of identifier that a user is likely to have.
//
// The claims that count compositions are here too. `SizeGraph.then` makes them all, and those of
// the search for a verdict go through `closure.compose`. These claims can't be on the generic
// functions, since an unknown type's own code might run a check of its own.

import ./checker/budget { Budget }
import ./checker/closure
import ./checker/detours
import ./checker/size_graph { SizeGraph }
import ./laws
import ./meaning { Link, can_repeat_forever, is_infinite_chain, is_lexicographic }
import ./sizechange {
  Answer, Call, Limit, Report, Standing, Verdict, check, check_within, report_on,
}

// A name with a record, a variant, a list and an optional in it.
pub data Path { modules: List<Text>, item: Item, instance: Int? }
pub type Item = function(Text) | lambda(u32) | top_level

// A site that can't be a key, and may not even be equal to itself.
pub data Place { file: Text, span: (Int, Int), weight: F64, notes: Map<Text, Text> }

pub spec fn needs_no_search<Name: Key, Site>(calls: [Call<Name, Site>]) -> Bool {
  is_lexicographic(calls) or any call in calls { can_repeat_forever([call]) }
}

pub fn check_texts(arities: Map<Text, Size>, calls: [Call<Text, Text>]) -> Verdict<Text, Text> {
  claim if needs_no_search(calls) { SizeGraph.then never called }

  check_with_laws(arities, calls)
}

pub fn check_numbers(arities: Map<Int, Size>, calls: [Call<Int, Int>]) -> Verdict<Int, Int> {
  claim if needs_no_search(calls) { SizeGraph.then never called }

  check_with_laws(arities, calls)
}

pub fn check_records(arities: Map<Path, Size>, calls: [Call<Path, Place>]) -> Verdict<Path, Place> {
  claim if needs_no_search(calls) { SizeGraph.then never called }

  check_with_laws(arities, calls)
}

pub fn check_texts_within(
  arities: Map<Text, Size>,
  calls: [Call<Text, Text>],
  limit: Limit,
) -> Answer<Text, Text> {
  claim closure.compose.calls.size <= limit
  claim if fails or result is not :decided(:may_loop(_)) { SizeGraph.then.calls.size <= limit }
  claim never uses SizeGraph.then except [closure.compose, detours.leave_out]
  claim if Budget.spend failed { succeeds and result is :gave_up }

  check_within(arities, calls, limit)
}

pub fn check_numbers_within(
  arities: Map<Int, Size>,
  calls: [Call<Int, Int>],
  limit: Limit,
) -> Answer<Int, Int> {
  claim closure.compose.calls.size <= limit
  claim if fails or result is not :decided(:may_loop(_)) { SizeGraph.then.calls.size <= limit }
  claim never uses SizeGraph.then except [closure.compose, detours.leave_out]
  claim if Budget.spend failed { succeeds and result is :gave_up }

  check_within(arities, calls, limit)
}

pub fn check_records_within(
  arities: Map<Path, Size>,
  calls: [Call<Path, Place>],
  limit: Limit,
) -> Answer<Path, Place> {
  claim closure.compose.calls.size <= limit
  claim if fails or result is not :decided(:may_loop(_)) { SizeGraph.then.calls.size <= limit }
  claim never uses SizeGraph.then except [closure.compose, detours.leave_out]
  claim if Budget.spend failed { succeeds and result is :gave_up }

  check_within(arities, calls, limit)
}

pub fn report_on_texts(
  arities: Map<Text, Size>,
  calls: [Call<Text, Text>],
  limit: Limit?,
) -> Report<Text, Text> {
  claim if succeeds and limit is some(most) {
    closure.compose.calls.size <= most * result.groups.size
  }

  claim never uses SizeGraph.then except [closure.compose, detours.leave_out]

  report_with_laws(arities, calls, limit)
}

pub fn report_on_numbers(
  arities: Map<Int, Size>,
  calls: [Call<Int, Int>],
  limit: Limit?,
) -> Report<Int, Int> {
  claim if succeeds and limit is some(most) {
    closure.compose.calls.size <= most * result.groups.size
  }

  claim never uses SizeGraph.then except [closure.compose, detours.leave_out]

  report_with_laws(arities, calls, limit)
}

pub fn report_on_records(
  arities: Map<Path, Size>,
  calls: [Call<Path, Place>],
  limit: Limit?,
) -> Report<Path, Place> {
  claim if succeeds and limit is some(most) {
    closure.compose.calls.size <= most * result.groups.size
  }

  claim never uses SizeGraph.then except [closure.compose, detours.leave_out]

  report_with_laws(arities, calls, limit)
}

pub fn standing_of_text(report: Report<Text, Text>, name: Text) -> Standing? {
  report.group_of(name)?.standing
}

pub fn standing_of_number(report: Report<Int, Int>, name: Int) -> Standing? {
  report.group_of(name)?.standing
}

pub fn standing_of_record(report: Report<Path, Place>, name: Path) -> Standing? {
  report.group_of(name)?.standing
}

fn check_with_laws<Name: Key + Copy + Owned, Site: Copy + Owned>(
  arities: Map<Name, Size>,
  calls: [Call<Name, Site>],
) -> Verdict<Name, Site> {
  // Citing a law here has it proved for each of those types.
  proof {
    laws.verdict_is_exact(arities, calls)
    laws.order_is_ignored(arities, calls, calls)
    laws.refusal_ignores_order(arities, calls, calls)
    laws.more_information_keeps_acceptance(arities, calls, calls)
  }

  check(arities, calls)
}

fn report_with_laws<Name: Key + Copy + Owned, Site: Copy + Owned>(
  arities: Map<Name, Size>,
  calls: [Call<Name, Site>],
  limit: Limit?,
) -> Report<Name, Site> {
  // These are cited for the same reason, and any name will do.
  proof {
    laws.all_safe_is_acceptance(arities, calls)
    if arities.size > 0 {
      name = arities.key_at(0)
      laws.groups_are_exact(arities, calls, limit, name, name)
      laws.looping_leads_to_cycle(arities, calls, limit, name)
      laws.limit_only_makes_unknown(arities, calls, 0, name)
      laws.standing_ignores_order(arities, calls, calls, name)
    }
  }

  report_on(arities, calls, limit)
}

// Code can't be given a chain, so the laws about those are cited by lemmas.
pub proof fn accepted_texts_stop(
  arities: Map<Text, Size>,
  calls: [Call<Text, Text>],
  chain: fn(Int) -> Link,
) {
  require laws.fits_in_memory(calls)
  claim if check(arities, calls) returns :terminates { not is_infinite_chain(calls, chain) }

  laws.acceptance_rules_out_infinite_chains(arities, calls, chain)
}

pub proof fn accepted_numbers_stop(
  arities: Map<Int, Size>,
  calls: [Call<Int, Int>],
  chain: fn(Int) -> Link,
) {
  require laws.fits_in_memory(calls)
  claim if check(arities, calls) returns :terminates { not is_infinite_chain(calls, chain) }

  laws.acceptance_rules_out_infinite_chains(arities, calls, chain)
}

pub proof fn accepted_records_stop(
  arities: Map<Path, Size>,
  calls: [Call<Path, Place>],
  chain: fn(Int) -> Link,
) {
  require laws.fits_in_memory(calls)
  claim if check(arities, calls) returns :terminates { not is_infinite_chain(calls, chain) }

  laws.acceptance_rules_out_infinite_chains(arities, calls, chain)
}

pub proof fn safe_texts_stop(
  arities: Map<Text, Size>,
  calls: [Call<Text, Text>],
  limit: Limit?,
  chain: fn(Int) -> Link,
) {
  require laws.fits_in_memory(calls), 0 <= chain(0).call < calls.size
  claim if report_on(arities, calls, limit) returns report
      and report.group_of(calls[chain(0).call].caller)?.standing == :safe {
    not is_infinite_chain(calls, chain)
  }

  laws.safety_rules_out_infinite_chains(arities, calls, limit, calls[chain(0).call].caller, chain)
}

pub proof fn safe_numbers_stop(
  arities: Map<Int, Size>,
  calls: [Call<Int, Int>],
  limit: Limit?,
  chain: fn(Int) -> Link,
) {
  require laws.fits_in_memory(calls), 0 <= chain(0).call < calls.size
  claim if report_on(arities, calls, limit) returns report
      and report.group_of(calls[chain(0).call].caller)?.standing == :safe {
    not is_infinite_chain(calls, chain)
  }

  laws.safety_rules_out_infinite_chains(arities, calls, limit, calls[chain(0).call].caller, chain)
}

pub proof fn safe_records_stop(
  arities: Map<Path, Size>,
  calls: [Call<Path, Place>],
  limit: Limit?,
  chain: fn(Int) -> Link,
) {
  require laws.fits_in_memory(calls), 0 <= chain(0).call < calls.size
  claim if report_on(arities, calls, limit) returns report
      and report.group_of(calls[chain(0).call].caller)?.standing == :safe {
    not is_infinite_chain(calls, chain)
  }

  laws.safety_rules_out_infinite_chains(arities, calls, limit, calls[chain(0).call].caller, chain)
}
