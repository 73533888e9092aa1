// Stet proves generic code for the types that it's given. This file gives both checks and the laws
// each kind of identifier that a user is likely to have.

import ./laws
import ./meaning { Link, is_infinite_chain }
import ./sizechange { Answer, Call, Limit, Verdict, check, check_within }

// A name with a record, a variant, a list and an optional in it.
pub data Path { modules: List<Text>, item: Item, instance: Int? }
pub type Item = function(Text) | lambda(u32) | top_level

// A site that can't be a key, and may not even be equal to itself.
pub data Place { file: Text, span: (Int, Int), weight: F64, notes: Map<Text, Text> }

pub fn check_texts(arities: Map<Text, Size>, calls: [Call<Text, Text>]) -> Verdict<Text, Text> {
  check_with_laws(arities, calls)
}

pub fn check_numbers(arities: Map<Int, Size>, calls: [Call<Int, Int>]) -> Verdict<Int, Int> {
  check_with_laws(arities, calls)
}

pub fn check_records(arities: Map<Path, Size>, calls: [Call<Path, Place>]) -> Verdict<Path, Place> {
  check_with_laws(arities, calls)
}

pub fn check_texts_within(
  arities: Map<Text, Size>,
  calls: [Call<Text, Text>],
  limit: Limit,
) -> Answer<Text, Text> {
  check_within(arities, calls, limit)
}

pub fn check_numbers_within(
  arities: Map<Int, Size>,
  calls: [Call<Int, Int>],
  limit: Limit,
) -> Answer<Int, Int> {
  check_within(arities, calls, limit)
}

pub fn check_records_within(
  arities: Map<Path, Size>,
  calls: [Call<Path, Place>],
  limit: Limit,
) -> Answer<Path, Place> {
  check_within(arities, calls, limit)
}

fn check_with_laws<Name: Key + Copy + Owned, Site: Copy + Owned>(
  arities: Map<Name, Size>,
  calls: [Call<Name, Site>],
) -> Verdict<Name, Site> {
  // Citing a law here has it proved for each of those types.
  proof {
    laws.verdict_is_exact(arities, calls)
    laws.order_is_ignored(arities, calls, calls)
    laws.refusal_ignores_order(arities, calls, calls)
    laws.more_information_keeps_acceptance(arities, calls, calls)
  }

  check(arities, calls)
}

// Code can't be given a chain, so the law about those is cited by lemmas.
pub proof fn accepted_texts_stop(
  arities: Map<Text, Size>,
  calls: [Call<Text, Text>],
  chain: fn(Int) -> Link,
) {
  require laws.fits_in_memory(calls)
  claim if check(arities, calls) returns :terminates { not is_infinite_chain(calls, chain) }

  laws.acceptance_rules_out_infinite_chains(arities, calls, chain)
}

pub proof fn accepted_numbers_stop(
  arities: Map<Int, Size>,
  calls: [Call<Int, Int>],
  chain: fn(Int) -> Link,
) {
  require laws.fits_in_memory(calls)
  claim if check(arities, calls) returns :terminates { not is_infinite_chain(calls, chain) }

  laws.acceptance_rules_out_infinite_chains(arities, calls, chain)
}

pub proof fn accepted_records_stop(
  arities: Map<Path, Size>,
  calls: [Call<Path, Place>],
  chain: fn(Int) -> Link,
) {
  require laws.fits_in_memory(calls)
  claim if check(arities, calls) returns :terminates { not is_infinite_chain(calls, chain) }

  laws.acceptance_rules_out_infinite_chains(arities, calls, chain)
}
