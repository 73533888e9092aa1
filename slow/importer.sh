#!/bin/sh
# Releases a library that imports this package and rules out panics. Generic code is checked again
# there, with less help from the claims, so nothing in this project shows whether that works.
set -eu
cd "$(dirname "$0")/.."
package=$PWD
scratch=$(mktemp -d)
trap 'rm -rf "$scratch"' EXIT

cd "$scratch"
stet new . package empty --name vetter
stet add "$package" local/sizechange

cat > vetter.stet <<'END'
pub module

must not panic
must terminate

import local/sizechange { Call, InvalidCall, check }

pub fn vet(arities: Map<Text, Size>, calls: [Call<Text, Text>]) -> Bool fails InvalidCall {
  check(arities, calls) is :terminates
}
END

stet release

# Other functions can hide a guard of `check`, so this one is only added now.
cat >> vetter.stet <<'END'

pub fn gives_up(arities: Map<Text, Size>, calls: [Call<Text, Text>]) -> Bool fails InvalidCall {
  sizechange.check_within(arities, calls, 10_000) is :gave_up
}
END

stet release

# For the same reason, the report is tried with neither check beside it.
cat > vetter.stet <<'END'
pub module

must not panic
must terminate

import local/sizechange { Call, InvalidCall, report_on }

pub fn admits(arities: Map<Text, Size>, calls: [Call<Text, Text>], name: Text) -> Bool
    fails InvalidCall {
  report_on(arities, calls, 10_000).group_of(name)?.standing == :safe
}
END

stet release

# A program proves the package's preconditions in another way than a library does.
mkdir -p src/vet
cat > src/vet/main.stet <<'END'
must terminate

import local/sizechange { Call, check }
import local/sizechange/laws

fn main() {
  arities: Map<Text, Size> = Map.of_pairs([("f", 0)])
  calls: List<Call<Text, Text>> = [Call { site: "f", caller: "f", callee: "f", changes: [] }]
  proof laws.verdict_is_exact(arities, calls)
  match check(arities, calls) {
    :terminates => Console.print("it terminates")
    :may_loop(_) => Console.print("it may loop")
  }
}
END

stet release
test "$(out/vet)" = "it may loop"

mkdir -p src/mark
cat > src/mark/main.stet <<'END'
must terminate

import local/sizechange { Call, report_on }
import local/sizechange/laws

fn main() {
  arities: Map<Text, Size> = Map.of_pairs([("f", 0), ("g", 0)])
  calls: List<Call<Text, Text>> = [Call { site: "f", caller: "f", callee: "f", changes: [] }]
  proof laws.limit_only_makes_unknown(arities, calls, 0, "f")
  report = report_on(arities, calls)
  for name in arities.keys() {
    if report.group_of(name) is some(group) { Console.print("{name} {group.standing.name}") }
  }
}
END

stet release
test "$(out/mark | paste -sd ' ')" = "f may_loop g safe"
