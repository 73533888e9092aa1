#!/bin/sh
# Proves every claim for names and sites of which nothing is known. `stet prove` only covers the
# types in proved.stet, but writing a release does this, so one is written and thrown away.
set -eu
cd "$(dirname "$0")/.."
scratch=$(mktemp -d)
trap 'rm -rf "$scratch"' EXIT

stet publish "$scratch/release" sizechange 0.0 2>&1 | tee "$scratch/log"

# It succeeds even if a claim is only proved for some types, and then doesn't print this.
grep -q 'Programs that trust sizechange will assume its claims' "$scratch/log"
