#!/bin/sh
# The generic code is all in sizechange.stet and report.stet, and an importer checks it again for its
# own types. A guard there that only the claims rule out can stop that importer's release, so none
# may be left.
set -eu
cd "$(dirname "$0")/.."

report=$(stet check sizechange.stet -v 2>&1)
! printf '%s\n' "$report" | grep -E '^(sizechange|report)\.stet:[0-9]'
