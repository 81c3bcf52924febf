#!/bin/sh
# An importer's `must terminate` can't use most of the package's claims, so each loop has to be seen
# to end without them. The package's own proof doesn't ask for that, but `stet add` reports it.
set -e
package=$(cd "$(dirname "$0")/.." && pwd)
scratch=$(mktemp -d)
trap 'rm -rf "$scratch"' EXIT
stet new "$scratch/till" tool empty
cd "$scratch/till"
report=$(stet add "$package" checkout/tinysorts 2>&1) || { echo "$report"; exit 1; }
if echo "$report" | grep 'may not terminate'; then exit 1; fi
