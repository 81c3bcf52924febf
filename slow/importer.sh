#!/bin/sh
# A program that imports the package has to prove its `proved require` lines again, without
# proofs/found and with fewer limits inferred. So this can fail when the package's own proof passes.
set -e
package=$(cd "$(dirname "$0")/.." && pwd)
scratch=$(mktemp -d)
trap 'rm -rf "$scratch"' EXIT
stet new "$scratch/till" tool empty
cd "$scratch/till"
stet add "$package" checkout/tinysorts
rm -f src/main.tests
for demo in main taxes cents; do
  printf 'must terminate\n\n' > src/main.stet
  sed 's#^import tinysorts#import checkout/tinysorts#' "$package/demo/$demo.stet" >> src/main.stet
  stet prove
done
