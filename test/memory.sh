#!/bin/sh
# Checks that carrying takes no more memory than README.md says, whatever it carries.
set -e
stet build tests/memory.stet -o tmp/memory
export STET_CORES=4
status=0

measure() {
  printf '%s, %s lines in baskets of %s: ' "$@"
  tmp/memory "$@" || { echo FAILED; status=1; }
}

measure moments 50000000 10
for kind in amounts ints moments optionals records borrows shared_lists texts; do
  for basket_size in 10 100000 8000000; do measure $kind 8000000 $basket_size; done
done

exit $status
