#!/bin/sh
# Gives extreme values, overflowing totals and huge baskets among small ones to real threads, with
# each kind of vector.
set -e
stet build tests/edges.stet -o tmp/edges
tmp/edges

stet build tests/edges.stet --no-avx512 -o tmp/edges-avx2
STET_CORES=3 tmp/edges-avx2
