#!/bin/sh
# Runs millions of baskets through optimized builds, which use real threads and vector instructions.
# The benchmark exits with 1 if any answer differs from the general sort's.
set -e
stet build bench/main.stet -o tmp/millions
tmp/millions 4000000

# Three cores can't share a wave evenly.
stet build bench/main.stet --no-avx512 -o tmp/millions-avx2
STET_CORES=3 tmp/millions-avx2 500000
