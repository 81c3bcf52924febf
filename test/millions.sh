#!/bin/sh
# Runs millions of baskets through an optimized build, which uses the real vector instructions.
# The benchmark exits with 1 if any answer differs from the general sort's.
set -e
stet build bench/main.stet -o tmp/millions
tmp/millions 4000000
