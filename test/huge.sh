#!/bin/sh
# Traces huge baskets on real threads, and checks both the answers and the time that they take.
set -e
stet build tests/huge.stet -o tmp/huge
tmp/huge
