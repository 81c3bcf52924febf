#!/bin/sh
# Traces a whole day's 57 million lines on real threads.
# The benchmark exits with 1 if its taxes differ from those that were matched up and rounded by hand.
set -e
stet build bench/traces.stet -o tmp/traces
tmp/traces
