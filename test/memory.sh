#!/bin/sh
# Checks that carrying takes no more memory than README.md says.
set -e
stet build tests/memory.stet -o tmp/memory
tmp/memory
