#!/bin/sh
# The proofs are about the source, and a plain test run does vector code a lane at a time.
# This gives the tests' extreme values and overflowing totals to the real instructions.
exec stet test --optimized
