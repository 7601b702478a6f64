#!/bin/sh
# Recovers formulas up to the size that the default budgets allow, and all the answers of an
# elimination on 100 states. Each benchmark panics if a formula is wrong.
set -e
stet build bench/main.stet -o tmp/largest
tmp/largest
stet build bench/states.stet -o tmp/states
tmp/states
