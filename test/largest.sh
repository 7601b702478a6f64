#!/bin/sh
# Recovers formulas up to the size that the default budgets allow. The benchmark panics if one is wrong.
set -e
stet build bench/main.stet -o tmp/largest
tmp/largest
