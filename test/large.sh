#!/bin/sh
# Runs inputs of 40,000 points through an optimized build. The benchmark checks its own results.
set -e
stet build bench/main.stet -o tmp/bench
tmp/bench 40000

# Its checks have to be right at other sizes too. It rounds a size down to a square.
for side in $(seq 3 40); do tmp/bench $((side * side)) > /dev/null; done
