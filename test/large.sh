#!/bin/sh
# Runs inputs of 40,000 points through an optimized build. The benchmark checks its own results.
set -e
stet build bench/main.stet -o tmp/bench
tmp/bench 40000

# This count isn't a whole number of rings.
tmp/bench 1024
