#!/bin/sh
# Runs slanting lines through an optimized build. The program checks its own results and times, but
# only once a call has returned, so a long stall is cut off here.
set -e
stet build bench/stalls.stet -o tmp/stalls
timeout 120 tmp/stalls
