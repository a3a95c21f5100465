#!/bin/sh
# Runs large states, and then a large number of workers, through the optimized builds.
set -e
for bench in main as_bytes lossy share_out; do
  stet build bench/$bench.stet -o tmp/bench
  tmp/bench 8 2 16384
  tmp/bench 1000 16 4
done
