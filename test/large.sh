#!/bin/sh
# Runs large states, and then a large number of workers, through the optimized build.
set -e
stet build bench/main.stet -o tmp/bench
tmp/bench 8 2 16384
tmp/bench 1000 16 4
