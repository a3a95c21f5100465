#!/bin/sh
# Checks that time doesn't grow with the square of the number of buffers, in any order of arrival.
set -e
stet build bench/many_buffers.stet -o tmp/many_buffers

# Each limit is in milliseconds, and leaves room for a machine that's several times slower.
expect_within() {
  limit=$1
  shift
  timeout 60 tmp/many_buffers "$@" > tmp/many_buffers.out
  awk -v limit="$limit" '{ print } / ms, / && $(NF - 3) > limit { slow = 1 } END { exit slow }' \
    tmp/many_buffers.out
}

expect_within 5000 256 1400 oldest
for order in oldest newest shuffled lossy; do expect_within 10000 4 16 $order; done
