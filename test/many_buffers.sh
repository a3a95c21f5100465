#!/bin/sh
# Checks that time doesn't grow with the square of the number of buffers, in any order of arrival.
set -e
stet build bench/many_buffers.stet -o tmp/many_buffers

# Each part should take about a second at most. The limit leaves room for a slow or busy machine.
expect_quick() {
  timeout 60 tmp/many_buffers "$@" > tmp/many_buffers.out
  awk '{ print } / ms, / && $(NF - 3) > 5000 { is_slow = 1 } END { exit is_slow }' tmp/many_buffers.out
}

expect_quick 256 1400 oldest
for order in oldest newest shuffled lossy; do expect_quick 4 16 $order; done
