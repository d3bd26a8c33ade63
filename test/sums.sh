#!/bin/sh
# Times the sums in an optimized build. A .stet script would get a development build, in which they
# take about five times as long.
set -e
stet build tests/optimized/sums.stet -o tmp/test_sums
tmp/test_sums
