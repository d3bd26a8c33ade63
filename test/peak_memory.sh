#!/bin/sh
# Runs each case of tests/optimized/peak_memory.stet, on all cores and on one. To draw more runs
# than usual, give their number.
set -e
stet build tests/optimized/peak_memory.stet -o tmp/test_peak_memory

status=0
check() {
  echo "$*"
  tmp/test_peak_memory "$@" || status=1
  STET_CORES=1 tmp/test_peak_memory "$@" || status=1
}

check pack below_1000
check pack below_8
check build below_8
check build below_1024
for seed in $(seq "${1:-36}"); do
  check pack "$seed"
  check build "$seed"
done

exit $status
