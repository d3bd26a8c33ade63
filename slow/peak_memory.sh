#!/bin/sh
# Checks the peak memory of many more runs than test/peak_memory.sh does, and of two that need 7 GB.
set -e
cd "$(dirname "$0")/.."
test/peak_memory.sh 9
tmp/test_peak_memory pack long
tmp/test_peak_memory build long
