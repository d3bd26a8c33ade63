#!/bin/sh
# Runs test/cores.stet again in an optimized build, since a development build has no vectors.
set -e
stet build test/cores.stet -o tmp/test_vectors
tmp/test_vectors
