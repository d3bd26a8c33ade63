#!/bin/sh
# Adds the package to a separate program, as README.md shows, and releases that. Proving caller.stet
# here wouldn't do, since only the package's own proofs get to use its `must not panic`.
set -e
package=$(cd "$(dirname "$0")/.." && pwd)

# A call that's added to the package has to be claimed of too.
calls=$(cd "$package" && sed -nE 's/^pub (inline |simd )?fn ([A-Za-z]+\.)?([a-z_]+).*/\3/p' \
  gammacounts.stet $(grep -l '^part of gammacounts' *.stet))
for call in $calls; do
  grep -q "\.$call(" "$package/slow/caller.stet" || { echo "caller.stet lacks $call"; exit 1; }
done

program=$(mktemp -d)
trap 'rm -rf "$program"' EXIT
cd "$program"
stet new . tool empty
stet add "$package" lab/gammacounts
sed 's|^import gammacounts|import lab/gammacounts|' "$package/slow/caller.stet" > src/main.stet
stet prove
stet release
test "$(out/main)" = "[57]"
