#!/bin/sh
# Adds the package to a separate program, as README.md shows, and releases that. Proving caller.stet
# here wouldn't do, since only the package's own proofs get to use its `must not panic`.
set -e
package=$(cd "$(dirname "$0")/.." && pwd)
program=$(mktemp -d)
trap 'rm -rf "$program"' EXIT
cd "$program"
stet new . tool empty
stet add "$package" lab/gammacounts
sed 's|^import gammacounts|import lab/gammacounts|' "$package/slow/caller.stet" > src/main.stet
stet release
test "$(out/main)" = "[57]"
