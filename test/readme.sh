#!/bin/sh
# Runs README.md's example, and compares what it prints with what README.md shows.
set -e
block() { sed -n "/^\`\`\`$1\$/,/^\`\`\`\$/p" README.md | sed '/^```/d'; }

# Inside the package's own folder, it's imported without a scope.
mkdir -p tmp/readme
block stet | sed 's|^import lab/gammacounts|import gammacounts|' > tmp/readme/main.stet
stet build tmp/readme/main.stet --dev -o tmp/readme/example
tmp/readme/example > tmp/readme/printed.txt
block text | diff - tmp/readme/printed.txt
