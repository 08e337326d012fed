#!/bin/sh
# Releases the README's programs from a project of its own, and checks what they print. A
# `proved require` on a `pub` function would make each such project prove the whole kernel again.
set -eu
package=$PWD
project=$(mktemp -d)
trap 'rm -rf "$project"' EXIT
cd "$project"

# Prints the README's first block of code in this language under this heading.
block() {
  awk -v start="\`\`\`$1" -v heading="## $2" \
    'inside && /^```/ { exit } inside; $0 == heading { found = 1 } found && $0 == start { inside = 1 }' \
    "$package/README.md"
}

stet new . tool empty
stet add "$package" lab/letkernel
for heading in "A first program" "Stopping a motor on stale data" "Recording and replaying"; do
  block stet "$heading" > src/main.stet
  stet needs src/main.stet --fix
  stet release
  out/main > printed.txt
  block text "$heading" | diff - printed.txt
done
