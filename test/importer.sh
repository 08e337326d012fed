#!/bin/sh
# Releases the README's first program from a project of its own, and checks what it prints. A
# `proved require` on a `pub` function would make each such project prove the whole kernel again.
set -eu
package=$PWD
project=$(mktemp -d)
trap 'rm -rf "$project"' EXIT
cd "$project"

# Prints the README's first block of code in this language.
block() { awk -v start="\`\`\`$1" 'inside && /^```/ { exit } inside; $0 == start { inside = 1 }' "$package/README.md"; }

stet new . tool empty
stet add "$package" lab/letkernel
block stet > src/main.stet
stet release
out/main > printed.txt
block text | diff - printed.txt
