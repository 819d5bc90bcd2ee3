#!/bin/sh
# Follows README.md's first example from an empty folder, and checks that it prints what's shown.
set -e

work=$(mktemp -d)
trap 'wait; rm -rf "$work"' EXIT

export FANCURVE="$PWD"
cd "$work"

# Prints the code block that has this number, counting from 1.
block() {
  awk -v number="$1" '/^```/ { fences += 1; next } fences == 2 * number - 1' "$FANCURVE/README.md"
}

eval "$(block 1)"
block 2 >src/main.stet
eval "$(block 3 | sed 's|^\./controller$|& >printed 2>\&1|')"
block 4 | diff - printed
[ "$(cat tree/fans/rear)" = 35 ]
