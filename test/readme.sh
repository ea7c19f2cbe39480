#!/bin/sh
# Checks that README.md's first study and its command print the chart that's shown there.
set -eu

# The lines of its nth fenced block.
block() {
  awk -v nth="$1" '/^```/ { fences++; next } fences == 2 * nth - 1' "$(dirname "$0")/../README.md"
}

block 1 > study.txt
block 3 > expected

# The built program, $PROGRAM, stands in for the one that the first command releases.
mkdir out
ln -s "$PROGRAM" out/rollchart
sh -c "$(block 2 | tail -n 1)" > printed
grep -q '^Calm: ' printed
diff expected printed
