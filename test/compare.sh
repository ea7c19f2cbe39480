#!/bin/sh
# The start of slow/compare.sh's comparison. It's built here, since a .stet script isn't optimized.
set -eu
here=$(pwd)
(cd "$(dirname "$0")/.." && stet build slow/compare.stet -o "$here/compare")
./compare --studies 40
