#!/bin/sh
# The large comparison of sketches with exact rolls. Run it after any change to the margins, the
# water or the screening. `slow/compare.sh 5000` starts at study 5000, and so draws new ones.
set -eu
cd "$(dirname "$0")/.."
stet build slow/compare.stet -o tmp/compare
tmp/compare --first "${1:-0}" --studies "${2:-1000}"
