#!/bin/sh
# Charts the sample study with the built program, $PROGRAM. It runs in an empty folder.
set -eu
study="$(dirname "$0")/../studies/container-ship.txt"

"$PROGRAM" "$study" > chart
grep -q 'of 216 speeds and courses. Failed: [0-9,]* of 6,912 trials' chart

# The chart doesn't depend on how the work is shared out.
STET_CORES=1 "$PROGRAM" < "$study" > one-core
cmp chart one-core

code=0
"$PROGRAM" missing 2> err || code=$?
[ "$code" = 2 ]
grep -q 'no such file or folder' err
