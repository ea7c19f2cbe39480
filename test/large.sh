#!/bin/sh
# Runs the built program, $PROGRAM, on the finest chart, and on a great many trials.
set -eu
grep -v -e '^chart' -e '^trials' "$(dirname "$0")/../studies/container-ship.txt" > ship

{ cat ship; echo "chart speeds=$(seq -s, 0 25) course_step=1"; echo 'trials count=17 minutes=5'; } > fine
"$PROGRAM" fine > chart
grep -q 'of 9,360 speeds and courses. Failed: [0-9,]* of 159,120 trials' chart

{ cat ship; echo 'chart speeds=3 course_step=180'; echo 'trials count=100001 minutes=1'; } > many
"$PROGRAM" --csv many > rows
[ "$(grep -c ',100001,' rows)" = 2 ]
