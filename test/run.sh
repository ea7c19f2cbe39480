#!/bin/sh
# Charts the sample study with the built program, $PROGRAM. It runs in an empty folder.
set -eu
. "$(dirname "$0")/helpers.sh"

cp "$studies/container-ship.txt" study

"$PROGRAM" study > chart
grep -q 'of 216 speeds and courses. Failed: [0-9,]* of 6,912 trials' chart

# She rolls in 24 seconds, so slow head seas meet her twice in each roll, and fast ones don't.
"$PROGRAM" --csv study > rows
grep -q '^3,0,failing,32,' rows
grep -q '^24,0,calm,32,0,0,' rows

# A row is calm just when it has no failures and its peaks are under the study's limits.
awk -F, 'NR > 1 && ($3 == "calm") != ($5 == 0 && $10 < 20 && $11 < 55 && $12 < 700) { exit 1 }' rows

# It's the rhythmic weakening that does it: with steady stability, nothing fails.
sed 's/gm_change=[0-9.]*/gm_change=0/' study | "$PROGRAM" | grep 'Failed: 0 of' > /dev/null

# The results don't depend on how the work is shared out.
STET_CORES=1 "$PROGRAM" --csv < study > one-core
cmp rows one-core

is_refused 2 'no such file or folder' missing
