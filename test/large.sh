#!/bin/sh
# Runs the built program, $PROGRAM, on the finest chart, a great many trials, the most variants,
# and the large ship.
set -eu
. "$(dirname "$0")/helpers.sh"

grep -v -e '^chart' -e '^trials' "$studies/container-ship.txt" > ship

{ cat ship; echo "chart speeds=$(seq -s, 0 25) course_step=1"; echo 'trials count=17 minutes=5'; } > fine
"$PROGRAM" fine > chart
grep -q 'of 9,360 speeds and courses. Failed: [0-9,]* of 159,120 trials' chart

{ cat ship; echo 'chart speeds=3 course_step=180'; echo 'trials count=100001 minutes=1'; } > many
"$PROGRAM" --csv many > rows
[ "$(grep -c ',100001,' rows)" = 2 ]

sed "s/roll_period=24/roll_period=$(seq -s, 20 29)/; s/from=0/from=$(seq -s, 0 99)/" ship > variants
{ echo 'chart speeds=0,6,12,18,24'; echo 'trials count=2 minutes=2'; } >> variants
"$PROGRAM" variants > chart
grep -q 'had 2 trials of 2 min in each of 1,000 variants' chart
grep -q 'of 120 speeds and courses. Failed: [0-9,]* of 240,000 trials' chart
grep -q "^Variants that aren't calm, of 1,000$" chart

"$PROGRAM" "$studies/large-ship.txt" > chart
grep -q 'Calm: 976 of 1,872 speeds and courses. Failed: 2,082 of 93,600 trials' chart

# The checksums are of the CSV that comes of rolling every trial to its end, as reference.tests does.
"$PROGRAM" --csv "$studies/large-ship.txt" > rows
[ "$(cksum < rows)" = '1791650824 291892' ]

# --cargo only drops columns. If the other pieces weren't judged, two of these grades would change.
"$PROGRAM" --csv --cargo bay30-10,bay10-05 "$studies/large-ship.txt" > two
cut -d, -f1-10,15,20 rows | cmp - two

# In this rougher sea, many rolls are violent enough to make much of the smallest error.
sed 's/height=6 period=13/height=7 period=14/; s/height=3 period=17/height=3.5 period=18/; s/seed=1/seed=5/' \
  "$studies/large-ship.txt" | "$PROGRAM" --csv > rows
[ "$(cksum < rows)" = '2950971411 255492' ]
