#!/bin/sh
# Checks the sample with lists against the built program's own charts of each variant alone.
set -eu
. "$(dirname "$0")/helpers.sh"

study="$studies/rough-numbers.txt"

# Each row gets its variant's values in front. The best guess comes first.
for roll in 24 22 26; do
  for period in 13 12 14; do
    sed "s/=24,22,26/=$roll/; s/=13,12,14/=$period/" "$study" | "$PROGRAM" --csv > rows
    sed "1d; s/^/$roll,$period,/" rows
  done
done > alone

awk -F, -v OFS=, '
  {
    at = $3 "," $4
    if (!(at in guess)) { order[++size] = at; guess[at] = $5 }
    for (i = 6; i <= 8; i++) sum[at, i] += $i
    for (i = 12; i <= 14; i++) if ($i + 0 > peak[at, i] + 0) peak[at, i] = $i
    not_calm[at] += $5 != "calm"
  }
  END {
    for (n = 1; n <= size; n++) {
      at = order[n]
      grade = sum[at, 7] ? "failing" : not_calm[at] ? "rough" : "calm"
      peaks = sum[at, 7] ? ",," : peak[at, 12] "," peak[at, 13] "," peak[at, 14]
      print at, grade, sum[at, 6], sum[at, 7], sum[at, 8], peaks, guess[at], not_calm[at]
    }
  }' alone > expected
"$PROGRAM" --csv "$study" | sed 1d | cut -d, -f1-6,10- | diff expected -

# How many of the 216 speeds and courses are calm in every variant with value $2 in column $1.
calm_if() {
  echo "$((216 - $(awk -F, "\$$1 == $2 && \$5 != \"calm\" { print \$3, \$4 }" alone | sort -u | wc -l))) if $2"
}

"$PROGRAM" "$study" > chart
grep -qx "  roll_period: $(calm_if 1 24), $(calm_if 1 22), $(calm_if 1 26)" chart
grep -qx "  waves 1 period: $(calm_if 2 13), $(calm_if 2 12), $(calm_if 2 14)" chart
