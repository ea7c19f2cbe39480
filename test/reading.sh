#!/bin/sh
# Runs the built program, $PROGRAM, on the owner's own cases for how a study is read.
set -eu

# Writes the file `study`, of the owner's ship and the lines given, whose escapes are expanded.
write_study() {
  printf '%b\n' 'ship length=262 beam=40 draught=12.3 roll_period=24 gm_change=0.5' "$@" > study
}

curve='righting tilt=10 lever=0.34
righting tilt=20 lever=0.84
righting tilt=30 lever=1.26
righting tilt=40 lever=1.15'
gale='waves height=6 period=13 from=0'
swell='waves height=3 period=17 from=270 spread=10'
cargo='cargo name=top-tier tonnes=12 height=24 offset=18 limit=55'

# Charts the study with the options given, and compares that with standard input.
prints() {
  "$PROGRAM" "$@" study > printed
  diff - printed
}

# Lines end in CR LF, a lone CR and U+2028.
write_study 'damping linear=0.025 quadratic=0.25\r' "$curve" "# the gale\r$gale" "$swell" \
  "# on deck\0342\0200\0250$cargo" 'limits tilt=20' 'chart speeds=3 course_step=90' \
  'trials count=4 minutes=15'
prints --csv << 'END'
knots,course,grade,trials,failures,over_limits,turn,turn_grade,turn_crosses_failures,tilt,kn_on_top-tier
3,0,failing,4,2,1,90,calm,false,,
3,90,calm,4,0,0,,,,4.498,18.952
3,180,rough,4,0,1,90,calm,false,20.112,49.075
3,270,calm,4,0,0,,,,2.786,18.882
END

# Critical damping, and a decimal comma that makes a list of 0 and 25.
for linear in 1 0,025; do
  write_study "damping linear=$linear quadratic=0.25" "$curve" "$gale" "$swell" "$cargo" \
    'limits tilt=20' 'chart speeds=3 course_step=90' 'trials count=4 minutes=15'
  code=0
  "$PROGRAM" study > printed 2> message || code=$?
  [ "$code" = 1 ]
  [ ! -s printed ]
  grep -q 'line 2: .*share' message
done
