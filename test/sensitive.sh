#!/bin/sh
# Runs the built program, $PROGRAM, on a ship whose roll makes much of the smallest error. Each
# answer is the one that comes of rolling every trial to its end.
set -eu
. "$(dirname "$0")/helpers.sh"

cat > ship << 'END'
ship length=350.9 beam=54.4 draught=20.93 roll_period=15.3 gm_change=0
damping linear=0 quadratic=0.524
righting tilt=1 lever=0.1425
righting tilt=2 lever=0.2993
righting tilt=3 lever=0.4831
righting tilt=4 lever=0.7032
righting tilt=5 lever=0.9644
righting tilt=6 lever=1.2651
righting tilt=7 lever=1.5956
waves height=9.53 period=12.6 from=90 spread=0 peakedness=7
END

# The study is this ship and the lines given.
with_lines() {
  printf '%s\n' "$@" | cat ship - > study
}

# One trial on 120 and one on 240 pass the curve's end.
with_lines 'righting tilt=7.9 lever=1.9026' 'limits tilt=7.85' 'chart speeds=0 course_step=120' \
  'trials count=4 minutes=30 seed=83'
prints --csv << 'END'
knots,course,grade,trials,failures,over_limits,turn,turn_grade,turn_crosses_failures,tilt
0,0,failing,4,4,0,,,,
0,120,failing,4,1,0,,,,
0,240,failing,4,1,0,,,,
END

# With a longer curve, they pass the limit.
with_lines 'righting tilt=8 lever=1.9367' 'righting tilt=9 lever=2.2582' \
  'righting tilt=10 lever=2.5171' 'righting tilt=11 lever=2.6563' \
  'righting tilt=12 lever=2.6026' 'righting tilt=13 lever=2.2659' \
  'limits tilt=7.9' 'chart speeds=0 course_step=30' 'trials count=4 minutes=30 seed=83'
prints --csv << 'END'
knots,course,grade,trials,failures,over_limits,turn,turn_grade,turn_crosses_failures,tilt
0,0,failing,4,4,0,60,calm,true,
0,30,failing,4,4,0,30,calm,false,
0,60,calm,4,0,0,,,,7.820
0,90,calm,4,0,0,,,,1.000
0,120,rough,4,0,1,-30,calm,false,8.169
0,150,failing,4,4,0,-60,calm,false,
0,180,failing,4,4,0,90,calm,true,
0,210,failing,4,4,0,60,calm,false,
0,240,rough,4,0,1,30,calm,false,8.169
0,270,calm,4,0,0,,,,1.000
0,300,calm,4,0,0,,,,7.820
0,330,failing,4,4,0,-30,calm,false,
END

# The only trial on 060 passes the limit late in its run.
with_lines 'righting tilt=8 lever=1.9367' 'righting tilt=9 lever=2.2582' \
  'limits tilt=7.1' 'chart speeds=0 course_step=30' 'trials count=1 minutes=30 seed=624'
prints --csv << 'END'
knots,course,grade,trials,failures,over_limits,turn,turn_grade,turn_crosses_failures,tilt
0,0,failing,1,1,0,90,calm,true,
0,30,failing,1,1,0,60,calm,false,
0,60,rough,1,0,1,30,calm,false,7.475
0,90,calm,1,0,0,,,,1.000
0,120,rough,1,0,1,-30,calm,false,7.592
0,150,failing,1,1,0,-60,calm,false,
0,180,failing,1,1,0,90,calm,true,
0,210,failing,1,1,0,60,calm,false,
0,240,rough,1,0,1,30,calm,false,7.592
0,270,calm,1,0,0,,,,1.000
0,300,rough,1,0,1,-30,calm,false,7.475
0,330,failing,1,1,0,-60,calm,false,
END
