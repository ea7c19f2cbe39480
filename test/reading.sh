#!/bin/sh
# Runs the built program, $PROGRAM, on the owner's own cases for how a study is read.
set -eu
. "$(dirname "$0")/helpers.sh"

swell='waves height=3 period=17 from=270 spread=10'

# Lines end in CR LF, a lone CR and U+2028.
write_study 'speeds=3 course_step=90' 'count=4 minutes=15'
add_after "$gale" "$swell"
change quadratic=0.25 'quadratic=0.25\r'
change "$gale" "# the gale\r$gale"
change "$cargo" "# on deck\0342\0200\0250$cargo"
prints --csv << 'END'
knots,course,grade,trials,failures,over_limits,turn,turn_grade,turn_crosses_failures,tilt,kn_on_top-tier
3,0,failing,4,2,1,90,calm,false,,
3,90,calm,4,0,0,,,,4.498,18.952
3,180,rough,4,0,1,90,calm,false,20.112,49.075
3,270,calm,4,0,0,,,,2.786,18.882
END

# Critical damping, and a decimal comma that makes a list of 0 and 25.
for linear in 1 0,025; do
  write_study 'speeds=3 course_step=90' 'count=4 minutes=15'
  add_after "$gale" "$swell"
  change linear=0.025 "linear=$linear"
  is_refused 1 'line 2: .*share' study
done

# A drop in under half a degree ends the curve at its top.
write_study 'speeds=3 course_step=90' 'count=4 minutes=15'
add_after "$gale" "$swell"
add_after "$last_point" 'righting tilt=40.4 lever=0'
prints << 'END'
GM is 1.95 m, and she rolls in 24 s. Her righting curve ends at 40.0 degrees.
Waves of 6 m and 13 s come from 0 degrees.
Waves of 3 m and 17 s come from 270 degrees.
Each speed and course had 4 trials of 15 min.
Calm: 2 of 4 speeds and courses. Failed: 2 of 16 trials.
Only these speeds and courses were tried, so a turn with no ! may still cross failures.
Calm means calm in these trials, and more trials may find worse.

Courses run around the rose, and speed rises outward
  . calm   # over a limit   X trials failed
                                       000
                                 XXXXXXXXXXXXXXX
                           XXXXXXXXXXXXXXXXXXXXXXXXXXX
                        XXXXXXXXXXXXXXXXXXXXXXXXXXXXXXXXX
                     XXXXXXXXXXXXXXXXXXXXXXXXXXXXXXXXXXXXXXX
                   XXXXXXXXXXXXXXXXXXXXXXXXXXXXXXXXXXXXXXXXXXX
                 ...XXXXXXXXXXXXXXXXXXXXXXXXXXXXXXXXXXXXXXXX....
    3 kn       .......XXXXXXXXXXXXXXXXXXXXXXXXXXXXXXXXXXXX........
              ..........XXXXXXXXXXXXXXXXXXXXXXXXXXXXXXXX...........
             .............XXXXXXXXXXXXXXXXXXXXXXXXXXXX..............
            ................XXXXXXXXXXXXXXXXXXXXXXXX.................
           ...................XXXXXXXXXXXXXXXXXXXX....................
           .....................XXXXXXXXXXXXXXXX......................
          ........................XXXXXXXXXXXX.........................
          ..........................XX     X...........................
          ..........................         ..........................
     270  ..........................         ..........................  090
          ..........................         ..........................
          ...........................#     ##..........................
          .........................############........................
           ......................################.....................
           ....................####################...................
            .................########################................
             ..............############################.............
              ...........################################..........
               ........####################################.......
                 ....########################################...
                   ###########################################
                     #######################################
                        #################################
                           ###########################
                                 ###############
                                       180

Peak tilt in degrees (limit 20)
  # reaches the limit   X3: 3 trials passed the end of the righting curve
course  3 kn
   000    X2
   090   4.5
   180  20.1#
   270   2.8

Peak sideways force on top-tier in kN (limit 55)
course  3 kn
   000    X2
   090  19.0
   180  49.1
   270  18.9

Smallest turn to a calm course at the same speed
  S30: 30 degrees to starboard   P30: to port   . calm already
  ~ no course is calm, and the turn only gets clear of the failures
  ! she swings through courses where trials failed
  none: no course is calmer at this speed
course  3 kn
   000   S90
   090     .
   180   S90
   270     .
END

# The sheerest takes no longer.
write_study 'speeds=12,15 course_step=90' 'count=1000 minutes=30'
add_after "$gale" "$swell"
add_after "$last_point" 'righting tilt=40.0001 lever=-0.1'
prints --csv << 'END'
knots,course,grade,trials,failures,over_limits,turn,turn_grade,turn_crosses_failures,tilt,kn_on_top-tier
12,0,rough,1000,0,2,90,calm,false,31.574,81.434
12,90,calm,1000,0,0,,,,7.550,26.637
12,180,calm,1000,0,0,,,,4.719,17.561
12,270,calm,1000,0,0,,,,9.047,31.056
15,0,calm,1000,0,0,,,,9.073,26.369
15,90,calm,1000,0,0,,,,6.930,30.001
15,180,calm,1000,0,0,,,,5.620,19.418
15,270,calm,1000,0,0,,,,9.348,27.631
END

# A drop in just half a degree is part of the curve, so she can start on it.
write_study 'speeds=3 course_step=180' 'count=2 minutes=1 start_tilt=40.2'
change 'linear=0.025 quadratic=0.25' linear=0.999
change height=6 height=0
add_after "$last_point" 'righting tilt=40.5 lever=0'
remove_cargo
prints --csv << 'END'
knots,course,grade,trials,failures,over_limits,turn,turn_grade,turn_crosses_failures,tilt
3,0,rough,2,0,2,,,,40.200
3,180,rough,2,0,2,,,,40.200
END

# A start that's just at the limit isn't under it, even in still water.
write_study 'speeds=0 course_step=180' 'count=2 minutes=1 start_tilt=10'
change height=6 height=0
change 'limits tilt=20' 'limits tilt=10'
remove_cargo
prints --csv << 'END'
knots,course,grade,trials,failures,over_limits,turn,turn_grade,turn_crosses_failures,tilt
0,0,rough,2,0,2,,,,10.000
0,180,rough,2,0,2,,,,10.000
END

# A trial that would take too many steps is a mistake in the study.
write_study speeds=12 minutes=1000000
change "$cargo" 'cargo name=top tonnes=12 height=24 limit=55'
is_refused 1 steps

# A file that isn't there is refused, even with a good study on standard input.
change minutes=1000000 minutes=1
is_refused 2 missing.txt missing.txt
