#!/bin/sh
# Runs the built program, $PROGRAM, on the owner's own studies with lists.
set -eu
. "$(dirname "$0")/helpers.sh"

# The best guess alone would call three of these rough courses calm.
write_study 'speeds=6,12 course_step=45' 'count=4 minutes=20'
change roll_period=24 roll_period=24,22
change period=13 period=13,12
prints --csv << 'END'
knots,course,grade,trials,failures,over_limits,turn,turn_grade,turn_crosses_failures,tilt,kn_on_top-tier,best_guess,variants_not_calm
6,0,failing,16,8,2,90,calm,false,,,failing,3
6,45,rough,16,0,2,45,calm,false,35.785,86.709,rough,2
6,90,calm,16,0,0,,,,3.650,18.646,calm,0
6,135,rough,16,0,1,-45,calm,false,22.014,52.653,calm,1
6,180,rough,16,0,1,90,calm,false,38.790,83.694,calm,1
6,225,rough,16,0,1,45,calm,false,20.354,51.374,calm,1
6,270,calm,16,0,0,,,,4.515,21.626,calm,0
6,315,failing,16,1,2,-45,calm,false,,,rough,3
12,0,calm,16,0,0,,,,15.229,38.404,calm,0
12,45,calm,16,0,0,,,,12.150,31.602,calm,0
12,90,calm,16,0,0,,,,3.530,21.459,calm,0
12,135,calm,16,0,0,,,,4.272,17.318,calm,0
12,180,calm,16,0,0,,,,2.438,7.259,calm,0
12,225,calm,16,0,0,,,,4.694,17.832,calm,0
12,270,calm,16,0,0,,,,3.955,21.918,calm,0
12,315,calm,16,0,0,,,,5.425,17.168,calm,0
END

# The whole chart, with lists in a second waves line.
write_study 'speeds=3,12,21 course_step=45' 'count=8 minutes=20'
change roll_period=24 roll_period=24,22.0,26
add_after "$gale" 'waves from=270,330 period=17 height=3,5 spread=10'
prints << 'END'
GM is 1.95 m, and she rolls in 24 or 22 or 26 s. Her righting curve ends at 40.0 degrees.
Waves of 6 m and 13 s come from 0 degrees.
Waves of 3 or 5 m and 17 s come from 270 or 330 degrees.
Each speed and course had 8 trials of 20 min in each of 12 variants.
Calm: 9 of 24 speeds and courses. Failed: 98 of 2,304 trials.
Only these speeds and courses were tried, so a turn with no ! may still cross failures.
Calm means calm in these trials, and more trials may find worse.
Values between those listed were not tried.

Courses run around the rose, and speed rises outward
  . calm   # over a limit   X trials failed
                                       000
                                 ...............
                           .........................##
   21 kn                ...........................######
                     .............................##########
                   ..................XXXXXXX......############
                 ..............#XXXXXXXXXXXXXXXXX###############
   12 kn       ............######XXXXXXXXXXXXXXX##################
              ...........#########XXXXXXXXXXXXX####################
             ..........############XXXXXXXXXXX######################
            ..........############XXXXXXXXXXX########################
    3 kn   ..........##########XXXXXXXXXXXXXX#########################
           ..........########XXXXXXXXXXXXXXX################.#########
          ................##XXXXXXXXXXXXXXX############.......#########
          .....................XXXXXXX     #######............#########
          ..........................         ..................########
     270  ..........................         ..................########  090
          ..........................         ..................########
          .....................XXXXXXX     XXXXXXX............#########
          ..................XXXXXXXXXXXXXXXXXXXXXXXXX##.......#########
           ..................XXXXXXXXXXXXXXXXXXXXXXX########.#########
           .....#####..........XXXXXXXXXXXXXXXXXXX####################
            ##########............XXXXXXXXXXXXX######################
             ##########.......................######################
              ###########......................####################
               ############.....................##################
                 ##############..................###############
                   ############XXXXXX.......XXXXXX############
                     ##########XXXXXXXXXXXXXXXXXXX##########
                        ######XXXXXXXXXXXXXXXXXXXXX######
                           ##XXXXXXXXXXXXXXXXXXXXXXX##
                                 XXXXXXXXXXXXXXX
                                       180

Peak tilt in degrees (limit 20)
  # reaches the limit   X3: 3 trials passed the end of the righting curve
course  3 kn   12 kn   21 kn
   000   X51      X6    11.3
   045  38.5#   33.7#   24.0#
   090  11.2    12.9    20.2#
   135    X6    24.8#   34.4#
   180   X22     8.9      X4
   225    X3    11.8    34.9#
   270   9.9    10.2    10.0
   315    X6    30.6#   10.3

Peak sideways force on top-tier in kN (limit 55)
course  3 kn   12 kn   21 kn
   000   X51      X6    32.1
   045  87.8#   84.4#   64.3#
   090  37.9    41.7    59.2#
   135    X6    61.8#   71.3#
   180   X22    24.8      X4
   225    X3    38.9    86.0#
   270  34.9    38.6    35.4
   315    X6    78.7#   29.5

Smallest turn to a calm course at the same speed
  S30: 30 degrees to starboard   P30: to port   . calm already
  ~ no course is calm, and the turn only gets clear of the failures
  ! she swings through courses where trials failed
  none: no course is calmer at this speed
course  3 kn   12 kn   21 kn
   000   S90     S90       .
   045   S45     S45     P45
   090     .       .     P90
   135   P45     S45    P135
   180   S90!      .     S90
   225   S45       .     S45
   270     .       .       .
   315   P45     P45       .

Variants that aren't calm, of 12
  . all are calm   ? the best guess is calm, but others aren't
course  3 kn   12 kn   21 kn
   000    12       4?      .
   045    10       4?      2?
   090     .       .       1?
   135     9       1?      3?
   180    12       .       6?
   225    10       .       5?
   270     .       .       .
   315    11       2?      .

Calm speeds and courses, if one value were known
  roll_period: 14 if 24, 10 if 22, 15 if 26
  waves 2 height: 14 if 3, 9 if 5
  waves 2 from: 11 if 270, 11 if 330
END

# There are more trains than are held at once.
write_study 'speeds=3 course_step=90' 'count=300 minutes=10'
change gm_change=0.5 gm_change=0,0.5
change 'linear=0.025 quadratic=0.25' 'quadratic=0.25,0 linear=0.025,0.05'
remove_cargo
prints --csv << 'END'
knots,course,grade,trials,failures,over_limits,turn,turn_grade,turn_crosses_failures,tilt,best_guess,variants_not_calm
3,0,failing,2400,309,195,90,rough,false,,calm,4
3,90,rough,2400,0,1,,,,21.431,calm,1
3,180,failing,2400,59,115,90,rough,false,,calm,4
3,270,rough,2400,0,2,,,,23.369,calm,1
END

# Exactly 1,000 variants are allowed.
write_study 'speeds=0 course_step=180' 'count=2 minutes=0.5 start_tilt=5'
change roll_period=24 "roll_period=$(seq -s, 20 29)"
change "$gale" "waves height=0 period=$(seq -s, 8 17) from=$(seq -s, 0 10 90)"
remove_cargo
prints --csv << 'END'
knots,course,grade,trials,failures,over_limits,turn,turn_grade,turn_crosses_failures,tilt,best_guess,variants_not_calm
0,0,calm,2000,0,0,,,,5.000,calm,0
0,180,calm,2000,0,0,,,,5.000,calm,0
END

# 1,001 aren't.
write_study 'speeds=6,12 course_step=60' 'count=1 minutes=0.5'
change roll_period=24 "roll_period=$(seq -s, 20 26)"
change "$gale" "waves height=0 period=$(seq -s, 8 18) from=$(seq -s, 0 10 120)"
is_refused 1 variants

# 24 and 24.0 are the same number.
write_study 'speeds=6,12 course_step=60' 'count=4 minutes=15'
change roll_period=24 roll_period=24,22,24.0
is_refused 1 'line 1: .*twice'

# Only the last variant's waves would break.
write_study 'speeds=6,12 course_step=60' 'count=4 minutes=15'
change 'height=6 period=13' 'height=3,9 period=13,6'
is_refused 1 break

# A cargo's height can't have a list.
write_study 'speeds=6,12 course_step=60' 'count=4 minutes=15'
change 'height=24 offset=18' height=24,20
is_refused 1 height
