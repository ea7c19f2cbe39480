#!/bin/sh
# Runs the built program, $PROGRAM, on the owner's own cases for a coaster with unusual righting
# curves.
set -eu
. "$(dirname "$0")/helpers.sh"

# The upright point is given, and every field that has a default is left out, except the minutes.
cat > study << 'END'
ship length=100 beam=16 draught=6 roll_period=12 gm_change=0.3
damping linear=0.04
righting tilt=0 lever=0
righting tilt=10 lever=0.2
righting tilt=18 lever=0.3
waves height=2.5 period=11 from=90
cargo name=crane tonnes=20 height=9 limit=60
limits tilt=12
chart speeds=7.5
trials minutes=1
END
prints --csv << 'END'
knots,course,grade,trials,failures,over_limits,turn,turn_grade,turn_crosses_failures,tilt,kn_on_crane
7.5,0,rough,32,0,4,30,calm,false,13.263,60.671
7.5,15,rough,32,0,1,15,calm,false,12.199,63.310
7.5,30,calm,32,0,0,,,,10.349,51.423
7.5,45,calm,32,0,0,,,,7.942,40.972
7.5,60,calm,32,0,0,,,,5.532,28.877
7.5,75,calm,32,0,0,,,,3.500,19.525
7.5,90,calm,32,0,0,,,,2.468,12.875
7.5,105,calm,32,0,0,,,,2.701,14.624
7.5,120,calm,32,0,0,,,,3.945,21.860
7.5,135,calm,32,0,0,,,,5.872,31.343
7.5,150,calm,32,0,0,,,,7.737,36.116
7.5,165,calm,32,0,0,,,,10.631,55.627
7.5,180,rough,32,0,2,-15,calm,false,12.081,65.562
7.5,195,rough,32,0,5,-30,calm,false,15.538,82.221
7.5,210,rough,32,0,4,45,calm,false,17.951,86.509
7.5,225,rough,32,0,3,30,calm,false,17.654,76.427
7.5,240,rough,32,0,1,15,calm,false,12.389,48.116
7.5,255,calm,32,0,0,,,,8.059,33.886
7.5,270,calm,32,0,0,,,,6.574,27.420
7.5,285,calm,32,0,0,,,,6.374,26.543
7.5,300,calm,32,0,0,,,,8.752,38.441
7.5,315,calm,32,0,0,,,,10.380,46.164
7.5,330,rough,32,0,2,-15,calm,false,14.512,63.240
7.5,345,rough,32,0,3,-30,calm,false,15.294,70.361
END

# The curve ends where its lever first reaches zero, though it rises again. No course is calm.
cat > study << 'END'
ship length=100 beam=16 draught=6 roll_period=12 gm_change=0.3
damping linear=0.04 quadratic=0.2
righting tilt=10 lever=0.2
righting tilt=20 lever=0.3
righting tilt=32 lever=-0.1
righting tilt=50 lever=0.5
waves height=7 period=10 from=80 spread=10
limits tilt=3
chart speeds=0,12 course_step=15
trials count=3 minutes=2 seed=5
END
prints << 'END'
GM is 1.15 m, and she rolls in 12 s. Her righting curve ends at 29.0 degrees.
Waves of 7 m and 10 s come from 80 degrees.
Each speed and course had 3 trials of 2 min.
Calm: 0 of 48 speeds and courses. Failed: 9 of 144 trials.
Only these speeds and courses were tried, so a turn with no ! may still cross failures.
Calm means calm in these trials, and more trials may find worse.

Courses run around the rose, and speed rises outward
  . calm   # over a limit   X trials failed
                                       000
                                 ###############
                           ###########################
                        #################################
   12 kn             X######################################
                   XXXXX######################################
                 XXXXXXXX#######################################
               XXXXXXXXXXXX#######################################
              XXXXXXXXXXXXXX#######################################
             XXXXXXXXXXXXXXXX#######################################
    0 kn    XXXXXXXXXXXXXXX##########################################
           XXXXXXXXXXXXXXX############################################
           XXXXXXXXXXXXX##############################################
          XXXXXXXXXXXXXX###############################################
          XXXXXXXXXXXXX###############     ############################
          ##########################         ##########################
     270  ##########################         ##########################  090
          ##########################         ##########################
          ############################     ############################
          #############################################################
           ###########################################################
           ###########################################################
            #############XX##########################################
             #########XXXXXXX#######################################
              ######XXXXXXXXXXXX###################################
               ##XXXXXXXXXXXXXXXXXXXXXXXXXX#######################
                 XXXXXXXXXXXXXXXXXXXXXXXXXX#####################
                   XXXXXXXXXXXXXXXXXXXXXXXX###################
                     XXXXXXXXXXXXXXXXXXXXXXX################
                        XXXXXXXXXXXXXXXXXXXX#############
                           XXXXXXXXXXXXXXXXX##########
                                 XXXXXXXXXXX####
                                       180

Peak tilt in degrees (limit 3)
  # reaches the limit   X3: 3 trials passed the end of the righting curve
course  0 kn   12 kn
   000  17.3#   18.8#
   015  16.3#   13.0#
   030  17.3#    9.8#
   045  14.5#    6.0#
   060  10.3#    3.9#
   075   4.7#    4.2#
   090   3.8#    3.3#
   105   9.6#    6.0#
   120  14.1#    7.4#
   135  16.6#   10.3#
   150  20.6#   14.5#
   165  20.1#   20.9#
   180  16.9#     X1
   195  16.1#     X2
   210  17.2#     X1
   225  14.4#     X1
   240   9.7#    9.1#
   255   5.7#    7.0#
   270   5.0#   10.3#
   285  10.3#     X1
   300  14.1#     X1
   315  17.1#     X2
   330  21.2#   26.3#
   345  20.3#   25.8#

Smallest turn to a calm course at the same speed
  S30: 30 degrees to starboard   P30: to port   . calm already
  ~ no course is calm, and the turn only gets clear of the failures
  ! she swings through courses where trials failed
  none: no course is calmer at this speed
course  0 kn   12 kn
   000  none    none
   015  none    none
   030  none    none
   045  none    none
   060  none    none
   075  none    none
   090  none    none
   105  none    none
   120  none    none
   135  none    none
   150  none    none
   165  none    none
   180  none    P15~
   195  none    P30~!
   210  none    S30~!
   225  none    S15~
   240  none    none
   255  none    none
   270  none    none
   285  none    P15~
   300  none    S30~!
   315  none    S15~
   330  none    none
   345  none    none
END

# The points are uneven, and there are more of them than fit in the lanes' table.
cat > study << 'END'
ship length=100 beam=16 draught=6 roll_period=12 gm_change=0.3
damping linear=0.04 quadratic=0.2
righting tilt=0.38 lever=0.0076
righting tilt=0.78 lever=0.0156
righting tilt=1.21 lever=0.0242
righting tilt=1.66 lever=0.0332
righting tilt=2.12 lever=0.0423
righting tilt=2.62 lever=0.0523
righting tilt=3.13 lever=0.0624
righting tilt=3.66 lever=0.0729
righting tilt=4.22 lever=0.0840
righting tilt=4.8 lever=0.0954
righting tilt=5.4 lever=0.1071
righting tilt=6.02 lever=0.1192
righting tilt=6.67 lever=0.1318
righting tilt=7.34 lever=0.1446
righting tilt=8.02 lever=0.1575
righting tilt=8.74 lever=0.1711
righting tilt=9.47 lever=0.1847
righting tilt=10.22 lever=0.1985
righting tilt=11 lever=0.2126
righting tilt=11.8 lever=0.2269
righting tilt=12.62 lever=0.2412
righting tilt=13.46 lever=0.2557
righting tilt=14.33 lever=0.2703
righting tilt=15.22 lever=0.2848
righting tilt=16.12 lever=0.2991
righting tilt=17.06 lever=0.3136
righting tilt=18.01 lever=0.3277
righting tilt=18.98 lever=0.3416
righting tilt=19.98 lever=0.3553
righting tilt=21 lever=0.3685
righting tilt=22.04 lever=0.3813
righting tilt=23.1 lever=0.3935
righting tilt=24.19 lever=0.4052
righting tilt=25.3 lever=0.4160
righting tilt=26.42 lever=0.4259
righting tilt=27.58 lever=0.4351
righting tilt=28.75 lever=0.4430
righting tilt=29.94 lever=0.4497
righting tilt=31.16 lever=0.4551
righting tilt=32.4 lever=0.4590
waves height=7.4 period=11 from=90 spread=10
cargo name=crane tonnes=20 height=9 offset=-3 limit=120
limits tilt=20
chart speeds=6 course_step=60
trials count=3 minutes=3 seed=2
END
prints --csv << 'END'
knots,course,grade,trials,failures,over_limits,turn,turn_grade,turn_crosses_failures,tilt,kn_on_crane
6,0,rough,3,0,3,60,calm,false,26.525,147.653
6,60,calm,3,0,0,,,,12.941,73.221
6,120,calm,3,0,0,,,,19.522,84.831
6,180,rough,3,0,2,-60,calm,false,24.121,126.346
6,240,rough,3,0,1,-120,calm,false,32.348,134.833
6,300,rough,3,0,1,120,calm,false,23.200,97.876
END
