#!/bin/sh
# Runs the built program, $PROGRAM, on the owner's own cases for --cargo.
set -eu
. "$(dirname "$0")/helpers.sh"

# The usual study, with three pieces of cargo. One's name is the start of another's.
write_laden_study() {
  write_study "$@"
  change limit=55 limit=45
  add_after limit=45 'cargo name=transformer tonnes=180 height=4 limit=900' \
    'cargo name=top tonnes=20 height=15 offset=-12 limit=110'
}

write_laden_study 'speeds=3,12 course_step=45' 'count=8 minutes=20'
prints --cargo top-tier << 'END'
GM is 1.95 m, and she rolls in 24 s. Her righting curve ends at 40.0 degrees.
Waves of 6 m and 13 s come from 0 degrees.
Each speed and course had 8 trials of 20 min.
Calm: 10 of 16 speeds and courses. Failed: 7 of 128 trials.
Only these speeds and courses were tried, so a turn with no ! may still cross failures.
Calm means calm in these trials, and more trials may find worse.
Cargo shown: 1 of 3. The rest still counts toward calm.

Courses run around the rose, and speed rises outward
  . calm   # over a limit   X trials failed
                                       000
                                 ...............
                           ...........................
                        .................................
   12 kn             .......................................
                   ...........................................
                 ...............................................
               ...................................................
              ..................XXXXXXXXXXXXXXX##..................
             ................XXXXXXXXXXXXXXXXX######................
    3 kn    ...............XXXXXXXXXXXXXXXXXX#########...............
           ...............XXXXXXXXXXXXXXXXXXX##########...............
           .............XXXXXXXXXXXXXXXXXXXX#############.............
          ................XXXXXXXXXXXXXXXXX############................
          .....................XXXXXXX     #######.....................
          ..........................         ..........................
     270  ..........................         ..........................  090
          ..........................         ..........................
          .....................XXXXXXX     #######.....................
          ................XXXXXXXXXXXX#################................
           .............XXXXXXXXXXXXX####################.............
           ...............XXXXXXXXXX###################...............
            ...............XXXXXXXXX##################...............
             ................XXXXXX#################................
              ..................XX###############..................
               ...................................................
                 ...............................................
                   ...........................................
                     .......................................
                        .................................
                           ...........................
                                 ...............
                                       180

Peak tilt in degrees (limit 20)
  # reaches the limit   X3: 3 trials passed the end of the righting curve
course  3 kn   12 kn
   000    X5     2.5
   045  36.7#    2.5
   090   3.4     2.8
   135  23.2#    7.6
   180  35.1#    2.2
   225    X1     4.0
   270   3.7     4.3
   315    X1     3.1

Peak sideways force on top-tier in kN (limit 45)
course  3 kn   12 kn
   000    X5     7.2
   045  83.2#   14.8
   090  20.8    22.9
   135  53.2#   21.9
   180  76.2#    5.8
   225    X1    14.1
   270  17.6    21.4
   315    X1    11.8

Smallest turn to a calm course at the same speed
  S30: 30 degrees to starboard   P30: to port   . calm already
  ~ no course is calm, and the turn only gets clear of the failures
  ! she swings through courses where trials failed
  none: no course is calmer at this speed
course  3 kn   12 kn
   000   S90       .
   045   S45       .
   090     .       .
   135   P45       .
   180   P90       .
   225   S45       .
   270     .       .
   315   P45       .
END

write_laden_study 'speeds=3 course_step=45' 'count=8 minutes=20'
prints --csv --cargo top,top-tier << 'END'
knots,course,grade,trials,failures,over_limits,turn,turn_grade,turn_crosses_failures,tilt,kn_on_top-tier,kn_on_top
3,0,failing,8,5,2,90,calm,false,,,
3,45,rough,8,0,2,45,calm,false,36.678,83.217,129.824
3,90,calm,8,0,0,,,,3.411,20.785,32.790
3,135,rough,8,0,2,-45,calm,false,23.233,53.174,83.858
3,180,rough,8,0,4,-90,calm,false,35.134,76.204,120.648
3,225,failing,8,1,1,45,calm,false,,,
3,270,calm,8,0,0,,,,3.670,17.630,27.764
3,315,failing,8,1,3,-45,calm,false,,,
END

write_laden_study 'speeds=6 course_step=45' 'count=4 minutes=20'
change roll_period=24 roll_period=24,22
prints --csv --cargo top-tier << 'END'
knots,course,grade,trials,failures,over_limits,turn,turn_grade,turn_crosses_failures,tilt,kn_on_top-tier,best_guess,variants_not_calm
6,0,failing,8,5,2,90,calm,false,,,failing,2
6,45,rough,8,0,2,45,calm,false,35.785,86.709,rough,2
6,90,calm,8,0,0,,,,3.484,17.717,calm,0
6,135,calm,8,0,0,,,,16.490,42.476,calm,0
6,180,calm,8,0,0,,,,13.447,32.421,calm,0
6,225,calm,8,0,0,,,,8.552,22.650,calm,0
6,270,calm,8,0,0,,,,3.642,21.626,calm,0
6,315,failing,8,1,1,-45,calm,false,,,rough,2
END

write_laden_study 'speeds=6 course_step=90' 'count=4 minutes=20'
change roll_period=24 roll_period=24,22
prints --cargo top,transformer,top-tier << 'END'
GM is 1.95 m, and she rolls in 24 or 22 s. Her righting curve ends at 40.0 degrees.
Waves of 6 m and 13 s come from 0 degrees.
Each speed and course had 4 trials of 20 min in each of 2 variants.
Calm: 3 of 4 speeds and courses. Failed: 5 of 32 trials.
Only these speeds and courses were tried, so a turn with no ! may still cross failures.
Calm means calm in these trials, and more trials may find worse.
Values between those listed were not tried.
Cargo shown: 3 of 3.

Courses run around the rose, and speed rises outward
  . calm   # over a limit   X trials failed
                                       000
                                 XXXXXXXXXXXXXXX
                           XXXXXXXXXXXXXXXXXXXXXXXXXXX
                        XXXXXXXXXXXXXXXXXXXXXXXXXXXXXXXXX
                     XXXXXXXXXXXXXXXXXXXXXXXXXXXXXXXXXXXXXXX
                   XXXXXXXXXXXXXXXXXXXXXXXXXXXXXXXXXXXXXXXXXXX
                 ...XXXXXXXXXXXXXXXXXXXXXXXXXXXXXXXXXXXXXXXX....
    6 kn       .......XXXXXXXXXXXXXXXXXXXXXXXXXXXXXXXXXXXX........
              ..........XXXXXXXXXXXXXXXXXXXXXXXXXXXXXXXX...........
             .............XXXXXXXXXXXXXXXXXXXXXXXXXXXX..............
            ................XXXXXXXXXXXXXXXXXXXXXXXX.................
           ...................XXXXXXXXXXXXXXXXXXXX....................
           .....................XXXXXXXXXXXXXXXX......................
          ........................XXXXXXXXXXXX.........................
          ..........................XX     X...........................
          ..........................         ..........................
     270  ..........................         ..........................  090
          ..........................         ..........................
          ............................     ............................
          .............................................................
           ...........................................................
           ...........................................................
            .........................................................
             .......................................................
              .....................................................
               ...................................................
                 ...............................................
                   ...........................................
                     .......................................
                        .................................
                           ...........................
                                 ...............
                                       180

Peak tilt in degrees (limit 20)
  # reaches the limit   X3: 3 trials passed the end of the righting curve
course  6 kn
   000    X5
   090   3.5
   180  13.4
   270   3.6

Peak sideways force on top-tier in kN (limit 45)
course  6 kn
   000    X5
   090  17.7
   180  32.4
   270  21.6

Peak sideways force on transformer in kN (limit 900)
course   6 kn
   000     X5
   090  228.0
   180  429.3
   270  282.4

Peak sideways force on top in kN (limit 110)
course  6 kn
   000    X5
   090  27.6
   180  51.2
   270  33.9

Smallest turn to a calm course at the same speed
  S30: 30 degrees to starboard   P30: to port   . calm already
  ~ no course is calm, and the turn only gets clear of the failures
  ! she swings through courses where trials failed
  none: no course is calmer at this speed
course  6 kn
   000   S90
   090     .
   180     .
   270     .

Variants that aren't calm, of 2
  . all are calm   ? the best guess is calm, but others aren't
course  6 kn
   000     2
   090     .
   180     .
   270     .

Calm speeds and courses, if one value were known
  roll_period: 3 if 24, 3 if 22
END

write_laden_study 'speeds=6,12 course_step=45' 'count=4 minutes=20'
is_refused 2 Transformer --cargo top-tier,Transformer
is_refused 2 twice --cargo top,top-tier,top
is_refused 2 empty --cargo top,,top-tier

change limit=900 'limit=900 colour=grey'
is_refused 1 colour --cargo top-tier

# An unknown name is reported before a trial that's too long.
write_study speeds=12 minutes=1000000
change "$cargo" 'cargo name=top tonnes=12 height=24 limit=55'
is_refused 2 hold --cargo hold

# A comment may begin inside a name, a name may begin with a dash, and --cargo may be given twice.
# The mast isn't shown, but still makes two courses rough.
write_study 'speeds=12 course_step=90' 'count=3 minutes=3'
change "$cargo" 'cargo tonnes=12 height=24 limit=55 name=bay#3 offset=18'
add_after offset=18 'cargo name=mast tonnes=2 height=30 limit=2' \
  'cargo name=-aft tonnes=50 height=2 offset=4 limit=900'
prints --csv --cargo -aft --cargo bay << 'END'
knots,course,grade,trials,failures,over_limits,turn,turn_grade,turn_crosses_failures,tilt,kn_on_bay,kn_on_-aft
12,0,calm,3,0,0,,,,1.263,4.248,14.981
12,90,rough,3,0,2,90,calm,false,2.752,15.221,55.493
12,180,calm,3,0,0,,,,1.404,4.026,14.441
12,270,rough,3,0,3,90,calm,false,2.746,14.192,51.962
END
