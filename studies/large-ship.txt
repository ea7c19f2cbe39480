# A large container ship, in the detail that the program's speed is measured on: 93,600 trials.
# She is invented. Lengths are in metres, periods in seconds, and angles in degrees.

ship length=366 beam=48.2 draught=14.5 roll_period=26 gm_change=0.55
damping linear=0.025 quadratic=0.25

righting tilt=2  lever=0.070
righting tilt=4  lever=0.141
righting tilt=6  lever=0.215
righting tilt=8  lever=0.293
righting tilt=10 lever=0.377
righting tilt=12 lever=0.467
righting tilt=14 lever=0.567
righting tilt=16 lever=0.676
righting tilt=18 lever=0.797
righting tilt=20 lever=0.933
righting tilt=22 lever=1.086
righting tilt=24 lever=1.257
righting tilt=26 lever=1.450
righting tilt=28 lever=1.669
righting tilt=30 lever=1.815
righting tilt=32 lever=1.903
righting tilt=34 lever=1.974
righting tilt=36 lever=2.024
righting tilt=38 lever=2.053
righting tilt=40 lever=2.059
righting tilt=42 lever=2.040
righting tilt=44 lever=1.996
righting tilt=46 lever=1.927
righting tilt=48 lever=1.833
righting tilt=50 lever=1.713
righting tilt=52 lever=1.569
righting tilt=54 lever=1.402
righting tilt=56 lever=1.213
righting tilt=58 lever=1.003
righting tilt=60 lever=0.774

waves height=6 period=13 from=0 spread=20
waves height=3 period=17 from=290 spread=10 peakedness=6

cargo name=bay10-01 tonnes=30 height=-11.75 offset=0 limit=112
cargo name=bay10-02 tonnes=28 height=2.25 offset=-8.775 limit=107
cargo name=bay10-03 tonnes=22 height=11.25 offset=13.65 limit=92
cargo name=bay10-04 tonnes=14 height=20.25 offset=-21.45 limit=64
cargo name=bay10-05 tonnes=8 height=29.25 offset=21.45 limit=42
cargo name=bay30-06 tonnes=31 height=-11.25 offset=0 limit=116
cargo name=bay30-07 tonnes=29 height=2.75 offset=8.325 limit=111
cargo name=bay30-08 tonnes=23 height=11.75 offset=-12.95 limit=96
cargo name=bay30-09 tonnes=15 height=20.75 offset=20.35 limit=68
cargo name=bay30-10 tonnes=9 height=29.75 offset=-20.35 limit=46
cargo name=bay50-11 tonnes=32 height=-10.75 offset=0 limit=120
cargo name=bay50-12 tonnes=30 height=3.25 offset=-7.875 limit=115
cargo name=bay50-13 tonnes=24 height=12.25 offset=12.25 limit=100
cargo name=bay50-14 tonnes=16 height=21.25 offset=-19.25 limit=72
cargo name=bay50-15 tonnes=10 height=30.25 offset=19.25 limit=50
cargo name=bay70-16 tonnes=33 height=-10.25 offset=0 limit=124
cargo name=bay70-17 tonnes=31 height=3.75 offset=7.425 limit=119
cargo name=bay70-18 tonnes=25 height=12.75 offset=-11.55 limit=104
cargo name=bay70-19 tonnes=17 height=21.75 offset=18.15 limit=76
cargo name=bay70-20 tonnes=11 height=30.75 offset=-18.15 limit=54

limits tilt=20
chart speeds=0,1,2,3,4,5,6,7,8,9,10,11,12,13,14,15,16,17,18,19,20,21,22,23,24,25 course_step=5
trials count=50 minutes=30 seed=1
