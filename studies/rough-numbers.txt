# The ship and the gale of container-ship.txt, when her roll period and the gale's period are only
# known roughly. Each list begins with the best guess. Only the listed values are tried, and none
# between them.
# Lengths are in metres, periods in seconds, and angles in degrees.

ship length=262 beam=40 draught=12.3 roll_period=24,22,26 gm_change=0.5
damping linear=0.025 quadratic=0.25

# The righting curve, which stops where water would flood in.
righting tilt=5  lever=0.17
righting tilt=10 lever=0.36
righting tilt=15 lever=0.58
righting tilt=20 lever=0.84
righting tilt=25 lever=1.10
righting tilt=30 lever=1.26
righting tilt=35 lever=1.28
righting tilt=40 lever=1.15

waves height=6 period=13,12,14 from=0 spread=20
waves height=3 period=17 from=270 spread=10 peakedness=6

# Heights are above her centre of gravity, offsets to starboard, and limits in kilonewtons.
cargo name=top-tier tonnes=12 height=24 offset=18 limit=55
cargo name=transformer tonnes=180 height=4 offset=0 limit=700

limits tilt=20
chart speeds=0,3,6,9,12,15,18,21,24 course_step=15
trials count=32 minutes=30 seed=1
