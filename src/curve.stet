// The righting curve: the lever, GZ, that turns the ship back upright at each tilt.

// A tilt in degrees, and the righting lever there in metres.
pub data Point { tilt: F64, lever: F64 }

// Straight lines join the points. The first point is the upright ship, and the last is the end of
// the curve. The curve is the same to port and to starboard.
pub type Curve { pub readonly points: List<Point> } where points.size >= 2

// From `start` up to the next segment's start, the lever is `intercept + slope * tilt`. Unlike a
// Point's, these tilts are in radians.
pub data Segment { start: F64, intercept: F64, slope: F64 }

pub table Problem | message: Str {
  too_short       | "the righting curve needs a point with a tilt above 0"
  out_of_order    | "the righting curve's tilts must rise from 0 to at most 180"
  listing         | "the righting lever at a tilt of 0 must be 0"
  unstable        | "the first righting lever past upright must be above 0"
}

// A drop to zero in fewer degrees than this is sheer. The allowance is for rounding, which leaves
// tilts such as 31.8 and 32.3 a hair under half a degree apart.
const sheer_width = 0.5 - 1e-13

// The upright point may be left out. The curve is cut where its lever first falls to zero, or at
// the top of that drop if it's sheer, since rolling on so steep a piece would take very short
// steps.
pub fn Curve.new(entered: [Point]) -> Curve {
  heeled = past_upright(entered)
  first = heeled.first() else fail Problem.too_short
  var previous_tilt = 0.0
  for point in heeled {
    if not (previous_tilt < point.tilt <= 180.0) { fail Problem.out_of_order }
    previous_tilt = point.tilt
  }

  if not (first.lever > 0.0) { fail Problem.unstable }

  var points: List<Point> = [Point { tilt: 0.0, lever: 0.0 }, first]
  for point in heeled[1..] {
    if point.lever <= 0.0 {
      above = points[points.size - 1]
      if point.tilt - above.tilt >= sheer_width { points.push(vanishing_point(above, point)) }
      break
    }

    points.push(point)
  }

  Curve { points }
}

fn past_upright(entered: [Point]) -> [Point] {
  if entered.first() is some(first) and first.tilt == 0.0 {
    if first.lever != 0.0 { fail Problem.listing }
    return entered[1..]
  }

  entered
}

fn vanishing_point(above: Point, below: Point) -> Point {
  share = above.lever / (above.lever - below.lever)
  Point { tilt: above.tilt + share * (below.tilt - above.tilt), lever: 0.0 }
}

// The tilt in degrees past which a trial has failed.
pub fn Curve.end(self) -> F64 { @points[@points.size - 1].tilt }

// GM in metres, which is the curve's slope at upright.
pub fn Curve.metacentric_height(self) -> F64 { @points[1].lever / @points[1].tilt.to_radians() }

pub fn Curve.segments(self) -> List<Segment> {
  List.filled_by(@points.size - 1, i => {
    (low, high) = (@points[i], @points[i + 1])
    start = low.tilt.to_radians()
    slope = (high.lever - low.lever) / (high.tilt - low.tilt).to_radians()
    Segment { start, intercept: low.lever - slope * start, slope }
  })
}
