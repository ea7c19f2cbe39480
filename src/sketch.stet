// A quick roll that follows the one in lanes.stet closely, and estimates how far it may stray.
//
// It takes the same Runge-Kutta steps, so the two differ only in their water. A small error in the
// tilt and the rate goes through those steps too, linearized, and so does their covariance. It
// grows where the roll is sensitive, and fades where it's damped. That has to be done stage by
// stage: any error in the rate of growth is compounded over hundreds of rolls.
//
// The margins are estimates, and not bounds. Their factors were set by comparing the two rolls on
// varied ships. Smaller ones are quicker, but can change a chart, so run slow/compare.sh after any
// edit here.
import math { tau }
import ./hull { Hull, Tangent, Water }
import ./rows { Row, lanes, larger, loaded, moved, zeros }
import ./surface { Accuracy }

// How many standard deviations of the error are allowed for.
const safety: F32 = 8.0

// The variance of the kick that an error gets in a step, as a share of its square. Without it the
// covariance can collapse onto a line, and then miss growth in a slightly different direction.
const kick_doubt: F32 = 0.04

// The slope shares a transform with the weakening, and takes on this share of its error.
const leak: F32 = 0.1

// This share of the tilt is added to its margin, to cover rounding.
const slack: F32 = 2e-4

// What a step leaves for working out the forces on cargo. `lean` is the tilt less the water's
// slope.
pub data Instant { lean: Row = zeros, acceleration: Row = zeros, rate: Row = zeros }

// The greatest size of each quantity over some steps. It's also used for the errors in them.
pub data Extremes {
  tilt: Row = zeros,
  lean: Row = zeros,
  acceleration: Row = zeros,
  rate: Row = zeros,
}

pub type Sketch {
  dt: F32,
  accuracy: Accuracy,
  tilt: Row,
  rate: Row = zeros,
  errors: Covariance = Covariance {},

  // What each step adds to the rate's variance, in any case and for the righting acceleration.
  steady_noise: Row = zeros,
  righting_noise: Row = zeros,

  corner_noise: Row = zeros,  // the error in the rate from each unit of a corner times the rate
}

data Covariance { tilt: Row = zeros, both: Row = zeros, rate: Row = zeros }

// The greatest values at the start of any step in a block. `strength` is 1 less the weakening.
data Greatest { variance: Row = zeros, strength: Row = zeros, righting: Row = zeros }

pub simd fn Sketch.new(hull: Hull, start_tilt: F32, dt: F32, accuracy: Accuracy) -> Sketch {
  Accuracy { deviation, share, blur, impulse, blur_time } = accuracy
  tilt = [start_tilt; lanes]
  start = hull.tangent_at(tilt)
  righting = start.at(tilt)
  var sketch = Sketch { dt, accuracy, tilt }

  // An error in the water pushes her the same way for about one roll. The blur is too quick to do
  // that, apart from the little of it that's mixed down by the curve's bends and the damping.
  lasting = F32(tau) / hull.stiffness.sqrt() * dt
  mixed = 0.02 * hull.stiffness * blur_time * blur_time
  for k in 0..lanes {
    slope = share[k] * 0.3 * (deviation.slope[k] + leak * deviation.weakening[k])
      + mixed * blur.slope[k]
      + 1e-10
    weakening = share[k] * (0.5 * deviation.weakening[k] + 0.05) + mixed * blur.weakening[k]
    sketch.steady_noise[k] = lasting * squared(hull.stiffness * slope)
    sketch.righting_noise[k] = lasting * squared(weakening)
    sketch.corner_noise[k] = 0.5 * blur.weakening[k] * blur_time * blur_time

    // The blur makes her quiver. If she began at rest, and not in step with that, she'd be left
    // with a roll. Starting her at the quiver's rate removes all but a share of it.
    sketch.rate[k] = hull.stiffness * impulse.slope[k] + righting[k] * impulse.weakening[k]
    push = hull.stiffness * blur.slope[k] + righting[k].abs() * blur.weakening[k]
    left = 0.05 + blur_time * (start.slope[k].abs().sqrt() + hull.linear_damping)
    sketch.errors.rate[k] = squared(3.0 / safety * left * push * blur_time)

    // The quiver's tilt is left too. That changes the size of her roll, and so its period.
    sketch.errors.tilt[k] = squared(3.0 / safety * push * blur_time * blur_time)
  }

  sketch
}

inline fn squared(x: F32) -> F32 { x * x }

// Takes a step for each instant, and writes there the state that it starts from. `water` is for
// each half step. Returns the instants' extremes, and how far any of them may be from the lanes'
// own.
pub simd fn Sketch.advance(
  edit self,
  hull: Hull,
  water: [Water],
  edit instants: [Instant],
) -> (Extremes, Extremes) {
  require water.size > 2 * instants.size

  if hull.grid is some(grid) {
    @advance_by(hull, tilt => grid.tangent_at(tilt), water, edit instants)
  } else {
    @advance_by(hull, tilt => hull.tangent_at(tilt), water, edit instants)
  }
}

inline fn Sketch.advance_by(
  edit self,
  hull: Hull,
  tangent_at: fn(Row) -> Tangent,
  water: [Water],
  edit instants: [Instant],
) -> (Extremes, Extremes) {
  require water.size > 2 * instants.size

  (dt, half_dt, sixth_dt) = ([@dt; lanes], [@dt / 2.0; lanes], [@dt / 6.0; lanes])
  var tilt = loaded(@tilt), rate = loaded(@rate)
  var most_tilt = zeros, greatest = Greatest {}
  for step, edit instant in instants {
    (start, middle, end) = (water[2 * step], water[2 * step + 1], water[2 * step + 2])
    tilt2 = moved(tilt, rate, half_dt)
    (tangent1, tangent2) = (tangent_at(tilt), tangent_at(tilt2))
    righting = tangent1.at(tilt)
    a1 = hull.acceleration(start, righting, rate)
    rate2 = moved(rate, a1, half_dt)
    a2 = hull.acceleration(middle, tangent2.at(tilt2), rate2)
    rate3 = moved(rate, a2, half_dt)
    (tilt3, tilt4) = (moved(tilt, rate2, half_dt), moved(tilt, rate3, dt))
    (tangent3, tangent4) = (tangent_at(tilt3), tangent_at(tilt4))
    a3 = hull.acceleration(middle, tangent3.at(tilt3), rate3)
    rate4 = moved(rate, a3, dt)
    a4 = hull.acceleration(end, tangent4.at(tilt4), rate4)
    for k in 0..lanes { instant.lean[k] = tilt[k] - start.slope[k] }
    for k in 0..lanes { instant.acceleration[k] = a1[k] }
    for k in 0..lanes { instant.rate[k] = rate[k] }
    for k in 0..lanes {
      stages = [
        Stage.new(hull, start.weakening[k], tangent1.slope[k], rate[k]),
        Stage.new(hull, middle.weakening[k], tangent2.slope[k], rate2[k]),
        Stage.new(hull, middle.weakening[k], tangent3.slope[k], rate3[k]),
        Stage.new(hull, end.weakening[k], tangent4.slope[k], rate4[k]),
      ]

      most_tilt[k] = larger(most_tilt[k], tilt[k].abs())
      greatest.variance[k] = larger(greatest.variance[k], @errors.size(hull, k))
      greatest.strength[k] = larger(greatest.strength[k], (start.weakening[k] - 1.0).abs())
      greatest.righting[k] = larger(greatest.righting[k], righting[k].abs())

      corners = (tangent2.slope[k] - tangent1.slope[k]).abs()
        + (tangent4.slope[k] - tangent2.slope[k]).abs()
      @errors.advance(k, stages, @dt, @noise(k, stages[1].pull, corners, righting[k], rate[k]))
    }

    for k in 0..lanes {
      tilt[k] = (rate2[k] + rate3[k]).mul_add(2.0, rate[k] + rate4[k]).mul_add(sixth_dt[k], tilt[k])
      rate[k] = (a2[k] + a3[k]).mul_add(2.0, a1[k] + a4[k]).mul_add(sixth_dt[k], rate[k])
    }
  }

  for k in 0..lanes { (@tilt[k], @rate[k]) = (tilt[k], rate[k]) }

  var lean = zeros, acceleration = zeros, most_rate = zeros
  for instant in instants {
    for k in 0..lanes {
      lean[k] = larger(lean[k], instant.lean[k].abs())
      acceleration[k] = larger(acceleration[k], instant.acceleration[k].abs())
      most_rate[k] = larger(most_rate[k], instant.rate[k].abs())
    }
  }

  extremes = Extremes { tilt: most_tilt, lean, acceleration, rate: most_rate }
  (extremes, @margins(hull, extremes, greatest))
}

// What a step adds to the variance of a lane's rate. `corners` is how much the curve's slope
// changes on the way, since a corner is sudden enough to catch the blur on one side of its swing.
inline fn Sketch.noise(self, k: Size, pull: F32, corners: F32, righting: F32, rate: F32) -> F32 {
  require k < lanes

  from_water = squared(righting).mul_add(@righting_noise[k], @steady_noise[k])
  from_corners = squared(corners * rate * @corner_noise[k])
  (kick_doubt * squared(pull * @dt)).mul_add(@errors.tilt[k], from_water + from_corners)
}

// At one stage of a step, the acceleration that's added by each unit of error in the tilt, and
// taken away by each in the rate.
data Stage { pull: F32, damping: F32 }

inline fn Stage.new(hull: Hull, weakening: F32, curve_slope: F32, rate: F32) -> Stage {
  Stage { pull: (weakening - 1.0) * curve_slope, damping: hull.damping_slope(rate) }
}

inline fn Stage.acceleration(self, tilt: F32, rate: F32) -> F32 {
  @pull.mul_add(tilt, -@damping * rate)
}

// What a step makes of a small error in the tilt and the rate.
inline fn carried(stages: [Stage; 4], dt: F32, tilt: F32, rate: F32) -> (F32, F32) {
  (halfway, whole_way) = (rate.mul_add(dt / 2.0, tilt), rate.mul_add(dt, tilt))
  a1 = stages[0].acceleration(tilt, rate)
  a2 = stages[1].acceleration(halfway, a1.mul_add(dt / 2.0, rate))
  a3 = stages[2].acceleration(a1.mul_add(dt * dt / 4.0, halfway), a2.mul_add(dt / 2.0, rate))
  a4 = stages[3].acceleration(a2.mul_add(dt * dt / 2.0, whole_way), a3.mul_add(dt, rate))
  inner = a2 + a3
  (
    (a1 + inner).mul_add(dt * dt / 6.0, whole_way),
    inner.mul_add(2.0, a1 + a4).mul_add(dt / 6.0, rate),
  )
}

// The step is the matrix M = (a b; c d), and takes a lane's covariance C to M C Mᵀ.
inline fn Covariance.advance(edit self, k: Size, stages: [Stage; 4], dt: F32, noise: F32) {
  require k < lanes

  (a, c) = carried(stages, dt, 1.0, 0.0)
  (b, d) = carried(stages, dt, 0.0, 1.0)
  top = (a.mul_add(@tilt[k], b * @both[k]), a.mul_add(@both[k], b * @rate[k]))
  bottom = (c.mul_add(@tilt[k], d * @both[k]), c.mul_add(@both[k], d * @rate[k]))
  @tilt[k] = a.mul_add(top.0, b * top.1)
  @both[k] = c.mul_add(top.0, d * top.1)
  @rate[k] = c.mul_add(bottom.0, d.mul_add(bottom.1, noise))
}

// The variance of the error's amplitude, in radians squared.
inline fn Covariance.size(self, hull: Hull, k: Size) -> F32 {
  require k < lanes

  @rate[k].mul_add(1.0 / hull.stiffness, @tilt[k])
}

inline fn Sketch.margins(self, hull: Hull, extremes: Extremes, greatest: Greatest) -> Extremes {
  Accuracy { deviation, share, blur, blur_time, .. } = @accuracy
  var margins = Extremes {}
  for k in 0..lanes {
    most_share = 4.0 * safety * share[k]  // where the water is at four standard deviations

    // The error in the waves themselves may be slow enough for her to follow.
    wrong_slope = most_share * (deviation.slope[k] + leak * deviation.weakening[k])
    slope = blur.slope[k] + wrong_slope
    weakening = blur.weakening[k] + most_share * deviation.weakening[k]
    push = hull.stiffness * slope + 1.5 * greatest.righting[k] * weakening
    strayed = safety * greatest.variance[k].sqrt() + slack * extremes.tilt[k]
    tilt = strayed + 2.0 * push * blur_time * blur_time
    margins.tilt[k] = tilt + wrong_slope

    // The exact roll may be on a steep piece of the curve that the sketch stepped over.
    steepest = hull.steepest_within(extremes.tilt[k] + margins.tilt[k])
    stiffness = hull.stiffness + 1.5 * greatest.strength[k] * steepest
    rate = strayed * stiffness.sqrt() + push * blur_time
    margins.lean[k] = tilt + slope
    margins.rate[k] = rate
    margins.acceleration[k] = push + stiffness * tilt + hull.damping_slope(extremes.rate[k]) * rate
  }

  margins
}

// Stands a lane upright again, so that its numbers can't run away after its trial has ended.
pub fn Sketch.rest(edit self, k: Size) {
  require k < lanes

  (@tilt[k], @rate[k]) = (0.0, 0.0)
  (@errors.tilt[k], @errors.both[k], @errors.rate[k]) = (0.0, 0.0, 0.0)
}
