// A quick roll that follows the one in lanes.stet closely, and estimates how far it may stray.
//
// It takes the same Runge-Kutta steps, so the two differ almost only in their water. A small error
// in the tilt and the rate obeys the ship's equation, linearized, so their covariance is carried
// along too. It grows where the roll is sensitive, and fades where it's damped.
//
// The margins are estimates, and not bounds. Their factors were set by comparing the two rolls on
// varied ships. Smaller ones are quicker, but can change a chart, so run slow/compare.sh after any
// edit here.
import math { tau }
import ./hull { Hull, Line, Water }
import ./rows { Row, add, lanes, larger, loaded, moved, zeros }
import ./surface { Accuracy }

// The covariance moves on once in this many steps.
const steps_a_check = 4

// How many standard deviations of the error are allowed for.
const safety: F32 = 8.0

// The variance of a check's kick, as a share of its square. Without it the covariance can collapse
// onto a line, and then miss growth in a slightly different direction.
const kick_doubt: F32 = 0.01

// The slope shares a transform with the weakening, and takes on this share of its error.
const leak: F32 = 0.1

// This share of the tilt is added to its margin, to cover rounding.
const slack: F32 = 2e-4

// What a step leaves for working out the forces on cargo. `lean` is the tilt less the water's
// slope.
pub data Instant { lean: Row = zeros, acceleration: Row = zeros, rate: Row = zeros }

// The greatest size of each quantity over some steps. It's also used for the errors in them.
pub data Extremes {
  tilt: Row = zeros,
  lean: Row = zeros,
  acceleration: Row = zeros,
  rate: Row = zeros,
}

pub type Sketch {
  dt: F32,
  accuracy: Accuracy,
  tilt: Row,
  rate: Row = zeros,
  errors: Covariance = Covariance {},

  // What each check adds to the rate's variance, in any case and for the righting acceleration.
  steady_noise: Row = zeros,
  righting_noise: Row = zeros,

  last_slope: Row,            // of the curve, at the last check
  corner_noise: Row = zeros,  // the error in the rate from each unit of a corner times the rate
}

data Covariance { tilt: Row = zeros, both: Row = zeros, rate: Row = zeros }

// The greatest values that the checks have seen in a block.
data Checked { variance: Row = zeros, pull: Row = zeros, righting: Row = zeros }

pub simd fn Sketch.new(hull: Hull, start_tilt: F32, dt: F32, accuracy: Accuracy) -> Sketch {
  Accuracy { deviation, share, blur, impulse, blur_time } = accuracy
  tilt = [start_tilt; lanes]
  start = hull.line_at(tilt)
  righting = start.at(tilt)
  var sketch = Sketch { dt, accuracy, tilt, last_slope: start.slope }

  // An error in the water pushes her the same way for about one roll. The blur is too quick to do
  // that, apart from the little of it that's mixed down by the curve's bends and the damping.
  lasting = F32(tau) / hull.stiffness.sqrt() * F32(steps_a_check) * dt
  mixed = 0.02 * hull.stiffness * blur_time * blur_time
  for k in 0..lanes {
    slope = share * 0.3 * (deviation.slope[k] + leak * deviation.weakening[k])
      + mixed * blur.slope[k]
      + 1e-10
    weakening = share * (0.5 * deviation.weakening[k] + 0.05) + mixed * blur.weakening[k]
    sketch.steady_noise[k] = lasting * squared(hull.stiffness * slope)
    sketch.righting_noise[k] = lasting * squared(weakening)
    sketch.corner_noise[k] = 0.5 * blur.weakening[k] * blur_time * blur_time

    // The blur makes her quiver. If she began at rest, and not in step with that, she'd be left
    // with a roll. Starting her at the quiver's rate removes all but a share of it.
    sketch.rate[k] = hull.stiffness * impulse.slope[k] + righting[k] * impulse.weakening[k]
    push = hull.stiffness * blur.slope[k] + righting[k].abs() * blur.weakening[k]
    left = 0.05 + blur_time * (start.slope[k].abs().sqrt() + hull.linear_damping)
    sketch.errors.rate[k] = squared(3.0 / safety * left * push * blur_time)
  }

  sketch
}

inline fn squared(x: F32) -> F32 { x * x }

// Takes a step for each instant, and writes there the state that it starts from. `water` is for
// each half step. Returns the instants' extremes, and how far any of them may be from the lanes'
// own.
pub simd fn Sketch.advance(
  edit self,
  hull: Hull,
  water: [Water],
  edit instants: [Instant],
) -> (Extremes, Extremes) {
  require water.size > 2 * instants.size

  if hull.grid is some(grid) {
    @advance_by(hull, tilt => grid.line_at(tilt), water, edit instants)
  } else {
    @advance_by(hull, tilt => hull.line_at(tilt), water, edit instants)
  }
}

inline fn Sketch.advance_by(
  edit self,
  hull: Hull,
  line_at: fn(Row) -> Line,
  water: [Water],
  edit instants: [Instant],
) -> (Extremes, Extremes) {
  require water.size > 2 * instants.size

  (dt, half_dt, sixth_dt) = ([@dt; lanes], [@dt / 2.0; lanes], [@dt / 6.0; lanes])
  var tilt = loaded(@tilt), rate = loaded(@rate)
  var most_tilt = zeros, pull = zeros, checked = Checked {}
  first_line = line_at(tilt)
  var intercept = loaded(first_line.intercept), slope = loaded(first_line.slope)
  first = hull.acceleration(water[0], first_line.at(tilt), rate)
  var next_middle = moved(moved(tilt, rate, half_dt), first, [@dt * @dt / 8.0; lanes])
  var next_end = moved(moved(tilt, rate, dt), first, [@dt * @dt / 2.0; lanes])
  for k in 0..lanes {
    checked.variance[k] = @errors.size(hull, k)
    checked.pull[k] = F32(steps_a_check) * slope[k].abs()
    checked.righting[k] = slope[k].mul_add(tilt[k], intercept[k]).abs()
  }

  for step, edit instant in instants {
    (start, middle, end) = (water[2 * step], water[2 * step + 1], water[2 * step + 2])
    righting = moved(intercept, slope, tilt)
    a1 = hull.acceleration(start, righting, rate)
    for k in 0..lanes { instant.lean[k] = tilt[k] - start.slope[k] }
    for k in 0..lanes { instant.acceleration[k] = a1[k] }
    for k in 0..lanes { instant.rate[k] = rate[k] }
    for k in 0..lanes {
      most_tilt[k] = larger(most_tilt[k], tilt[k].abs())
      pull[k] = (start.weakening[k] - 1.0).mul_add(slope[k], pull[k])
    }

    // The stages come in pairs whose tilts are almost the same, so one lookup serves each pair.
    (halfway, whole_way) = (moved(tilt, rate, half_dt), moved(tilt, rate, dt))
    (middle_line, end_line) = (line_at(next_middle), line_at(next_end))
    a2 = hull.acceleration(middle, middle_line.at(halfway), moved(rate, a1, half_dt))
    tilt3 = moved(halfway, a1, [@dt * @dt / 4.0; lanes])
    a3 = hull.acceleration(middle, middle_line.at(tilt3), moved(rate, a2, half_dt))
    tilt4 = moved(whole_way, a2, [@dt * @dt / 2.0; lanes])
    a4 = hull.acceleration(end, end_line.at(tilt4), moved(rate, a3, dt))

    // Guessing the next step's tilts from this one's means that its lookups needn't wait.
    for k in 0..lanes {
      next_middle[k] = a2[k].mul_add(1.125 * @dt * @dt, rate[k].mul_add(dt[k], halfway[k]))
      next_end[k] = a2[k].mul_add(2.0 * @dt * @dt, rate[k].mul_add(dt[k], whole_way[k]))
    }

    for k in 0..lanes {
      inner = a2[k] + a3[k]
      tilt[k] = (a1[k] + inner).mul_add(@dt * @dt / 6.0, whole_way[k])
      rate[k] = (a1[k] + inner + inner + a4[k]).mul_add(sixth_dt[k], rate[k])
    }

    for k in 0..lanes {
      (intercept[k], slope[k]) = (end_line.intercept[k], end_line.slope[k])
    }

    if step % steps_a_check == steps_a_check - 1 {
      for k in 0..lanes {
        @check(hull, k, pull[k], slope[k], righting[k], rate[k], a1[k])
        checked.variance[k] = larger(checked.variance[k], @errors.size(hull, k))
        checked.pull[k] = larger(checked.pull[k], pull[k].abs())
        checked.righting[k] = larger(checked.righting[k], righting[k].abs())
        pull[k] = 0.0
      }
    }
  }

  for k in 0..lanes { (@tilt[k], @rate[k]) = (tilt[k], rate[k]) }

  var lean = zeros, acceleration = zeros, most_rate = zeros
  for instant in instants {
    for k in 0..lanes {
      lean[k] = larger(lean[k], instant.lean[k].abs())
      acceleration[k] = larger(acceleration[k], instant.acceleration[k].abs())
      most_rate[k] = larger(most_rate[k], instant.rate[k].abs())
    }
  }

  extremes = Extremes { tilt: most_tilt, lean, acceleration, rate: most_rate }
  (extremes, @margins(hull, extremes, checked))
}

// Moves a lane's covariance on. `pull` is the sum over the steps of the acceleration that each
// radian of error would have added.
inline fn Sketch.check(
  edit self,
  hull: Hull,
  k: Size,
  pull: F32,
  slope: F32,
  righting: F32,
  rate: F32,
  acceleration: F32,
) {
  require k < lanes

  // The second term of the kick makes up for the long stride, so that the error keeps her period.
  time = F32(steps_a_check) * @dt
  kick = pull * pull.mul_add(@dt * @dt * time / 12.0, @dt)
  damping = hull.damping_slope(rate) * time
  kept = damping.mul_add(damping.mul_add(0.5, -1.0), 1.0)
  from_water = squared(righting).mul_add(@righting_noise[k], @steady_noise[k])

  // At a corner of the curve, a stage may be on the other side from its lookup. A corner is also
  // sudden enough to catch the blur on one side of its swing.
  corners = slope - replace(edit @last_slope[k], slope)
  from_corners = squared(corners)
    * (squared(acceleration * (@dt * @dt * @dt / 24.0)) + squared(rate * @corner_noise[k]))
  noise = (kick_doubt * squared(kick)).mul_add(@errors.tilt[k], from_water + from_corners)

  // The rate's error is kicked and damped, and then the tilt's drifts by it.
  (tilt, damped) = (@errors.tilt[k], kept * @errors.both[k])
  both = kick.mul_add(tilt, damped)
  of_rate = kick.mul_add(both + damped, squared(kept).mul_add(@errors.rate[k], noise))
  drifted = time.mul_add(of_rate, both)
  (@errors.tilt[k], @errors.both[k], @errors.rate[k]) =
    (time.mul_add(both + drifted, tilt), drifted, of_rate)
}

// The variance of the error's amplitude, in radians squared.
inline fn Covariance.size(self, hull: Hull, k: Size) -> F32 {
  require k < lanes

  @rate[k].mul_add(1.0 / hull.stiffness, @tilt[k])
}

inline fn Sketch.margins(self, hull: Hull, extremes: Extremes, checked: Checked) -> Extremes {
  Accuracy { deviation, share, blur, blur_time, .. } = @accuracy
  most_share = 4.0 * safety * share  // where the water is at four standard deviations
  var margins = Extremes {}
  for k in 0..lanes {
    // The error in the waves themselves may be slow enough for her to follow.
    wrong_slope = most_share * (deviation.slope[k] + leak * deviation.weakening[k])
    slope = blur.slope[k] + wrong_slope
    weakening = blur.weakening[k] + most_share * deviation.weakening[k]
    push = hull.stiffness * slope + 1.5 * checked.righting[k] * weakening
    stiffness = hull.stiffness + checked.pull[k] * F32(1.5 / F64(steps_a_check))
    strayed = safety * checked.variance[k].sqrt() + slack * extremes.tilt[k]
    (tilt, rate) =
      (strayed + 2.0 * push * blur_time * blur_time, strayed * stiffness.sqrt() + push * blur_time)
    margins.tilt[k] = tilt + wrong_slope
    margins.lean[k] = tilt + slope
    margins.rate[k] = rate
    margins.acceleration[k] = push + stiffness * tilt + hull.damping_slope(extremes.rate[k]) * rate
  }

  margins
}

// Stands a lane upright again, so that its numbers can't run away after its trial has ended.
pub fn Sketch.rest(edit self, k: Size) {
  require k < lanes

  (@tilt[k], @rate[k]) = (0.0, 0.0)
  (@errors.tilt[k], @errors.both[k], @errors.rate[k]) = (0.0, 0.0, 0.0)
}
