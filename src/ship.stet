// The loaded ship, and what each wave does to her. Her tilt to starboard, in radians, follows
//
//   tilt'' = w² (slope(t) - (1 - weakening(t)) GZ(tilt) / GM) - (2 w linear + quadratic |tilt'|) tilt'
//
// where w is her natural frequency. `slope` rolls her directly. `weakening` is the share of her
// stability that a crest amidships takes away, and it builds a roll up if it comes twice in each.
import math { pi, tau }
import ./curve { Curve }
import ./sea { Sea, Wave, wave_number }

pub const metres_a_second_in_a_knot = 1852.0 / 3600.0

// After more steps than this, rounding to 32 bits has spoiled the waves' phases.
pub const max_steps = 1 << 24

// Lengths are in metres.
pub data Ship {
  length: F64,
  beam: F64,
  draught: F64,
  roll_period: F64,        // in seconds, for small rolls in still water
  linear_damping: F64,     // as a share of critical damping
  quadratic_damping: F64,  // for each radian
  gm_change: F64,          // GM lost for each metre of crest amidships, in a wave of her own length
  curve: Curve,
  cargo: List<Cargo>,
}

// The sideways force on it, toward starboard, is
// `tonnes * (g sin(tilt - slope) - height * tilt'' + offset * tilt'²)` kilonewtons.
pub data Cargo {
  name: Text,
  tonnes: F64,
  height: F64,  // above the ship's centre of gravity
  offset: F64,  // to starboard of the centreline
}

// One wave as the ship feels it. At the angle `frequency * t + phase`, it adds `slope * sin(angle)`
// to slope(t), and `weakening * cos(angle)` to weakening(t).
pub data Push { frequency: F64, phase: F64, slope: F64, weakening: F64 }

// The ship's natural roll frequency, in radians a second.
pub fn Ship.frequency(self) -> F64 { tau / @roll_period }

// `course` is in compass degrees.
pub inline fn Ship.meet(self, wave: Wave, knots: F64, course: F64) -> Push {
  number = wave_number(wave.frequency)
  bearing = wave.from - course.to_radians()
  (along, across) = (number * bearing.cos(), number * bearing.sin())

  // A short wave fades above the keel, and its slope averages out along and across the hull.
  fading =
    number * @draught / 2.0 + (along * @length).powi(2) / 50.0 + (across * @beam).powi(2) / 24.0
  crest = wave.amplitude * effective_crest((along * @length / 2.0).abs())
  Push {
    frequency: wave.frequency + along * knots * metres_a_second_in_a_knot,
    phase: wave.phase,
    slope: wave.amplitude * across * (-fading).exp(),
    weakening: crest * @gm_change / @curve.metacentric_height(),
  }
}

// Grim's effective wave: how much of a wave acts as one of the ship's own length, with its crest
// amidships. `span` is the wave's angle over half her length. This is 2 span sin(span) / (pi² -
// span²), arranged so that it's exact where that would divide 0 by 0.
inline fn effective_crest(span: F64) -> F64 {
  gap = pi - span
  sinc = if gap == 0.0 { 1.0 } else { gap.sin() / gap }
  2.0 * span / (pi + span) * sinc
}

// A trial starts at rest at `start_tilt` degrees, and takes `steps` equal steps in `seconds`.
pub data Run { start_tilt: F64, seconds: F64, steps: Int where 1 <= it <= max_steps }

pub fn Run.step_seconds(self) -> F64 { @seconds / F64(@steps) }

pub data TooManySteps {}

// Chooses steps that are short beside the quickest thing that can happen at this speed.
pub fn Ship.plan_run(self, sea: Sea, knots: F64, start_tilt: F64, seconds: F64) -> Run {
  gm = @curve.metacentric_height()
  steepest =
    @curve.segments().map(segment => segment.slope.abs()).max() else panic("a curve has a segment")
  deepest_trough = sea.systems.sum(system => system.height)
  rolling = @frequency() * (steepest / gm * (1.0 + (@gm_change * deepest_trough / gm).abs())).sqrt()
  damping = 2.0
    * (@linear_damping * @frequency() + @quadratic_damping * rolling * @curve.end().to_radians())
  top = sea.top_frequency()
  meeting = 2.0 * top + wave_number(top) * knots * metres_a_second_in_a_knot

  steps_a_second = max(rolling / 0.15, max(damping / 0.5, meeting))
  steps = (seconds * steps_a_second).ceil().to_int(1, max_steps) else fail TooManySteps {}
  Run { start_tilt, seconds, steps }
}
