// How the ship meets a train's waves, with one wave in each lane. This is Ship.meet to about six
// digits, with all that depends on neither speed nor course worked out beforehand.
import math { pi, tau }
import ./rows { Row, lanes, sine, zeros }
import ./sea { Train, Wave, wave_number }
import ./ship { Ship, metres_a_second_in_a_knot }

// Frequencies need 64 bits, since they're multiplied by long times.
pub type WideRow = [F64; lanes]

pub const wide_zeros: WideRow = [0.0; lanes]

// A slope isn't faded by more than e^25, which keeps subnormal numbers out of the sums.
const most_fading: F32 = 25.0

// Some of a train's waves. Spare lanes have no amplitude.
pub data WaveRow {
  frequency: WideRow = wide_zeros,
  north: WideRow = wide_zeros,  // the parts of the wave number
  east: WideRow = wide_zeros,
  phase: Row = zeros,  // in turns
  phase_cos: Row = zeros,
  phase_sin: Row = zeros,
  amplitude: Row = zeros,
  depth_fading: Row = zeros,
}

pub fn wave_rows(ship: Ship, train: Train) -> List<WaveRow> {
  train.waves.chunks(lanes).map(waves => WaveRow.new(ship, waves))
}

fn WaveRow.new(ship: Ship, waves: [Wave]) -> WaveRow {
  var row = WaveRow {}
  for k, wave in waves {
    number = wave_number(wave.frequency)
    row.frequency[k] = wave.frequency
    (row.north[k], row.east[k]) = (number * wave.from.cos(), number * wave.from.sin())
    row.phase[k] = F32(wave.phase / tau)
    (row.phase_cos[k], row.phase_sin[k]) = (F32(wave.phase.cos()), F32(wave.phase.sin()))
    row.amplitude[k] = F32(wave.amplitude)
    row.depth_fading[k] = F32(number * ship.draught / 2.0)
  }

  row
}

// The ship at one speed and course.
pub data Heading {
  north: F64,  // the cosine and the sine of her course
  east: F64,
  speed: F64,  // in metres a second
  length: F64,
  beam: F32,
  weakening: F32,  // for each metre of effective crest
}

pub fn Heading.new(ship: Ship, knots: F64, course: F64) -> Heading {
  Heading {
    north: course.to_radians().cos(),
    east: course.to_radians().sin(),
    speed: knots * metres_a_second_in_a_knot,
    length: ship.length,
    beam: F32(ship.beam),
    weakening: F32(ship.gm_change / ship.curve.metacentric_height()),
  }
}

// Returns the frequency, the slope and the weakening of lane `k`, as in a Push.
pub inline fn Heading.meet(self, waves: WaveRow, k: Size) -> (F64, F32, F32) {
  require k < lanes

  along = waves.north[k].mul_add(@north, waves.east[k] * @east)
  across = F32(waves.east[k].mul_add(@north, -waves.north[k] * @east))

  // This is the angle over half her length, in turns.
  wide_span = along.abs() * (@length / (2.0 * tau))
  (span, gap) = (F32(wide_span), 0.5 - wide_span)
  sinc = if F32(gap).abs() < 1e-6 {
    1.0
  } else {
    sine_of_turns(fraction(gap)) / (F32(tau) * F32(gap))
  }

  crest = waves.amplitude[k] * sinc * (2.0 * span / (0.5 + span))

  sideways = across * @beam
  fading = waves.depth_fading[k]
    + span * span * F32(16.0 * pi * pi / 50.0)
    + sideways * sideways * F32(1.0 / 24.0)
  faded = (-(if fading > most_fading { most_fading } else { fading })).exp()
  (
    along.mul_add(@speed, waves.frequency[k]),
    waves.amplitude[k] * across * faded,
    crest * @weakening,
  )
}

// How far an angle is from the nearest whole turn.
pub inline fn fraction(turns: F64) -> F32 { F32(turns - turns.round_half_even()) }

// The angle is at most three quarters of a turn either way.
pub inline fn sine_of_turns(turns: F32) -> F32 {
  size = turns.abs()
  folded = sine(F32(tau) * if size > 0.25 { 0.5 - size } else { size })
  if turns < 0.0 { -folded } else { folded }
}
