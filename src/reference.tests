// The straightforward 32-bit integrator, which defines the program's answers to the last bit. The
// tuned code is compared with it, so it shares nothing with that code and isn't to be tuned.
import ./outcome { Outcome, Peaks }
import ./sea { Train, gravity }
import ./ship { Push, Run, Ship }

const lanes = 16

type Row = [F32; lanes]

const zeros: Row = [0.0; lanes]

// Returns each train's outcome, in order. No trial depends on the others.
pub fn roll_for_reference(
  ship: Ship,
  trains: [Train],
  knots: F64,
  course: F64,
  run: Run,
) -> List<Outcome> {
  hull = Hull.new(ship)
  dt = run.seconds / F64(run.steps)
  var outcomes = List<Outcome>()
  while outcomes.size < trains.size {
    batch = trains[outcomes.size..min(outcomes.size + lanes, trains.size)]
    var waves = Waves.new()
    for lane, train in batch {
      for i, wave in train.waves { waves.put(i, lane, ship.meet(wave, knots, course), dt) }
    }

    var record = Record {
      is_past_end: zeros,
      tilt: zeros,
      loads: List.filled(ship.cargo.size, zeros),
    }

    integrate(hull, edit waves, F32(run.start_tilt.to_radians()), F32(dt), run.steps, edit record)

    // The last batch may have spare lanes, which are not trials.
    for lane in 0..batch.size { outcomes.push(record.outcome(lane, ship, run)) }
  }

  outcomes
}

// The ship's constants, in the form that the inner loop uses.
data Hull {
  stiffness: F32,  // the natural frequency squared
  linear_damping: F32,
  quadratic_damping: F32,
  end: F32,
  pieces: List<Piece>,
  places: List<Place>,
}

// A segment of the righting curve, which gives the angular acceleration in place of the lever.
data Piece { start: F32, intercept: F32, slope: F32 }

// Where a piece of cargo is stowed.
data Place { height: F32, offset: F32 }

fn Hull.new(ship: Ship) -> Hull {
  stiffness = ship.frequency() * ship.frequency()
  scale = stiffness / ship.curve.metacentric_height()
  Hull {
    stiffness: F32(stiffness),
    linear_damping: F32(2.0 * ship.linear_damping * ship.frequency()),
    quadratic_damping: F32(ship.quadratic_damping),
    end: F32(ship.curve.end().to_radians()),
    pieces: ship.curve.segments().map(segment => Piece {
      start: F32(segment.start),
      intercept: F32(scale * segment.intercept),
      slope: F32(scale * segment.slope),
    }),
    places: ship.cargo.map(cargo => Place { height: F32(cargo.height), offset: F32(cargo.offset) }),
  }
}

// One wave of each lane's train, which is advanced by half steps with no call of sin or cos. The
// sine is kept a quarter of a step ahead of the cosine. Then `cos -= turn * sin; sin += turn * cos`
// is an exact rotation, whose amplitude doesn't drift, even for a wave that she keeps pace with.
data Oscillator {
  cos: Row = zeros,
  sin: Row = zeros,
  turn: Row = zeros,
  slope: Row = zeros,  // scaled so that the terms just before and after a time add up to its slope
  weakening: Row = zeros,
}

data Water { slope: Row = zeros, weakening: Row = zeros }

data Waves {
  oscillators: List<Oscillator>,
  now: Water,
  slope_ahead: Row,  // the sum of `slope * sin` over the oscillators
}

fn Waves.new() -> Waves { Waves { oscillators: [], now: Water {}, slope_ahead: zeros } }

fn Waves.put(edit self, index: Int, lane: Int, push: Push, dt: F64) {
  quarter = push.frequency * dt / 4.0
  (cos, sin) = (push.phase.cos(), push.phase.sin())
  (quarter_cos, quarter_sin) = (quarter.cos(), quarter.sin())
  sin_ahead = sin * quarter_cos + cos * quarter_sin

  // A short wave's slope can fade to a subnormal number, which some processors are very slow at.
  slope = if push.slope.abs() < 1e-20 { 0.0 } else { push.slope / (2.0 * quarter_cos) }

  @oscillators.grow_to(index + 1, Oscillator {})
  edit oscillator = @oscillators[index]
  oscillator.cos[lane] = F32(cos)
  oscillator.sin[lane] = F32(sin_ahead)
  oscillator.turn[lane] = F32(2.0 * quarter_sin)
  oscillator.slope[lane] = F32(slope)
  oscillator.weakening[lane] = F32(push.weakening)
  @now.slope[lane] += F32(push.slope * sin)
  @now.weakening[lane] += F32(push.weakening * cos)
  @slope_ahead[lane] += F32(slope * sin_ahead)
}

// Moves on by one step, and returns the water at its start, its middle and its end.
fn Waves.advance(edit self) -> (Water, Water, Water) {
  var slopes = [zeros; 2], weakenings = [zeros; 2]
  for edit oscillator in @oscillators {
    var cos = oscillator.cos, sin = oscillator.sin
    for half in 0..2 {
      for k in 0..lanes {
        cos[k] = (-oscillator.turn[k]).mul_add(sin[k], cos[k])
        sin[k] = oscillator.turn[k].mul_add(cos[k], sin[k])
        slopes[half][k] = oscillator.slope[k].mul_add(sin[k], slopes[half][k])
        weakenings[half][k] = oscillator.weakening[k].mul_add(cos[k], weakenings[half][k])
      }
    }

    oscillator.cos = cos
    oscillator.sin = sin
  }

  middle = Water { slope: add(@slope_ahead, slopes[0]), weakening: weakenings[0] }
  end = Water { slope: add(slopes[0], slopes[1]), weakening: weakenings[1] }
  @slope_ahead = slopes[1]
  (replace(edit @now, end), middle, end)
}

// The worst that each lane has seen. Tilts are in radians, and loads in metres a second squared.
data Record {
  is_past_end: Row,  // 1 from the moment that a lane fails
  tilt: Row,
  loads: List<Row>,
}

// Rounding to 32 bits may have lowered her starting tilt, which would let it pass an equal limit.
fn Record.outcome(self, lane: Int, ship: Ship, run: Run) -> Outcome {
  if @is_past_end[lane] != 0.0 { return :failed }
  :finished(Peaks {
    tilt: max(F64(@tilt[lane]).to_degrees(), run.start_tilt.abs()),
    forces: List.filled_by(@loads.size, i => ship.cargo[i].tonnes * F64(@loads[i][lane])),
  })
}

// A failed lane goes on being computed, but it stays failed whatever its numbers become.
fn Record.note(edit self, hull: Hull, water: Water, tilt: Row, rate: Row, acceleration: Row) {
  var downhill = zeros, swing = zeros
  for k in 0..lanes {
    size = tilt[k].abs()
    @is_past_end[k] = if size <= hull.end { @is_past_end[k] } else { 1.0 }
    @tilt[k] = larger(@tilt[k], size)
    downhill[k] = F32(gravity) * sine(tilt[k] - water.slope[k])
    swing[k] = rate[k] * rate[k]
  }

  for i, place in hull.places {
    var load = @loads[i]
    for k in 0..lanes {
      sideways =
        place.offset.mul_add(swing[k], (-place.height).mul_add(acceleration[k], downhill[k]))
      load[k] = larger(load[k], sideways.abs())
    }

    @loads[i] = load
  }
}

// The classical Runge-Kutta method. A pass notes the state that it starts from, so there's one more
// pass than `steps`, to note where the last step ended.
fn integrate(
  hull: Hull,
  edit waves: Waves,
  start_tilt: F32,
  dt: F32,
  steps: Int,
  edit record: Record,
) {
  var tilt = [start_tilt; lanes], rate = zeros
  half_dt = dt / 2.0
  for _ in 0..=steps {
    (start, middle, end) = waves.advance()

    // The tilts of two stages are known at once, so each pass over the curve serves both.
    rate1 = rate
    (righting1, righting2) = hull.righting(tilt, moved(tilt, rate1, half_dt))
    a1 = hull.acceleration(start, righting1, rate1)
    record.note(hull, start, tilt, rate1, a1)
    rate2 = moved(rate1, a1, half_dt)
    a2 = hull.acceleration(middle, righting2, rate2)
    rate3 = moved(rate1, a2, half_dt)
    (righting3, righting4) = hull.righting(moved(tilt, rate2, half_dt), moved(tilt, rate3, dt))
    a3 = hull.acceleration(middle, righting3, rate3)
    rate4 = moved(rate1, a3, dt)
    a4 = hull.acceleration(end, righting4, rate4)
    tilt = moved(tilt, moved(add(rate1, rate4), add(rate2, rate3), 2.0), dt / 6.0)
    rate = moved(rate1, moved(add(a1, a4), add(a2, a3), 2.0), dt / 6.0)
  }
}

// The still-water righting acceleration at two rows of tilts.
fn Hull.righting(self, first: Row, second: Row) -> (Row, Row) {
  var sizes = [zeros; 2], found = [zeros; 2]
  for k in 0..lanes {
    sizes[0][k] = first[k].abs()
    sizes[1][k] = second[k].abs()
  }

  for piece in @pieces {
    for row in 0..2 {
      for k in 0..lanes {
        on_piece = piece.slope.mul_add(sizes[row][k], piece.intercept)
        found[row][k] = if sizes[row][k] >= piece.start { on_piece } else { found[row][k] }
      }
    }
  }

  for k in 0..lanes {
    found[0][k] = if first[k] < 0.0 { -found[0][k] } else { found[0][k] }
    found[1][k] = if second[k] < 0.0 { -found[1][k] } else { found[1][k] }
  }

  (found[0], found[1])
}

fn Hull.acceleration(self, water: Water, righting: Row, rate: Row) -> Row {
  var total = zeros
  for k in 0..lanes {
    undamped = (water.weakening[k] - 1.0).mul_add(righting[k], @stiffness * water.slope[k])
    damping = @quadratic_damping.mul_add(rate[k].abs(), @linear_damping)
    total[k] = (-damping).mul_add(rate[k], undamped)
  }

  total
}

fn moved(from: Row, rate: Row, time: F32) -> Row {
  var to = zeros
  for k in 0..lanes { to[k] = rate[k].mul_add(time, from[k]) }
  to
}

fn add(a: Row, b: Row) -> Row {
  var sum = zeros
  for k in 0..lanes { sum[k] = a[k] + b[k] }
  sum
}

// This is one instruction, where `max` takes more to handle NaNs.
fn larger(a: F32, b: F32) -> F32 {
  if a > b { a } else { b }
}

// The Taylor series of sin(x) / x, in powers of x², with the highest first.
const sine_series: [F32; 7] = [
  1.0 / 6_227_020_800.0,
  -1.0 / 39_916_800.0,
  1.0 / 362_880.0,
  -1.0 / 5040.0,
  1.0 / 120.0,
  -1.0 / 6.0,
  1.0,
]

// It's within 0.0001 of the sine for up to half a turn either way.
fn sine(x: F32) -> F32 {
  square = x * x
  var sum = sine_series[0]
  for i in 1..7 { sum = sum.mul_add(square, sine_series[i]) }
  x * sum
}
