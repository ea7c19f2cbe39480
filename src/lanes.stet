// Rolls the ship through many trials at once, with one in each SIMD lane. The equation is in
// ship.stet. Every sum is rounded just as in reference.tests, so the answers have the same bits.
import ./hull { Hull, Water }
import ./outcome { Outcome, Peaks }
import ./rows { Row, add, lanes, larger, moved, sine, zeros }
import ./sea { Train, Wave, gravity }
import ./ship { Run, Ship }

// The water is worked out for this many steps at a time, a few waves at once, so that those waves
// can stay in registers.
const block_steps = 32
const group_size = 4

// One train at one speed and course. It's followed up to `last_step`, which may be before the end.
pub data Trial { train: Size, knots: F64, course: F64, run: Run, last_step: Size }

// Returns each trial's outcome, in order. No trial depends on the others, but a batch takes as long
// as its longest.
pub fn roll(ship: Ship, trains: [Train], trials: [Trial]) -> List<Outcome> {
  require every trial in trials { trial.train < trains.size }

  claim result.size == trials.size
  claim every i, trial in trials { trial.ends_in(result[i], ship, trains) }

  hull = Hull.new(ship)
  var outcomes = List<Outcome>()
  while outcomes.size < trials.size {
    batch = trials[outcomes.size..min(outcomes.size + lanes, trials.size)]
    found = roll_batch(ship, hull, trains, batch)
    prove every lane, trial in batch { trial.ends_in(found[lane], ship, trains) } by {
      prove Seat { trains, batch, lane }.gives(
        found[lane],
        ship,
        trains[trial.train],
        trial.knots,
        trial.course,
        trial.run,
        trial.last_step,
      )
    }

    outcomes.append(found)
  }

  outcomes
}

spec fn Trial.ends_in(self, outcome: Outcome, ship: Ship, trains: [Train]) -> Bool {
  @train < trains.size
    and is_outcome_of(outcome, ship, trains[@train], @knots, @course, @run, @last_step)
}

// This is how the trial ends in some batch.
pub spec fn is_outcome_of(
  outcome: Outcome,
  ship: Ship,
  train: Train,
  knots: F64,
  course: F64,
  run: Run,
  last_step: Int,
) -> Bool {
  opaque

  any seat: Seat {
    seat.gives(outcome, ship, train, knots, course, run, last_step)
  }
}

spec data Seat { trains: List<Train>, batch: List<Trial>, lane: Int }

spec fn Seat.gives(
  self,
  outcome: Outcome,
  ship: Ship,
  train: Train,
  knots: F64,
  course: F64,
  run: Run,
  last_step: Int,
) -> Bool {
  trial = @batch.get(@lane) else return false
  identical((trial.knots, trial.course, trial.run), (knots, course, run))
    and trial.last_step == last_step
    and trial.train < @trains.size <= 1 << 48
    and @batch.size <= lanes
    and identical(@trains[trial.train], train)
    and roll_batch(ship, Hull.new(ship), @trains, @batch) returns _
    and identical(roll_batch(ship, Hull.new(ship), @trains, @batch).get(@lane), outcome)
}

fn roll_batch(ship: Ship, hull: Hull, trains: [Train], batch: [Trial]) -> List<Outcome> {
  require batch.size <= lanes

  claim result.size == batch.size

  // A trial fails just if it's past the end at one of its steps, whatever it does afterward.
  claim every trial in batch { Record.note.calls.size > trial.last_step }
  claim every lane, trial in batch {
    (result[lane] is :failed)
      == any Record.note(tilt: seen, _step: at) returned _ {
        at <= trial.last_step and is_past_end(seen, hull.end, lane)
      }
  }

  var motion = Motion.at_start(batch), waves = meet_waves(ship, trains, batch)
  var record = Record { loads: List.filled(ship.cargo.size, zeros) }
  var outcomes = List.filled(batch.size, Outcome.failed), noted = 0
  order = List.filled_by(batch.size, lane => lane).sorted_by(lane => batch[lane].last_step)
  prove every lane in 0..batch.size { order.has(lane) }
  for i, lane in order {
    invariant Record.note.calls.size == noted
    invariant every Record.note(_step: at) returned _ { 0 <= at < noted }
    invariant every k in 0..lanes {
      record.has_failed(k)
        == any Record.note(tilt: seen) returned _ { is_past_end(seen, hull.end, k) }
    }

    invariant every done in order[..i] {
      0 <= done < batch.size
        and batch[done].last_step < noted
        and (outcomes[done] is :failed)
          == any Record.note(tilt: seen, _step: at) returned _ {
            at <= batch[done].last_step and is_past_end(seen, hull.end, done)
          }
    }

    integrate(hull, edit waves, edit motion, noted, batch[lane].last_step + 1 - noted, edit record)
    noted = batch[lane].last_step + 1
    outcomes[lane] = record.outcome(lane, ship, batch[lane].run)
  }

  outcomes
}

// Returns a batch's tilts, in radians, at each of its first `steps` steps. Sketches are tested
// against these.
pub fn tilts(ship: Ship, trains: [Train], batch: [Trial], steps: Size) -> List<Row> {
  require batch.size <= lanes

  hull = Hull.new(ship)
  var motion = Motion.at_start(batch), waves = meet_waves(ship, trains, batch)
  var record = Record { loads: List.filled(ship.cargo.size, zeros) }, found = List<Row>()
  for step in 0..steps {
    found.push(motion.tilt)
    integrate(hull, edit waves, edit motion, step, 1, edit record)
  }

  found
}

// One wave of each lane's train, which is advanced by half steps with no call of sin or cos. The
// sine is kept a quarter of a step ahead of the cosine. Then `cos -= turn * sin; sin += turn * cos`
// is an exact rotation, whose amplitude doesn't drift, even for a wave that she keeps pace with.
data Oscillator {
  cos: Row = zeros,
  sin: Row = zeros,
  turn: Row = zeros,
  slope: Row = zeros,  // scaled so that the terms just before and after a time add up to its slope
  weakening: Row = zeros,
}

data Waves {
  groups: List<[Oscillator; group_size]>,
  now: Water = Water {},
  slope_ahead: Row = zeros,  // the sum of `slope * sin` over the oscillators
}

simd fn meet_waves(ship: Ship, trains: [Train], batch: [Trial]) -> Waves {
  require batch.size <= lanes

  var knots = [0.0; lanes], course = [0.0; lanes], dt = [0.0; lanes], count = 0
  for lane, trial in batch {
    (knots[lane], course[lane], dt[lane]) = (trial.knots, trial.course, trial.run.step_seconds())
    count = max(count, trains[trial.train].waves.size)
  }

  var waves = Waves { groups: List.filled(count.ceil_div(group_size), [Oscillator {}; group_size]) }
  for i in 0..count {
    var amplitude = [0.0; lanes]
    var frequency = [0.0; lanes]
    var phase = [0.0; lanes]
    var from = [0.0; lanes]
    for lane, trial in batch {
      wave = trains[trial.train].waves.get(i) else continue
      (amplitude[lane], frequency[lane]) = (wave.amplitude, wave.frequency)
      (phase[lane], from[lane]) = (wave.phase, wave.from)
    }

    var oscillator = Oscillator {}
    for k in 0..lanes {
      wave = Wave {
        amplitude: amplitude[k],
        frequency: frequency[k],
        phase: phase[k],
        from: from[k],
      }

      push = ship.meet(wave, knots[k], course[k])
      quarter = push.frequency * dt[k] / 4.0
      (cos, sin) = (push.phase.cos(), push.phase.sin())
      (quarter_cos, quarter_sin) = (quarter.cos(), quarter.sin())
      sin_ahead = sin * quarter_cos + cos * quarter_sin

      // A short wave's slope can fade to a subnormal number, which some processors are very slow
      // at.
      slope = if push.slope.abs() < 1e-20 { 0.0 } else { push.slope / (2.0 * quarter_cos) }

      oscillator.cos[k] = F32(cos)
      oscillator.sin[k] = F32(sin_ahead)
      oscillator.turn[k] = F32(2.0 * quarter_sin)
      oscillator.slope[k] = F32(slope)
      oscillator.weakening[k] = F32(push.weakening)
      waves.now.slope[k] += F32(push.slope * sin)
      waves.now.weakening[k] += F32(push.weakening * cos)
      waves.slope_ahead[k] += F32(slope * sin_ahead)
    }

    waves.groups[i / group_size][i % group_size] = oscillator
  }

  waves
}

// Moves on by half a step for each item of `halves`, and sets it to the water at that time.
simd fn Waves.advance(edit self, edit halves: [Water]) {
  halves.fill(Water {})
  for edit group in @groups { add_group(edit group, edit halves) }
  for edit water in halves {
    for k in 0..lanes {
      ahead = water.slope[k]
      water.slope[k] = @slope_ahead[k] + ahead
      @slope_ahead[k] = ahead
    }
  }
}

// Rows are copied a lane at a time, since one that's copied whole isn't kept in registers.
inline fn add_group(edit group: [Oscillator; group_size], edit halves: [Water]) {
  var cos = [zeros; group_size], sin = [zeros; group_size], turn = [zeros; group_size]
  for i in 0..group_size {
    for k in 0..lanes {
      cos[i][k] = group[i].cos[k]
      sin[i][k] = group[i].sin[k]
      turn[i][k] = group[i].turn[k]
    }
  }

  for edit water in halves {
    var slope = zeros, weakening = zeros
    for k in 0..lanes {
      (slope[k], weakening[k]) = (water.slope[k], water.weakening[k])
    }

    for i in 0..group_size {
      for k in 0..lanes {
        cos[i][k] = (-turn[i][k]).mul_add(sin[i][k], cos[i][k])
        sin[i][k] = turn[i][k].mul_add(cos[i][k], sin[i][k])
        slope[k] = group[i].slope[k].mul_add(sin[i][k], slope[k])
        weakening[k] = group[i].weakening[k].mul_add(cos[i][k], weakening[k])
      }
    }

    for k in 0..lanes {
      (water.slope[k], water.weakening[k]) = (slope[k], weakening[k])
    }
  }

  for i in 0..group_size {
    for k in 0..lanes { (group[i].cos[k], group[i].sin[k]) = (cos[i][k], sin[i][k]) }
  }
}

data Motion { tilt: Row = zeros, rate: Row = zeros, dt: Row = zeros }

// Spare lanes are upright in still water.
fn Motion.at_start(batch: [Trial]) -> Motion {
  require batch.size <= lanes

  var motion = Motion {}
  for lane, trial in batch {
    motion.tilt[lane] = F32(trial.run.start_tilt.to_radians())
    motion.dt[lane] = F32(trial.run.step_seconds())
  }

  motion
}

// The worst that each lane has seen. Tilts are in radians, and loads in metres a second squared.
data Record {
  is_past_end: Row = zeros,  // 1 from the moment that a lane fails
  tilt: Row = zeros,
  loads: List<Row>,
}

// A tilt that isn't a number counts as past the end.
spec fn is_past_end(tilt: Row, end: F32, lane: Int) -> Bool {
  0 <= lane < lanes and not (tilt[lane].abs() <= end)
}

spec fn Record.has_failed(self, lane: Int) -> Bool {
  0 <= lane < lanes and @is_past_end[lane] != 0.0
}

// Rounding to 32 bits may have lowered her starting tilt, which would let it pass an equal limit.
fn Record.outcome(self, lane: Int, ship: Ship, run: Run) -> Outcome {
  if @is_past_end[lane] != 0.0 { return :failed }
  :finished(Peaks {
    tilt: max(F64(@tilt[lane]).to_degrees(), run.start_tilt.abs()),
    forces: List.filled_by(@loads.size, i => ship.cargo[i].tonnes * F64(@loads[i][lane])),
  })
}

// A failed lane goes on being computed, but it stays failed whatever its numbers become.
inline fn Record.note(
  edit self,
  hull: Hull,
  water: Water,
  tilt: Row,
  rate: Row,
  acceleration: Row,
  _step: Int,
) {
  claim every k in 0..lanes {
    @has_failed(k) == ((old self).has_failed(k) or is_past_end(tilt, hull.end, k))
  }

  var downhill = zeros, swing = zeros
  for k in 0..lanes {
    size = tilt[k].abs()
    @is_past_end[k] = if size <= hull.end { @is_past_end[k] } else { 1.0 }
    @tilt[k] = larger(@tilt[k], size)
    downhill[k] = F32(gravity) * sine(tilt[k] - water.slope[k])
    swing[k] = rate[k] * rate[k]
  }

  for i, place in hull.places {
    var load = @loads[i]
    for k in 0..lanes {
      load[k] = larger(load[k], place.load(downhill[k], acceleration[k], swing[k]))
    }

    @loads[i] = load
  }
}

// The classical Runge-Kutta method. Each step notes the state that it starts from, and the first is
// number `from` of the run.
simd fn integrate(
  hull: Hull,
  edit waves: Waves,
  edit motion: Motion,
  from: Int,
  steps: Int,
  edit record: Record,
) {
  require steps >= 0

  claim Record.note.calls.size == steps
  claim before Record.note(_step: at) { at == from + Record.note.calls.size }
  claim every Record.note(_step: at) returned _ { from <= at < from + steps }
  claim every k in 0..lanes {
    record.has_failed(k)
      == ((old record).has_failed(k)
        or any Record.note(tilt: seen) returned _ { is_past_end(seen, hull.end, k) })
  }

  var tilt = motion.tilt, rate = motion.rate, half_dt = zeros, sixth_dt = zeros
  (dt, two) = (motion.dt, [F32(2); lanes])
  for k in 0..lanes { (half_dt[k], sixth_dt[k]) = (dt[k] / 2.0, dt[k] / 6.0) }

  var water = [Water {}; 2 * block_steps + 1]
  var first = 0
  while first < steps {
    invariant first <= steps and Record.note.calls.size == first
    invariant every Record.note(_step: at) returned _ { from <= at < from + first }

    count = min(block_steps, steps - first)
    water[0] = waves.now
    waves.advance(edit water[1..=2 * count])
    waves.now = water[2 * count]
    for step in 0..count {
      invariant Record.note.calls.size == first + step
      invariant every Record.note(_step: at) returned _ { from <= at < from + first + step }
      invariant every k in 0..lanes {
        record.has_failed(k)
          == ((old record).has_failed(k)
            or any Record.note(tilt: seen) returned _ { is_past_end(seen, hull.end, k) })
      }

      rate1 = rate
      a1 = hull.acceleration(water[2 * step], hull.righting(tilt), rate1)
      righting2 = hull.righting(moved(tilt, rate1, half_dt))
      rate2 = moved(rate1, a1, half_dt)
      a2 = hull.acceleration(water[2 * step + 1], righting2, rate2)
      rate3 = moved(rate1, a2, half_dt)
      righting3 = hull.righting(moved(tilt, rate2, half_dt))
      righting4 = hull.righting(moved(tilt, rate3, dt))
      record.note(hull, water[2 * step], tilt, rate1, a1, from + first + step)
      a3 = hull.acceleration(water[2 * step + 1], righting3, rate3)
      rate4 = moved(rate1, a3, dt)
      a4 = hull.acceleration(water[2 * step + 2], righting4, rate4)
      tilt = moved(tilt, moved(add(rate1, rate4), add(rate2, rate3), two), sixth_dt)
      rate = moved(rate1, moved(add(a1, a4), add(a2, a3), two), sixth_dt)
    }

    first += count
  }

  (motion.tilt, motion.rate) = (tilt, rate)
}
