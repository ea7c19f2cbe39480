// The plain integrator, which the lanes are tested against. It takes one trial at a time, in 64
// bits, and works out every sine afresh. The tests below check it against the textbook.
import math { tau }
import ./outcome { Outcome, Peaks }
import ./samples { box_ship, curve_of }
import ./sea { Train, Wave, gravity }
import ./ship { Cargo, Push, Run, Ship }

data Water { slope: F64, weakening: F64 }

fn water_at(pushes: [Push], time: F64) -> Water {
  var water = Water { slope: 0.0, weakening: 0.0 }
  for push in pushes {
    angle = push.frequency * time + push.phase
    water.slope += push.slope * angle.sin()
    water.weakening += push.weakening * angle.cos()
  }

  water
}

fn lever(ship: Ship, tilt: F64) -> F64 {
  points = ship.curve.points[..]
  degrees = tilt.abs().to_degrees()
  above = points.find_where(point => point.tilt > degrees) else points.size - 1
  (low, high) = (points[above - 1], points[above])
  tilt.sign()
    * (low.lever + (high.lever - low.lever) * (degrees - low.tilt) / (high.tilt - low.tilt))
}

fn acceleration(ship: Ship, water: Water, tilt: F64, rate: F64) -> F64 {
  natural = tau / ship.roll_period
  righting = (1.0 - water.weakening) * lever(ship, tilt) / ship.curve.metacentric_height()
  damping = 2.0 * natural * ship.linear_damping * rate + ship.quadratic_damping * rate.abs() * rate
  natural * natural * (water.slope - righting) - damping
}

// The classical Runge-Kutta method.
pub fn roll_plainly(ship: Ship, train: Train, knots: F64, course: F64, run: Run) -> Outcome {
  pushes = train.waves.map(wave => ship.meet(wave, knots, course))
  dt = run.seconds / F64(run.steps)
  var tilt = run.start_tilt.to_radians(), rate = 0.0, now = water_at(pushes, 0.0)
  var peaks = Peaks { tilt: 0.0, forces: List.filled(ship.cargo.size, 0.0) }
  for step in 0..=run.steps {
    if tilt.abs().to_degrees() > ship.curve.end() { return :failed }
    a1 = acceleration(ship, now, tilt, rate)
    peaks.tilt = max(peaks.tilt, tilt.abs().to_degrees())
    for i, cargo in ship.cargo {
      sideways = gravity * (tilt - now.slope).sin() - cargo.height * a1 + cargo.offset * rate * rate
      peaks.forces[i] = max(peaks.forces[i], cargo.tonnes * sideways.abs())
    }

    halfway = water_at(pushes, (F64(step) + 0.5) * dt)
    now = water_at(pushes, F64(step + 1) * dt)
    rate2 = rate + dt / 2.0 * a1
    a2 = acceleration(ship, halfway, tilt + dt / 2.0 * rate, rate2)
    rate3 = rate + dt / 2.0 * a2
    a3 = acceleration(ship, halfway, tilt + dt / 2.0 * rate2, rate3)
    rate4 = rate + dt * a3
    a4 = acceleration(ship, now, tilt + dt * rate3, rate4)
    tilt += dt / 6.0 * (rate + 2.0 * rate2 + 2.0 * rate3 + rate4)
    rate += dt / 6.0 * (a1 + 2.0 * a2 + 2.0 * a3 + a4)
  }

  :finished(peaks)
}

// Her curve is straight and her damping is linear, so that her roll has a formula.
fn linear_ship() -> Ship {
  Ship {
    ..box_ship(),
    curve: curve_of([(60.0, 2.0944)]),
    linear_damping: 0.05,
    quadratic_damping: 0.0,
  }
}

fn regular_train(amplitude: F64, period: F64) -> Train {
  Train { waves: [Wave { amplitude, frequency: tau / period, phase: 0.0, from: 0.0 }] }
}

fn peaks_at_rest(ship: Ship, train: Train, course: F64, start_tilt: F64) -> Peaks {
  run = Run { start_tilt, seconds: 1200.0, steps: 4000 }
  :finished(peaks) = roll_plainly(ship, train, 0.0, course, run) else panic("the trial failed")
  peaks
}

test "in still water, the greatest tilt and force are those at release" {
  peaks = peaks_at_rest(linear_ship(), Train { waves: [] }, 0.0, 10.0)
  tilt = 10.0.to_radians()
  expect peaks.tilt.is_near(10.0, 1e-9)
  expect peaks.forces[0].is_near(
    10.0 * (gravity * tilt.sin() + 25.0 * (tau / 24.0).powi(2) * tilt),
    1e-6,
  )
}

test "beam waves at her own period are magnified by 1 / (2 * damping)" {
  (ship, train) = (linear_ship(), regular_train(2.0, 24.0))
  slope = ship.meet(train.waves[0], 0.0, 270.0).slope.to_degrees()
  expect (peaks_at_rest(ship, train, 270.0, 0.0).tilt / slope).is_near(10.0, 0.02)
}

test "head waves at half her period build a roll once weakening passes 4 * damping" {
  ship = linear_ship()
  per_metre = ship.meet(regular_train(1.0, 12.0).waves[0], 0.0, 0.0).weakening
  expect peaks_at_rest(ship, regular_train(0.18 / per_metre, 12.0), 0.0, 1.0).tilt < 1.5
  expect peaks_at_rest(ship, regular_train(0.24 / per_metre, 12.0), 0.0, 1.0).tilt > 10.0

  // The same weakening does nothing out of rhythm.
  off_beat = ship.meet(regular_train(1.0, 15.0).waves[0], 0.0, 0.0).weakening
  expect peaks_at_rest(ship, regular_train(0.24 / off_beat, 15.0), 0.0, 1.0).tilt < 1.5
}

test "riding a very long wave puts almost no sideways force on cargo" {
  ship = Ship {
    ..linear_ship(),
    cargo: [Cargo { name: "low", tonnes: 1.0, height: 0.0, offset: 0.0 }],
  }

  peaks = peaks_at_rest(ship, regular_train(200.0, 240.0), 270.0, 0.0)
  expect peaks.forces[0] < 0.15 * gravity * peaks.tilt.to_radians()
}
