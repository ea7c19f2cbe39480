import math { tau }
import random
import /checks/inputs { first_trains, whole_trial, whole_trials }
import ./plain { roll_plainly }
import ./reference { roll_for_reference }
import ./samples { any_sea, any_ship, box_ship, curve_of, sea_for }
import ./sea { Wave }

const still_water = Train { waves: [] }

fn roll_all(ship: Ship, trains: [Train], knots: F64, course: F64, run: Run) -> List<Outcome> {
  roll(ship, trains, whole_trials(trains.size, knots, course, run))
}

fn expect_close(found: Outcome, expected: Outcome, tolerance: F64) {
  expect (found is :failed) == (expected is :failed)
  if found is :finished(peaks) and expected is :finished(plain) {
    expect peaks.tilt.is_near(plain.tilt, tolerance * plain.tilt)
    expect peaks.forces.size == plain.forces.size
    for i, force in plain.forces { expect peaks.forces[i].is_near(force, tolerance * force) }
  }
}

test "short runs match the plain integrator" (seed: u32) {
  set_time_limit(120s)
  var rng = random.new(seed)
  ship = Ship {
    ..box_ship(),
    length: 80.0 + 250.0 * rng.float(),
    roll_period: 10.0 + 20.0 * rng.float(),
    quadratic_damping: rng.float(),
  }

  sea = sea_for(ship, 1.0 + 9.0 * rng.float(), 8.0 + 8.0 * rng.float())
  (knots, course) = (25.0 * rng.float(), 360.0 * rng.float())
  run = ship.plan_run(sea, knots, 10.0 * rng.float(), 120.0)
  train = sea.train(seed, 0)
  found = roll_all(ship, [train], knots, course, run)[0]

  // With the same steps only rounding differs. With shorter ones, the choice of step is tested too.
  expect_close(found, roll_plainly(ship, train, knots, course, run), 0.0005)
  expect_close(
    found,
    roll_plainly(ship, train, knots, course, Run { ..run, steps: 4 * run.steps }),
    0.01,
  )
}

test "so do those of any ship in crossing seas, in a batch of unlike trials" (seed: u32) {
  set_time_limit(120s)
  var rng = random.new(seed)
  ship = any_ship(edit rng)
  sea = any_sea(ship, 10.0, edit rng)
  trains = first_trains(sea, seed, 3)
  var trials = List<Trial>()
  for _ in 0..2 + rng.below(lanes - 1) {
    (train, knots, course) = (rng.below(3), 25.0 * rng.float(), 360.0 * rng.float())
    run = ship.plan_run(sea, knots, 0.5 * ship.curve.end() * rng.float().powi(3), 120.0)
    trials.push(whole_trial(train, knots, course, run))
  }

  // The plain integrator is slow, so it follows just two of them.
  found = roll(ship, trains, trials)
  for i in [rng.below(trials.size - 1), trials.size - 1] {
    Trial { train, knots, course, run, .. } = trials[i]
    expect_close(found[i], roll_plainly(ship, trains[train], knots, course, run), 0.0005)
    finer = Run { ..run, steps: 4 * run.steps }
    expect_close(found[i], roll_plainly(ship, trains[train], knots, course, finer), 0.01)
  }
}

test "the lanes give the reference's answers to the last bit" (seed: u32) {
  set_time_limit(120s)
  var rng = random.new(seed)
  ship = any_ship(edit rng)
  sea = sea_for(ship, 14.0 * rng.float(), 8.0 + 8.0 * rng.float())
  (knots, course) = (25.0 * rng.float(), 360.0 * rng.float())
  run = ship.plan_run(sea, knots, ship.curve.end() * rng.float(), 1.0 + 20.0 * rng.float())
  trains = first_trains(sea, seed, 1 + rng.below(3))
  expect roll_all(ship, trains, knots, course, run)
    == roll_for_reference(ship, trains, knots, course, run)
}

test "trials in one batch may differ in speed, course and length, and may be cut short" {
  ship = box_ship()
  trains = first_trains(sea_for(ship, 6.0), 1, 2)
  run = Run { start_tilt: 1.0, seconds: 25.0, steps: 100 }
  brief = Run { start_tilt: 0.5, seconds: 16.0, steps: 32 }
  found = roll(ship, trains, [
    Trial { train: 1, knots: 5.0, course: 90.0, run, last_step: 100 },
    Trial { train: 0, knots: 0.0, course: 70.0, run: brief, last_step: 32 },
    Trial { train: 1, knots: 5.0, course: 90.0, run, last_step: 32 },
  ])

  expect found[..1] == roll_for_reference(ship, trains[1..], 5.0, 90.0, run)
  expect found[1..2] == roll_for_reference(ship, trains[..1], 0.0, 70.0, brief)
  expect found[2..]
    == roll_for_reference(ship, trains[1..], 5.0, 90.0, Run { ..run, seconds: 8.0, steps: 32 })
  expect found[2] != found[0]
}

fn awkward_ships() -> List<Ship> {
  ship = box_ship()
  [
    Ship { ..ship, linear_damping: 0.0, quadratic_damping: 0.0 },
    Ship { ..ship, linear_damping: 8.0, quadratic_damping: 20.0 },
    Ship { ..ship, length: 30.0, beam: 8.0, draught: 3.0, roll_period: 5.0 },
    Ship {
      ..ship,
      curve: curve_of([(3.0, 0.02), (6.0, 0.5), (90.0, 2.0), (180.0, 0.1)]),
      gm_change: 0.2,
    },
  ]
}

test "the steps are short enough for awkward ships" {
  set_time_limit(120s)
  ship = awkward_ships()[each(0..4)]
  (knots, course) = each((0.0, 90.0), (20.0, 30.0), (15.0, 140.0))
  sea = sea_for(ship, 5.0)
  run = ship.plan_run(sea, knots, 5.0, 120.0)
  train = sea.train(3, 0)
  found = roll_all(ship, [train], knots, course, run)[0]
  expect found is :finished(_)
  expect_close(
    found,
    roll_plainly(ship, train, knots, course, Run { ..run, steps: 4 * run.steps }),
    0.01,
  )
}

test "each lane of each batch matches the plain integrator, failures included" {
  ship = Ship {
    ..box_ship(),
    curve: curve_of([(5.0, 0.17), (10.0, 0.3), (14.0, 0.2)]),
    roll_period: 14.0,
  }

  sea = sea_for(ship, 8.0)
  trains = first_trains(sea, 7, 35)
  run = ship.plan_run(sea, 8.0, 1.0, 60.0)
  outcomes = roll_all(ship, trains, 8.0, 80.0, run)
  expect 5 <= outcomes.count(outcome => outcome is :failed) <= 30
  for i, train in trains {
    expect_close(outcomes[i], roll_plainly(ship, train, 8.0, 80.0, run), 0.0005)
  }
}

test "a trial's outcome doesn't depend on its lane or its neighbours" {
  ship = box_ship()
  sea = sea_for(ship, 6.0)
  tidal_wave = Train { waves: [Wave { amplitude: 500.0, frequency: 0.26, phase: 0.0, from: 0.0 }] }
  train = sea.train(1, 0)
  run = ship.plan_run(sea, 5.0, 1.0, 120.0)
  alone = roll_all(ship, [train], 5.0, 90.0, run)[0]
  expect alone is :finished(_)

  lane = each(0, 15, 16, 31, 32)
  var trains = List.filled(33, tidal_wave), expected = List.filled(33, Outcome.failed)
  trains[lane] = train
  expected[lane] = alone
  expect roll_all(ship, trains, 5.0, 90.0, run) == expected
}

test "rhythmic weakening builds the same roll as in the plain integrator" {
  ship = box_ship()
  train = Train { waves: [Wave { amplitude: 2.0, frequency: tau / 12.0, phase: 0.0, from: 0.0 }] }
  run = Run { start_tilt: 1.0, seconds: 900.0, steps: 3000 }
  found = roll_all(ship, [train], 0.0, 0.0, run)[0]
  expect found is :finished(peaks) and peaks.tilt > 15.0
  expect_close(found, roll_plainly(ship, train, 0.0, 0.0, run), 0.0005)
}

test "a wave that she keeps pace with doesn't drift in half an hour" {
  ship = box_ship()
  train = Train { waves: [Wave { amplitude: 3.0, frequency: 1.0, phase: 1.0, from: 0.0 }] }
  knots = 2.0 * gravity * 3600.0 / 1852.0 + each(0.0, 0.05)
  run = Run { start_tilt: 0.0, seconds: 1800.0, steps: 9000 }
  expect ship.meet(train.waves[0], knots, 120.0).frequency.abs() < 0.002
  expect_close(
    roll_all(ship, [train], knots, 120.0, run)[0],
    roll_plainly(ship, train, knots, 120.0, run),
    0.0005,
  )
}

test "a trial fails from the first step past the end, to either side, even if she comes back" {
  // Her curve stops while it's still rising, so the numbers would bring her upright again.
  ship = Ship { ..box_ship(), curve: curve_of([(20.0, 0.7)]) }
  side = each(1.0, -1.0)
  run = Run { start_tilt: side * 20.01, seconds: 60.0, steps: 200 }
  expect roll_all(ship, [still_water], 0.0, 0.0, run) == [:failed]
  expect roll_all(ship, [still_water], 0.0, 0.0, Run { ..run, start_tilt: side * 19.99 })[0]
    is :finished(_)
}

test "a trial can fail on its last step, and not on the one after" {
  ship = Ship { ..box_ship(), curve: curve_of([(5.0, 0.17)]) }
  train = Train { waves: [Wave { amplitude: 20.0, frequency: 0.26, phase: 0.0, from: 0.0 }] }
  runs = List.filled_by(100, i => Run { start_tilt: 0.0, seconds: F64(i + 1) / 4.0, steps: i + 1 })
  first = runs.find_where(run => roll_plainly(ship, train, 0.0, 90.0, run) is :failed)
  expect first is not none
  expect runs.find_where(run => roll_all(ship, [train], 0.0, 90.0, run) == [:failed]) == first
}
