import random
import /checks/estimates { Estimates, sketched_tilt }
import /checks/inputs { read_study, whole_trial }
import ./encounter { Heading, wave_rows }
import ./lanes { Trial }
import ./samples { any_ship, large_ship_study, sea_for }
import ./sea { Train, Wave, gravity }
import ./ship { Run, Ship, metres_a_second_in_a_knot }
import ./sketcher { Sketcher }
import ./surface { Passage, Spacing, Surface }

// Sketches one trial, and checks that the exact roll's peaks so far are within its margins after
// every block. Returns the widest margin on the tilt, as a share of the peak.
fn expect_within_margins(
  ship: Ship,
  sea: sea.Sea,
  knots: F64,
  course: F64,
  start_tilt: F64,
  spacing: Spacing,
) -> F64 {
  (hull, train) = (Hull.new(ship), sea.train(1, 0))
  run = ship.plan_run(sea, knots, start_tilt, 90.0)
  waves = wave_rows(ship, train)
  passages = [Passage { waves, heading: Heading.new(ship, knots, course) }]
  var surface = Surface.new(spacing, run)
  size = surface.block_steps()
  blocks = min(run.steps / size, 32)
  outcomes = lanes.roll(ship, [train], List.filled_by(blocks, block => Trial {
    train: 0,
    knots,
    course,
    run,
    last_step: (block + 1) * size - 1,
  }))

  var sketcher = Sketcher.new(hull, passages, edit surface)
  var estimates = Estimates.new(ship.cargo)
  for outcome in outcomes {
    :finished(peaks) = outcome else break
    (extremes, margins) = sketcher.advance(edit surface)
    estimates.raise(ship.cargo, sketcher.block_instants(), extremes, margins, 0)
    for (estimate, exact) in estimates.beside(ship.cargo, peaks) {
      expect max(estimate.low, 0.0) <= exact <= estimate.high
    }
  }

  estimates.tilt.high / max(estimates.tilt.low, 0.0) - 1.0
}

test "the exact roll stays within a sketch's margins" (seed: u32) {
  set_time_limit(120s)
  var rng = random.new(seed)
  ship = any_ship(edit rng)
  sea = sea_for(ship, 10.0 * rng.float(), 7.0 + 9.0 * rng.float())
  start_tilt = 0.01 + 0.5 * ship.curve.end() * rng.float().powi(3)
  _ = expect_within_margins(
    ship,
    sea,
    25.0 * rng.float(),
    360.0 * rng.float(),
    start_tilt,
    2 + rng.below(7),
  )
}

test "an ordinary ship's margins are narrow" {
  set_time_limit(120s)
  ship = samples.box_ship()
  expect expect_within_margins(ship, sea_for(ship, 6.0), 10.0, each(0.0, 60.0, 150.0), 1.0, 4)
    < 0.005
}

// Each lane is nearer to the wave's own speed than the one before, from a hundredth out to under a
// billionth. Somewhere between, the exact roll's wave moves so little in a step that it's rounded.
test "the exact roll stays within the margins on a wave that she nearly keeps pace with" {
  set_time_limit(120s)
  ship = Ship { ..samples.box_ship(), linear_damping: 0.0, quadratic_damping: 0.0, cargo: [] }
  train = Train {
    waves: [Wave { amplitude: 2.0, frequency: 0.5, phase: each(1.0, 4.0), from: 0.0 }],
  }

  run = Run { start_tilt: 5.0, seconds: 800.0, steps: 2000 }
  trials = List.filled_by(rows.lanes, k => {
    knots = gravity / 0.5 / metres_a_second_in_a_knot * (1.0 + 0.01 * (-0.57).powi(k))
    whole_trial(0, knots, 180.0, run)
  })

  exact = lanes.tilts(ship, [train], trials, run.steps + 1)
  (hull, waves) = (Hull.new(ship), wave_rows(ship, train))
  passages = trials.map(trial => Passage { waves, heading: Heading.new(ship, trial.knots, 180.0) })
  var surface = Surface.new(8, run), sketcher = Sketcher.new(hull, passages, edit surface)
  while sketcher.next_step <= run.steps {
    margins = sketcher.advance(edit surface).1
    for step in 0..sketcher.block_instants().size {
      for k in 0..rows.lanes {
        tilt = sketched_tilt(sketcher, step, k)
        expect tilt.is_near(exact[sketcher.first_step + step][k], margins.tilt[k])
      }
    }
  }
}

// The forces on cargo depend on her acceleration, and the exact roll may be on a piece of the curve
// that the sketch has just missed.
test "any tilt within its margin has an acceleration within its margin" (seed: u32) {
  var rng = random.new(seed)
  drawn = any_ship(edit rng)
  points = drawn.curve.points[1..].map(point => (point.tilt, point.lever))
  at = rng.below(points.size)
  (corner, lever) = points[at]
  raised = points[at + 1..].map(((tilt, higher)) => (tilt, higher + lever))
  curve = samples.curve_of(points[..=at] + [(corner * 1.0002, 2.0 * lever)] + raised)
  hull = Hull.new(Ship { ..drawn, curve })

  start = F32(corner.to_radians() * each(0.9999, 1.0001, 1.0003))
  var sketch = Sketch.new(hull, start, 1e-4, Accuracy { blur_time: 1e-4 }), instants = [Instant {}]
  margins = sketch.advance(hull, [Water {}; 3], edit instants).1
  righting = hull.righting([start + each(-1.0, 1.0) * margins.tilt[0]; rows.lanes])
  expect instants[0].acceleration[0].is_near(-righting[0], margins.acceleration[0])
}

// This trial's sketch passes the end of the curve, though the exact roll never does. Its margins
// once missed that, because they left out the blur at the curve's corners.
test "a violent roll's margins grow before its sketch goes wrong" {
  set_time_limit(120s)
  entered = read_study(
    large_ship_study()
      .replace("height=6 period=13", "height=7 period=14")
      .replace("height=3 period=17", "height=3.5 period=18")
  )
  (ship, hull) = (entered.ship, Hull.new(entered.ship))
  run = ship.plan_run(entered.sea, 11.0, 1.0, 1800.0)
  waves = wave_rows(ship, entered.sea.train(5, 19))
  passages = [Passage { waves, heading: Heading.new(ship, 11.0, 345.0) }]
  var surface = Surface.new(8, run), peak = F32(0)
  var sketcher = Sketcher.new(hull, passages, edit surface)
  for _ in 0..run.steps / surface.block_steps() {
    (extremes, margins) = sketcher.advance(edit surface)
    peak = max(peak, extremes.tilt[0])
    expect peak < hull.end
    if margins.tilt[0] > 0.1 * peak { return }
  }

  panic("the margins stayed narrow")
}
