import random
import ./encounter { wave_rows }
import ./samples { any_ship, box_ship, sea_for }
import ./sea { Train, Wave }
import ./ship { Push, Ship }

// Reads `blocks` blocks from a window that's made for `steps`, and checks some steps of each.
fn expect_true_water(
  ship: Ship,
  train: Train,
  knots: F64,
  course: F64,
  spacing: Spacing,
  steps: Int,
  blocks: Int,
) -> Accuracy {
  (rows, dt) = (wave_rows(ship, train), 0.2)
  passages = [
    Passage { waves: rows, heading: Heading.new(ship, 3.0, 10.0) },
    Passage { waves: rows, heading: Heading.new(ship, knots, course) },
  ]

  // The frequencies are those that the lanes' oscillators have, once they're rounded.
  pushes = train.waves.map(wave => {
    push = ship.meet(wave, knots, course)
    Push { ..push, frequency: 4.0 / dt * F64(F32((push.frequency * dt / 4.0).sin())).asin() }
  })

  var surface = Surface.new(spacing, Run { start_tilt: 0.0, seconds: dt * F64(steps), steps })
  var water = List.filled(2 * surface.block_steps() + 1, Water {})
  for block in 0..blocks {
    surface.read_block(passages, block, edit water)
    Accuracy { deviation, share, blur, .. } = surface.accuracy
    for half in [0, 1, water.size / 2 + 1, water.size - 1] {
      time = dt * (F64(block * surface.block_steps()) + F64(half) / 2.0)
      slope = pushes.sum(push => push.slope * (push.frequency * time + push.phase).sin())
      weakening = pushes.sum(push => push.weakening * (push.frequency * time + push.phase).cos())

      // The error is worst at a window's ends. Rounding also leaks a little into the other signal.
      (slope_size, weakening_size) = (F64(deviation.slope[1]), F64(deviation.weakening[1]))
      expect F64(water[half].slope[1]).is_near(
        slope,
        F64(blur.slope[1]) + 10.0 * F64(share[1]) * (slope_size + 0.1 * weakening_size),
      )
      expect F64(water[half].weakening[1]).is_near(
        weakening,
        F64(blur.weakening[1]) + 10.0 * F64(share[1]) * (weakening_size + 0.1 * slope_size),
      )
      expect water[half].slope[2] == 0.0 and water[half].weakening[lanes - 1] == 0.0
    }
  }

  surface.accuracy
}

test "the water is the sum of the waves, from one window to the next" (seed: u32) {
  set_time_limit(120s)
  var rng = random.new(seed)
  ship = any_ship(edit rng)
  train = sea_for(ship, 9.0 * rng.float(), 6.0 + 12.0 * rng.float()).train(seed, 0)
  _ = expect_true_water(
    ship,
    train,
    25.0 * rng.float(),
    360.0 * rng.float(),
    2 + rng.below(7),
    1,
    24,
  )
}

test "each size of window is accurate to its end" {
  set_time_limit(120s)
  (steps, blocks) = each((600, 23), (9000, 86))
  train = sea_for(box_ship(), 6.0).train(1, 0)
  Accuracy { deviation, blur, .. } =
    expect_true_water(box_ship(), train, 12.0, 50.0, 2, steps, blocks)
  expect 0.0 < blur.slope[1] < 0.001 * deviation.slope[1]
  expect 0.0 < blur.weakening[1] < 0.001 * deviation.weakening[1]
}

test "so is a wave that she keeps pace with, or overtakes" {
  train = Train { waves: [Wave { amplitude: 3.0, frequency: 1.0, phase: 1.0, from: 0.0 }] }
  knots = 2.0 * sea.gravity * 3600.0 / 1852.0 + each(-3.0, 0.0, 0.05, 6.0, 20.0)
  _ = expect_true_water(box_ship(), train, knots, 120.0, 4, 1, 3)
}

test "the spacing is the widest that saves a transform, unless short waves would blur" {
  small_ship = Ship { ..box_ship(), length: 20.0, beam: 5.0, draught: 1.0 }
  (ship, seconds, expected) =
    each((box_ship(), 300.0, 4), (box_ship(), 1800.0, 6), (small_ship, 1800.0, 3))
  waves = wave_rows(ship, sea_for(ship, 3.0).train(1, 0))
  run = Run { start_tilt: 1.0, seconds, steps: (4.0 * seconds).to_int_clamped(1, 10_000) }
  expect choose_spacing([Passage { waves, heading: Heading.new(ship, 5.0, 60.0) }], run) == expected
}
