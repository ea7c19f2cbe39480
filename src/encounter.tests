import random
import ./samples { any_ship, box_ship, sea_for }

fn expect_same_pushes(ship: Ship, train: Train, knots: F64, course: F64) {
  (rows, heading) = (wave_rows(ship, train), Heading.new(ship, knots, course))
  for i, wave in train.waves {
    push = ship.meet(wave, knots, course)
    (frequency, slope, weakening) = heading.meet(rows[i / lanes], i % lanes)
    expect frequency.is_near(push.frequency, 1e-12)
    expect F64(slope).is_near(push.slope, 1e-5 * push.slope.abs() + 2e-11)

    // The crest passes through 0 with its sine, where rounding is only small beside the whole wave.
    expect F64(weakening).is_near(push.weakening, 1e-6 * wave.amplitude * F64(heading.weakening))
  }
}

test "a row of waves is met as each wave is alone" (seed: u32) {
  var rng = random.new(seed)
  ship = any_ship(edit rng)
  train = sea_for(ship, 9.0 * rng.float(), 6.0 + 12.0 * rng.float()).train(seed, 0)
  expect_same_pushes(ship, train, 25.0 * rng.float(), 360.0 * rng.float())
}

test "so is a wave of just her own length" {
  frequency = (sea.gravity * tau / box_ship().length).sqrt()
  train = Train { waves: [Wave { amplitude: 1.0, frequency, phase: 0.0, from: 0.0 }] }
  expect_same_pushes(box_ship(), train, 10.0, each(0.0, 90.0, 180.0))
}
