import ./samples { box_ship, sea_for }

// It's a metre in amplitude, and comes from the north.
fn wave_of(length: F64) -> Wave {
  Wave { amplitude: 1.0, frequency: (sea.gravity * tau / length).sqrt(), phase: 0.0, from: 0.0 }
}

test "waves are met sooner from ahead, later from astern, and as they come from abeam" {
  // A wave of 156 metres runs at 15.604 metres a second, and 20 knots is 10.289.
  (course, closing) = each((0.0, 15.604 + 10.289), (180.0, 15.604 - 10.289), (90.0, 15.604))
  period = tau / box_ship().meet(wave_of(156.0), 20.0, course).frequency
  expect period.is_near(156.0 / closing, 0.01)
}

test "a wave of her own length, from ahead or astern, changes GM in full and doesn't heel her" {
  push = box_ship().meet(wave_of(260.0), 10.0, each(0.0, 180.0))
  expect push.weakening.is_near(0.5 / 2.0, 1e-4)
  expect push.slope.is_near(0.0, 1e-12)
}

test "a long wave from abeam heels her by its own slope, and leaves GM alone" {
  (course, side) = each((270.0, 1.0), (90.0, -1.0))
  push = box_ship().meet(wave_of(10_000.0), 10.0, course)
  expect (push.slope / (tau / 10_000.0)).is_near(side, 0.01)
  expect push.weakening.is_near(0.0, 1e-12)
}

test "ripples do next to nothing" {
  push = box_ship().meet(wave_of(5.0), 10.0, each(0.0, 45.0, 90.0))
  expect push.slope.abs() < 1e-3 and push.weakening.abs() < 1e-2
}

test "the effective crest follows Grim's formula" {
  span = each(0.0, 1.0, 3.0, 5.0, 20.0)
  expect effective_crest(span).is_near(2.0 * span * span.sin() / (pi * pi - span * span), 1e-12)
  expect effective_crest(pi) == 1.0
}

test "a faster or stiffer ship takes shorter steps" {
  ship = box_ship()
  sea = sea_for(ship, 6.0)
  slow = ship.plan_run(sea, 0.0, 1.0, 600.0)
  expect ship.plan_run(sea, 25.0, 1.0, 600.0).steps > slow.steps
  expect Ship { ..ship, roll_period: 8.0 }.plan_run(sea, 0.0, 1.0, 600.0).steps > slow.steps
}

test "a run that's too long to be accurate is refused" {
  ship = box_ship()
  expect ship.plan_run(sea_for(ship, 6.0), 0.0, 1.0, 1e9) fails TooManySteps {}
}
