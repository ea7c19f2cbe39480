fn curve_of(pairs: [(F64, F64)]) -> Curve {
  Curve.new(pairs.map(((tilt, lever)) => Point { tilt, lever }))
}

test "a curve ends at its last point" {
  expect curve_of([(10.0, 0.2), (40.0, 0.9)]).end() == 40.0
  expect curve_of([(10.0, 0.2)]).end() == 10.0
}

test "a curve ends where its lever vanishes, even if it recovers later" {
  expect curve_of([(10.0, 0.2), (60.0, 0.3), (80.0, -0.1), (90.0, 0.5)]).end() == 75.0
  expect curve_of([(10.0, 0.2), (60.0, 0.0), (80.0, 0.1)]).end() == 60.0
}

test "the upright point may be given or left out" {
  expect curve_of([(0.0, 0.0), (10.0, 0.2)]) == curve_of([(10.0, 0.2)])
}

test "GM is the slope at upright" {
  expect curve_of([(5.0, 0.0873), (30.0, 0.9)]).metacentric_height().is_near(1.0, 0.001)
}

test "each segment passes through the points at its ends" {
  curve = curve_of([(5.0, 0.1), (30.0, 0.9), (60.0, 0.4)])
  expect curve.segments().size == 3
  for i, segment in curve.segments() {
    expect segment.start == curve.points[i].tilt.to_radians()
    for point in curve.points[i..i + 2] {
      expect (segment.intercept + segment.slope * point.tilt.to_radians()).is_near(
        point.lever,
        1e-12,
      )
    }
  }
}

test "a curve that can't be rolled is refused" {
  expect curve_of([]) fails :too_short
  expect curve_of([(0.0, 0.0)]) fails :too_short
  expect curve_of([(0.0, 0.1), (10.0, 0.2)]) fails :listing
  expect curve_of([(10.0, 0.0), (20.0, 0.2)]) fails :unstable
  expect curve_of([(10.0, 0.2), (10.0, 0.3)]) fails :out_of_order
  expect curve_of([(-5.0, 0.2)]) fails :out_of_order
  expect curve_of([(10.0, 0.2), (181.0, 0.3)]) fails :out_of_order
  expect curve_of([(10.0, 0.2), (50.0, -0.1), (40.0, 0.3)]) fails :out_of_order
}
