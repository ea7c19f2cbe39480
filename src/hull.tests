import random
import ./samples { any_ship, box_ship, curve_of }
import ./ship { Ship }

test "a lookup finds the last piece that starts at or below the tilt" (seed: u32) {
  var rng = random.new(seed)
  ship = any_ship(edit rng)
  hull = Hull.new(ship)
  scale = ship.frequency() * ship.frequency() / ship.curve.metacentric_height()
  segments = ship.curve.segments()
  for segment in segments {
    start = F32(segment.start)
    var tilt = zeros
    tilt[..5].copy_from([start, -start, start.nextafter(0.0), start * 1.01, 100.0])
    (righting, slope) = (hull.righting(tilt), hull.pieces_at(tilt).1)
    for k in 0..5 {
      on = segments.last_where(other => F32(other.start) <= tilt[k].abs())
        else panic("0 is a start")
      expect slope[k] == F32(scale * on.slope)
      size = slope[k].mul_add(tilt[k].abs(), F32(scale * on.intercept))
      expect righting[k] == if tilt[k] < 0.0 { -size } else { size }
    }
  }
}

test "a curve at multiples of one angle gets a grid, which agrees with the full lookup" {
  curve = each(
    curve_of([(20.0, 0.7)]),
    curve_of([(5.0, 0.2), (10.0, 0.5), (20.0, 0.8), (45.0, 1.3), (52.1, 0.1)]),
    curve_of(List.filled_by(32, i => (2.5 * F64(i + 1), 0.1 * F64(i + 1).sqrt()))),
  )

  hull = Hull.new(Ship { ..box_ship(), curve })
  grid = hull.grid else panic("it has no grid")
  for first in -20..20 {
    var tilt = zeros
    for k in 0..lanes {
      tilt[k] = F32(0.13 + 0.25 * F64(first * lanes + k)).to_radians()
    }

    expect grid.tangent_at(tilt) == hull.tangent_at(tilt)
    expect hull.tangent_at(tilt).at(tilt) == hull.righting(tilt)
  }
}

test "an uneven curve, or one with too many cells, gets none" {
  curve = each(
    curve_of([(5.0, 0.2), (10.1, 0.5), (20.0, 0.8)]),
    curve_of([(1.0, 0.03), (32.0, 0.5), (40.0, 0.8)]),
  )

  expect Hull.new(Ship { ..box_ship(), curve }).grid is none
}
