import random
import ./samples { any_ship }

test "a lookup finds the last piece that starts at or below the tilt" (seed: u32) {
  var rng = random.new(seed)
  ship = any_ship(edit rng)
  hull = Hull.new(ship)
  scale = ship.frequency() * ship.frequency() / ship.curve.metacentric_height()
  segments = ship.curve.segments()
  for segment in segments {
    start = F32(segment.start)
    var tilt = zeros
    tilt[..5].copy_from([start, -start, start.nextafter(0.0), start * 1.01, 100.0])
    (righting, slope) = (hull.righting(tilt), hull.pieces_at(tilt).1)
    for k in 0..5 {
      on = segments.last_where(other => F32(other.start) <= tilt[k].abs())
        else panic("0 is a start")
      expect slope[k] == F32(scale * on.slope)
      size = slope[k].mul_add(tilt[k].abs(), F32(scale * on.intercept))
      expect righting[k] == if tilt[k] < 0.0 { -size } else { size }
    }
  }
}
