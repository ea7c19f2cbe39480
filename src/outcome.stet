// How one trial ended.

// The greatest tilt in degrees, and the greatest sideways force on each cargo in kilonewtons.
pub data Peaks { tilt: F64, forces: List<F64> }

pub fn Peaks.raise_to(edit self, other: Peaks) {
  @tilt = max(@tilt, other.tilt)
  for i, force in other.forces { @forces[i] = max(@forces[i], force) }
}

// A failed trial passed the end of the righting curve. Nothing is known of the ship after that, so
// it has no peaks.
pub type Outcome = failed | finished(Peaks)
