// How one trial ended.

// The greatest tilt in degrees, and the greatest sideways force on each cargo in kilonewtons.
pub data Peaks { tilt: F64, forces: List<F64> }

// A failed trial passed the end of the righting curve. Nothing is known of the ship after that, so
// it has no peaks.
pub type Outcome = failed | finished(Peaks)
