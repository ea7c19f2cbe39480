// How one trial ended.

// The greatest tilt in degrees, and the greatest sideways force on each cargo in kilonewtons.
pub data Peaks { tilt: F64, forces: List<F64> }

// Gauge 0 is the tilt, and the rest are the forces.
pub spec fn Peaks.on_gauge(self, gauge: Int) -> F64 { @forces.get(gauge - 1) else @tilt }

pub fn Peaks.raise_to(edit self, other: Peaks) {
  require other.forces.size == @forces.size

  claim is_worse_of(self, old self, other)

  @tilt = max(@tilt, other.tilt)
  for i, force in other.forces { @forces[i] = max(@forces[i], force) }
}

pub spec fn is_worse_of(worse: Peaks, a: Peaks, b: Peaks) -> Bool {
  worse.forces.size == a.forces.size
    and worse.forces.size == b.forces.size
    and every gauge in 0..worse.forces.size + 1 {
      identical(worse.on_gauge(gauge), max(a.on_gauge(gauge), b.on_gauge(gauge)))
    }
}

// A failed trial passed the end of the righting curve. Nothing is known of the ship after that, so
// it has no peaks.
pub type Outcome = failed | finished(Peaks)

// No trial went past any of these peaks, and each that isn't 0 is some trial's. A peak that isn't a
// number counts as the worst of all.
pub spec fn is_worst_of(worst: Peaks, outcomes: [Outcome]) -> Bool {
  every gauge in 0..worst.forces.size + 1 { is_worst_on(gauge, worst.on_gauge(gauge), outcomes) }
}

pub spec fn is_worst_on(gauge: Int, worst: F64, outcomes: [Outcome]) -> Bool {
  (every outcome in outcomes { outcome.on_gauge(gauge) <= worst or worst.is_nan() })
    and (worst == 0.0 or any outcome in outcomes { identical(outcome.on_gauge(gauge), worst) })
}

pub spec fn Outcome.on_gauge(self, gauge: Int) -> F64 {
  if self is :finished(peaks) { peaks.on_gauge(gauge) } else { 0.0 }
}

pub proof fn worst_of_both(worse: Peaks, a: Peaks, b: Peaks, of_a: [Outcome], of_b: [Outcome]) {
  require is_worse_of(worse, a, b), is_worst_of(a, of_a), is_worst_of(b, of_b)

  claim is_worst_of(worse, of_a + of_b)
}
