// What all the trials of one speed and course add up to.
import ./outcome { Outcome, Peaks, is_worse_of, is_worst_of }

// A tilt in degrees, and a sideways force for each cargo in kilonewtons.
pub data Limits { tilt: F64, forces: List<F64> }

// From the calmest to the worst.
pub type Grade = calm | rough | failing

pub fn Grade.is_calmer_than(self, other: Grade) -> Bool {
  claim result == ((self == :calm and other != :calm) or (self == :rough and other == :failing))

  Int(self) < Int(other)
}

pub type Tally {
  pub readonly trials: Int,
  pub readonly failures: Int,
  pub readonly over_limits: Int,  // trials that finished, but reached a limit
  pub readonly peaks: Peaks?,     // the worst of all the trials, which isn't known if any failed
}
  claim @failures >= 0 and @over_limits >= 0 and @failures + @over_limits <= @trials
  claim (@peaks is none) == (@failures > 0)

pub spec fn stays_under(outcome: Outcome, limits: Limits) -> Bool {
  outcome is :finished(peaks)
    and peaks.tilt < limits.tilt
    and peaks.forces.size == limits.forces.size
    and every i in 0..limits.forces.size { peaks.forces[i] < limits.forces[i] }
}

pub fn Tally.of(outcomes: [Outcome], limits: Limits) -> Tally {
  claim result.trials == outcomes.size
  claim result.failures == outcomes.count(outcome => outcome is :failed)
  claim (result.grade() == :calm) == every outcome in outcomes { stays_under(outcome, limits) }
  claim (result.grade() == :failing) == any outcome in outcomes { outcome is :failed }

  claim if result.peaks is some(worst) {
    worst.forces.size == limits.forces.size and is_worst_of(worst, outcomes)
  }

  // No trial is counted under two headings, or under none.
  claim result.failures
      + result.over_limits
      + outcomes.count(outcome => stays_under(outcome, limits))
    == outcomes.size

  var failures = 0, over_limits = 0
  for outcome in outcomes {
    match outcome {
      :failed => failures += 1
      :finished(peaks) => if not is_under(peaks, limits) { over_limits += 1 }
    }
  }

  Tally {
    trials: outcomes.size,
    failures,
    over_limits,
    peaks: worst_peaks(outcomes, limits.forces.size),
  }
}

pub spec fn Tally.has_one_more(self, grade: Grade, before: Tally) -> Bool {
  @trials == before.trials + 1
    and @failures == before.failures + Int(grade == :failing)
    and @over_limits == before.over_limits + Int(grade == :rough)
}

// Counts a trial whose grade is known, and whose peaks are known not to be the worst.
pub fn Tally.add_grade(edit self, grade: Grade) {
  claim @has_one_more(grade, old self)
  claim grade == :failing or identical(@peaks, old @peaks)

  @trials += 1
  match grade {
    :calm => {}
    :rough => @over_limits += 1
    :failing => (@failures, @peaks) = (@failures + 1, none)
  }
}

pub fn Tally.add(edit self, other: Tally) {
  claim @trials == old @trials + other.trials
  claim @failures == old @failures + other.failures
  claim @over_limits == old @over_limits + other.over_limits
  claim if @peaks is some(worst) {
    old @peaks is some(before) and other.peaks is some(added) and is_worse_of(worst, before, added)
  }

  @trials += other.trials
  @failures += other.failures
  @over_limits += other.over_limits
  if other.peaks is some(peaks) {
    if edit @peaks is some(worst) { worst.raise_to(peaks) }
  } else {
    @peaks = none
  }
}

pub fn Tally.grade(self) -> Grade {
  if @failures > 0 { :failing } else if @over_limits > 0 { :rough } else { :calm }
}

fn is_under(peaks: Peaks, limits: Limits) -> Bool {
  require peaks.forces.size == limits.forces.size

  claim result == stays_under(:finished(peaks), limits)

  for i, limit in limits.forces {
    if not (peaks.forces[i] < limit) { return false }
  }

  peaks.tilt < limits.tilt
}

fn worst_peaks(outcomes: [Outcome], cargo_count: Size) -> Peaks? {
  claim (result is none) == any outcome in outcomes { outcome is :failed }
  claim if result is some(worst) {
    worst.forces.size == cargo_count and is_worst_of(worst, outcomes)
  }

  var worst = Peaks { tilt: 0.0, forces: List.filled(cargo_count, 0.0) }
  for outcome in outcomes {
    :finished(peaks) = outcome else return none
    worst.raise_to(peaks)
  }

  worst
}
