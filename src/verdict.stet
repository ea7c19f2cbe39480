// What the sketches decide of each trial, and what it means for a sketch to bear that out.
//
// A trial is measured on gauges. Gauge 0 is her tilt, and the rest are the loads on the cargo. A
// course's floor on a gauge is a level that its worst peak surely reaches.
import ./encounter { Heading, WaveRow }
import ./evidence { Evidence, Track }
import ./outcome { Peaks }
import ./ship { Run }
import ./study { Study }
import ./tally { Grade }

// Nothing that the chart needs happens after a doubtful trial's `last_step`.
pub type Verdict = sure(Grade) | doubtful(last_step: Size)

// A course in compass degrees, and its worst peaks so far, which are none once a trial has failed.
pub data Course { degrees: F64, worst: Peaks? }

// A level that's above every peak.
pub const never_reached = F32.infinity()

// Lists peaks as the gauges measure them: the tilt in radians, and then each cargo's load.
pub fn gauged(study: Study, peaks: Peaks) -> List<F32> {
  claim identical(result, on_gauges(study, peaks.tilt, peaks.forces))

  var values: List<F32> = [F32(peaks.tilt.to_radians())]
  for i, force in peaks.forces { values.push(F32(force / study.ship.cargo[i].tonnes)) }
  values
}

pub fn Course.first_floors(self, study: Study) -> List<F32> {
  require if @worst is some(worst) { worst.forces.size == study.limits.forces.size }

  claim result.size == study.limits.forces.size + 1
    and every gauge, floor in result { identical(floor, @reached(study, gauge)) }

  worst = @worst else return List.filled(study.limits.forces.size + 1, never_reached)
  gauged(study, worst)
}

pub spec fn gauge_limits(study: Study) -> List<F32> {
  on_gauges(study, study.limits.tilt, study.limits.forces)
}

spec fn on_gauges(study: Study, tilt: F64, forces: [F64]) -> List<F32> {
  [F32(tilt.to_radians())] + range_list(0, forces.size)
    .map(i => F32(forces[i] / (study.ship.cargo.get(i)?.tonnes else 1.0)))
}

// Granting its margins, the sketch of these waves on this course bears the verdict out.
pub spec fn bears_out(
  evidence: Evidence,
  verdict: Verdict,
  study: Study,
  waves: [WaveRow],
  knots: F64,
  run: Run,
  degrees: F64,
) -> Bool {
  opaque

  identical(evidence.waves, waves)
    and identical(evidence.heading, Heading.new(study.ship, knots, degrees))
    and match verdict {
      :sure(grade) => evidence.track.shows(grade, gauge_limits(study), run.steps)
      :doubtful(last_step) =>
        evidence.track.is_settled_by(last_step, gauge_limits(study), run.steps)
    }
}

// What the course's earlier trials reached. Nothing is worth finding once one has failed.
spec fn Course.reached(self, study: Study, gauge: Int) -> F32 {
  worst = @worst else return never_reached
  on_gauges(study, worst.tilt, worst.forces).get(gauge) else never_reached
}

// Whether a step that won't be rolled exactly may reach the level, in a trial that may finish.
pub spec fn Verdict.skips(self, track: Track, gauge: Int, level: F32, run: Run) -> Bool {
  match self {
    :sure(grade) => grade != :failing and track.may_reach_after(-1, gauge, level)
    :doubtful(last_step) =>
      last_step != run.steps and track.may_reach_after(last_step, gauge, level)
  }
}

// One of the course's trials surely gets this high, or an earlier one did.
spec fn is_attained(
  level: F32,
  study: Study,
  courses: [Course],
  course: Int,
  gauge: Int,
  evidence: [Evidence],
) -> Bool {
  0 <= course < courses.size
    and (identical(level, courses[course].reached(study, gauge)) or any n, seen in evidence {
      n % courses.size == course and seen.track.attains(gauge, level)
    })
}

pub spec fn are_attained(
  floors: [List<F32>],
  study: Study,
  courses: [Course],
  evidence: [Evidence],
) -> Bool {
  floors.size == courses.size and every course, levels in floors {
    levels.size == study.limits.forces.size + 1 and every gauge, level in levels {
      is_attained(level, study, courses, course, gauge, evidence)
    }
  }
}
