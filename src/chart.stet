// Runs a study's trials at every speed and course.
import parallel
import ./lanes { Trial }
import ./outcome { Outcome }
import ./sea { Train }
import ./ship { Run }
import ./study { Study }
import ./tally { Grade, Tally, stays_under }

// One speed's results. Tally number `i` is for the course `i * course_step`.
pub data Ring { knots: F64, run: Run, tallies: List<Tally> }

pub fn Ring.grades(self) -> List<Grade> { @tallies.map(tally => tally.grade()) }

// Returns a ring for each of the study's speeds.
pub fn survey(study: Study) -> List<Ring> {
  claim if succeeds {
    result.size == study.speeds.size and every i, ring in result {
      identical(ring.knots, study.speeds[i]) and is_faithful(ring, study, trains_of(study))
    }
  }

  // All the runs are planned first, so one that's too long is refused before any work.
  runs = study.speeds.map(
    knots => study.ship.plan_run(study.sea, knots, study.start_tilt, 60.0 * study.minutes)
  )
  trains = trains_of(study)
  var rings = List<Ring>()
  for i, knots in study.speeds { rings.push(survey_ring(study, trains, knots, runs[i])) }
  rings
}

// Every speed and course meets the same trains, so that luck doesn't favour one over its neighbour.
fn trains_of(study: Study) -> List<Train> {
  claim result.size == study.trials

  parallel.filled_by(study.trials, number => study.sea.train(study.seed, number))
}

// Every course has a tally, and each says just what happened in that course's own trials.
spec fn is_faithful(ring: Ring, study: Study, trains: [Train]) -> Bool {
  ring.tallies.size == study.course_count() and every i, tally in ring.tallies {
    outcomes = roll_course(study, trains, ring.knots, i, ring.run)
    tally.trials == study.trials
      and tally.failures == outcomes.count(outcome => outcome is :failed)
      and (tally.grade() == :calm)
        == every outcome in outcomes { stays_under(outcome, study.limits) }
  }
}

fn survey_ring(study: Study, trains: [Train], knots: F64, run: Run) -> Ring {
  require trains.size == study.trials

  claim identical(result.knots, knots) and is_faithful(result, study, trains)

  tallies = parallel.filled_by(
    study.course_count(),
    i => Tally.of(roll_course(study, trains, knots, i, run), study.limits),
  )
  Ring { knots, run, tallies }
}

fn roll_course(study: Study, trains: [Train], knots: F64, index: Int, run: Run) -> List<Outcome> {
  claim result.size == trains.size

  course = F64(study.course(index))
  trials =
    List.filled_by(trains.size, train => Trial { train, knots, course, run, last_step: run.steps })
  lanes.roll(study.ship, trains, trials)
}
