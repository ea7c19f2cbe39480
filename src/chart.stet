// Runs a study's trials at every speed and course. All are sketched, and those that the chart
// depends on are then rolled in full.
import parallel
import ./encounter { WaveRow, wave_rows }
import ./lanes { Trial }
import ./rows
import ./screen { Course, Verdict }
import ./sea { Train }
import ./ship { Run }
import ./study { Study }
import ./tally { Grade, Tally, stays_under }

// No more than these are in memory at once.
const trains_at_once = 256
const outcomes_at_once = 2048

// A core sketches about this many trials at a time.
const sector_trials = 800

// One speed's results. Tally number `i` is for the course `i * course_step`.
pub data Ring { knots: F64, run: Run, tallies: List<Tally> }

pub fn Ring.grades(self) -> List<Grade> { @tallies.map(tally => tally.grade()) }

// Returns a ring for each of the study's speeds.
pub fn survey(study: Study) -> List<Ring> {
  claim if succeeds {
    result.size == study.speeds.size and every i, ring in result {
      identical(ring.knots, study.speeds[i]) and ring.tallies.size == study.course_count()
    }
  }

  tested claim if succeeds {
    every ring in result { is_faithful(ring, study) }
  }

  // All the runs are planned first, so one that's too long is refused before any work.
  var rings = study.speeds.map(knots => Ring {
    knots,
    run: study.ship.plan_run(study.sea, knots, study.start_tilt, 60.0 * study.minutes),
    tallies: List.filled(study.course_count(), Tally.of([], study.limits)),
  })

  // Every speed and course meets the same trains, so that luck doesn't favour one over its
  // neighbour.
  for first in 0..study.trials by trains_at_once {
    trains = parallel.filled_by(
      min(trains_at_once, study.trials - first),
      i => study.sea.train(study.seed, first + i),
    )
    doubts = sketch_all(study, trains, edit rings)
    settle(study, trains, doubts, edit rings)
  }

  rings
}

// Every course has a tally, and each says just what rolling all its trials in full would.
spec fn is_faithful(ring: Ring, study: Study) -> Bool {
  trains = List.filled_by(study.trials, number => study.sea.train(study.seed, number))
  ring.tallies.size == study.course_count() and every i, tally in ring.tallies {
    trials = List.filled_by(study.trials, train => Trial {
      train,
      knots: ring.knots,
      course: F64(study.course(i)),
      run: ring.run,
      last_step: ring.run.steps,
    })

    outcomes = lanes.roll(study.ship, trains, trials)
    tally.trials == study.trials
      and tally.failures == outcomes.count(outcome => outcome is :failed)
      and (tally.grade() == :calm)
        == every outcome in outcomes { stays_under(outcome, study.limits) }
  }
}

// Neighbouring courses at one speed.
data Sector { ring: Size, first: Size, count: Size }

// A trial that has to be rolled in full.
data Doubt { ring: u32, course: u16, train: u16, last_step: u32 }

// For each of a sector's courses, the grades that are sure. Every other trial is among the doubts.
data Sketched { grades: List<List<Grade>>, doubts: List<Doubt> }

// Counts the trials that their sketches settle, and returns the rest.
fn sketch_all(study: Study, trains: [Train], edit rings: List<Ring>) -> List<Doubt> {
  waves = parallel.map(trains, train => wave_rows(study.ship, train))
  width = sector_trials.ceil_div(trains.size)

  // The fastest speeds have the most steps, so they go first, and the cores finish together.
  var sectors = List<Sector>(), doubts = List<Doubt>()
  for ring in reverse 0..rings.size {
    for first in 0..study.course_count() by width {
      sectors.push(Sector { ring, first, count: min(width, study.course_count() - first) })
    }
  }

  found = parallel.map(sectors, sector => sketch_sector(study, waves, rings[sector.ring], sector))
  for i, sector in sectors {
    edit tallies = rings[sector.ring].tallies[sector.first..]
    for j, grades in found[i].grades {
      tallies[j].add(Tally.of_grades(grades, study.limits.forces.size))
    }

    doubts.extend(found[i].doubts)
  }

  doubts
}

fn sketch_sector(study: Study, waves: [List<WaveRow>], ring: Ring, sector: Sector) -> Sketched {
  courses = List.filled_by(sector.count, i => Course {
    degrees: F64(study.course(sector.first + i)),
    worst: ring.tallies[sector.first + i].peaks,
  })

  var sketched = Sketched { grades: List.filled(sector.count, []), doubts: [] }
  for i, verdicts in screen.screen(study, waves, ring.knots, ring.run, courses) {
    for train, verdict in verdicts {
      match verdict {
        :sure(grade) => sketched.grades[i].push(grade)
        :doubtful(last_step) => sketched.doubts.push(Doubt {
          ring: u32(sector.ring),
          course: u16(sector.first + i),
          train: u16(train),
          last_step: u32(last_step),
        })
      }
    }
  }

  sketched
}

// Rolls the doubtful trials, with those of a like length side by side, and counts them.
fn settle(study: Study, trains: [Train], take doubts: List<Doubt>, edit rings: List<Ring>) {
  doubts.sort_by_int(doubt => -Int(doubt.last_step))
  for round in doubts.chunks(outcomes_at_once) {
    found = parallel.map(round.chunks(rows.lanes).list(), batch => {
      lanes.roll(study.ship, trains, batch.map(doubt => Trial {
        train: doubt.train,
        knots: rings[doubt.ring].knots,
        course: F64(study.course(doubt.course)),
        run: rings[doubt.ring].run,
        last_step: doubt.last_step,
      }))
    })

    for i, doubt in round {
      outcome = found[i / rows.lanes][i % rows.lanes]
      rings[doubt.ring].tallies[doubt.course].add(Tally.of([outcome], study.limits))
    }
  }
}
