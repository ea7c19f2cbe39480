// Runs one study's trials at every speed and course. All are sketched, and those that the chart
// depends on are then rolled exactly. combined.stet does this for each variant.
part proofs/survey

import parallel
import ./encounter { WaveRow, wave_rows }
import ./evidence { Evidence }
import ./lanes { Trial }
import ./ledger { Entry, sums_up, times_counted }
import ./outcome { Outcome, worst_of_both }
import ./rows
import ./screen
import ./sea { Train }
import ./ship { Run }
import ./study { Study }
import ./tally { Grade, Tally, stays_under }
import ./verdict { Course, Verdict, bears_out }

// No more than these are in memory at once.
const trains_at_once = 256
const outcomes_at_once = 2048

// A core sketches about this many trials at a time.
const sector_trials = 800

// One speed's results, all round the compass. Tally number `i` is for the course `i * course_step`,
// and so is ledger `i`.
pub data Sweep {
  knots: F64,
  run: Run,
  tallies: List<Tally>,
  ledgers: ProofOnly<List<List<Entry>>> = proof_only([]),
}

// Returns a sweep for each of the study's speeds.
pub fn run_trials(study: Study) -> List<Sweep> {
  claim if succeeds {
    result.size == study.speeds.size and every i, sweep in result {
      identical(sweep.knots, study.speeds[i]) and sweep.tallies.size == study.course_count()
    }
  }

  // Each tally sums up its own course's trials, and has each of them exactly once.
  claim if succeeds { are_sound(result, study) }
  claim if succeeds { have_counted(result, study, study.trials) }
  claim if succeeds {
    every sweep in result {
      every tally in sweep.tallies { tally.trials == study.trials }
    }
  }

  // This one rests on the sketches' margins, which are estimates.
  tested claim if succeeds {
    every sweep in result { is_faithful(sweep, study) }
  }

  // All the runs are planned first, so one that's too long is refused before any work.
  var sweeps = plan_sweeps(study), first: Size = 0

  // Every speed and course meets the same trains, so that luck doesn't favour one over its
  // neighbour.
  while first < study.trials {
    // No doubt is left over from one round of trains to the next.
    invariant first <= study.trials
      and are_sound(sweeps, study)
      and have_counted(sweeps, study, first)

    trains = parallel.filled_by(
      min(trains_at_once, study.trials - first),
      i => study.sea.train(study.seed, first + i),
    )
    doubts = sketch_all(study, first, trains, edit sweeps)
    settle(study, first, trains, doubts, edit sweeps)
    first += trains.size
  }

  proof all_are_complete(sweeps, study)
  sweeps
}

pub fn plan_sweeps(study: Study) -> List<Sweep> {
  claim if succeeds { are_sound(result, study) and have_counted(result, study, 0) }

  var sweeps = List<Sweep>()
  for i, knots in study.speeds {
    invariant sweeps.size == i and every j, sweep in sweeps {
      identical(sweep.knots, study.speeds[j]) and sweep.is_sound(study)
    }

    run = study.ship.plan_run(study.sea, knots, study.start_tilt, 60.0 * study.minutes)
    sweeps.push(Sweep.new(study, knots, run))
  }

  sweeps
}

fn Sweep.new(study: Study, knots: F64, run: Run) -> Sweep {
  claim identical(result.knots, knots) and result.is_sound(study)
  claim every entries in result.ledgers { entries.size == 0 }

  empty = Tally.of([], study.limits)
  Sweep {
    knots,
    run,
    tallies: List.filled(study.course_count(), empty),
    ledgers: proof_only(range_list(0, study.course_count()).map(_ => List<Entry>())),
  }
}

// There's a sound sweep for each speed.
spec fn are_sound(sweeps: [Sweep], study: Study) -> Bool {
  sweeps.size == study.speeds.size and every i, sweep in sweeps {
    identical(sweep.knots, study.speeds[i]) and sweep.is_sound(study)
  }
}

// Each course's tally sums up its ledger, and nothing there is made up or belongs elsewhere.
spec fn Sweep.is_sound(self, study: Study) -> Bool {
  @tallies.size == study.course_count()
    and @ledgers.size == @tallies.size
    and every course in 0..@tallies.size {
      sums_up(@tallies[course], @ledgers[course], study.limits)
        and every entry in @ledgers[course] {
          0 <= entry.number < study.trials and is_genuine(entry, study, @knots, @run, course)
        }
    }
}

// The entry is what `screen` or `lanes.roll` says of its own train, at this speed and course.
spec fn is_genuine(entry: Entry, study: Study, knots: F64, run: Run, course: Int) -> Bool {
  opaque

  0 <= course < 360 and any train: Train {
    is_train(train, study, entry.number) and match entry.ending {
      :sketched(grade) => is_verdict(
        entry.evidence,
        :sure(grade),
        study,
        train,
        knots,
        run,
        F64(study.course(course)),
      )
      :rolled(outcome) => any last_step: Size {
        is_verdict(
          entry.evidence,
          :doubtful(last_step),
          study,
          train,
          knots,
          run,
          F64(study.course(course)),
        )
          and lanes.is_outcome_of(
            outcome,
            study.ship,
            train,
            knots,
            F64(study.course(course)),
            run,
            last_step,
          )
      }
    }
  }
}

spec fn is_train(train: Train, study: Study, number: Int) -> Bool {
  opaque

  0 <= number < study.trials
    and study.sea.train(study.seed, number) returns _
    and identical(study.sea.train(study.seed, number), train)
}

// The sketch of this train, at this speed and course, bears the verdict out.
spec fn is_verdict(
  evidence: Evidence,
  verdict: Verdict,
  study: Study,
  train: Train,
  knots: F64,
  run: Run,
  degrees: F64,
) -> Bool {
  opaque

  wave_rows(study.ship, train) returns _
    and bears_out(evidence, verdict, study, wave_rows(study.ship, train), knots, run, degrees)
}

// Picks out one trial of the whole chart. `number` is that of its wave train.
spec data TrialId { sweep: Int, course: Int, number: Int }

spec fn TrialId.is_on(self, study: Study) -> Bool {
  0 <= @sweep < study.speeds.size and 0 <= @course < study.course_count()
}

spec fn counted(sweeps: [Sweep], trial: TrialId) -> Int {
  if 0 <= trial.sweep < sweeps.size and 0 <= trial.course < sweeps[trial.sweep].ledgers.size {
    times_counted(sweeps[trial.sweep].ledgers[trial.course], trial.number)
  } else {
    0
  }
}

// Every speed and course has counted each of the first trains once, and no other.
spec fn have_counted(sweeps: [Sweep], study: Study, trains: Int) -> Bool {
  every trial: TrialId {
    if trial.is_on(study) { counted(sweeps, trial) == Int(0 <= trial.number < trains) }
  }
}

// Every course has a tally, and each says just what rolling all its trials to the end would.
spec fn is_faithful(sweep: Sweep, study: Study) -> Bool {
  trains = List.filled_by(study.trials, number => study.sea.train(study.seed, number))
  sweep.tallies.size == study.course_count() and every i, tally in sweep.tallies {
    trials = List.filled_by(study.trials, train => Trial {
      train,
      knots: sweep.knots,
      course: F64(study.course(i)),
      run: sweep.run,
      last_step: sweep.run.steps,
    })

    outcomes = lanes.roll(study.ship, trains, trials)
    tally.trials == study.trials
      and tally.failures == outcomes.count(outcome => outcome is :failed)
      and (tally.grade() == :calm)
        == every outcome in outcomes { stays_under(outcome, study.limits) }
  }
}

// Neighbouring courses at one speed.
data Sector { sweep: Size, first: Size, count: Size }

// A trial that has to be rolled exactly, as far as `last_step`. That may cut it short.
data Doubt { sweep: u32, course: u16, train: u16, last_step: u32, evidence: ProofOnly<Evidence> }

// For each of a sector's courses, each train's grade, or none if it's among the doubts.
data Sketched {
  grades: List<List<Grade?>>,
  doubts: List<Doubt>,
  evidence: ProofOnly<List<List<Evidence>>>,
}

// Counts the trials that their sketches settle, and returns the rest.
fn sketch_all(study: Study, first: Size, trains: [Train], edit sweeps: List<Sweep>) -> List<Doubt> {
  proved require are_sound(sweeps, study), are_trains(trains, study, first)

  claim are_sound(sweeps, study)
  claim every doubt in result { doubt.is_genuine(study, trains, plans(sweeps)) }
  claim every trial: TrialId {
    counted(sweeps, trial) + doubted(result, first, trial)
      == counted(old sweeps, trial)
        + Int(trial.is_on(study) and first <= trial.number < first + trains.size)
  }

  waves = parallel.map(trains, train => wave_rows(study.ship, train))
  sectors = list_sectors(study, sector_trials.ceil_div(trains.size))
  found =
    parallel.map(sectors, sector => sketch_sector(study, waves, sweeps, sector, first, trains))
  var doubts = List<Doubt>()
  for i, sector in sectors {
    invariant every trial: TrialId {
      counted(sweeps, trial) + doubted(doubts, first, trial) - counted(old sweeps, trial)
        == if first <= trial.number < first + trains.size {
          covering(sectors[..i], trial)
        } else {
          0
        }
    }

    count_sector(study, first, trains, sector, found[i], edit sweeps, edit doubts)
  }

  doubts
}

// The fastest speeds have the most steps, so they go first, and the cores finish together.
fn list_sectors(study: Study, width: Size) -> List<Sector> {
  require width > 0

  claim every trial: TrialId { covering(result, trial) == Int(trial.is_on(study)) }

  var sectors = List<Sector>()
  for sweep in reverse 0..study.speeds.size {
    var first: Size = 0
    while first < study.course_count() {
      invariant every trial: TrialId {
        covering(sectors, trial) == Int(
          trial.is_on(study)
            and (trial.sweep > sweep or (trial.sweep == sweep and trial.course < first))
        )
      }

      count = min(width, study.course_count() - first)
      sectors.push(Sector { sweep, first, count })
      first += count
    }
  }

  sectors
}

fn sketch_sector(
  study: Study,
  waves: [List<WaveRow>],
  sweeps: [Sweep],
  sector: Sector,
  first: Size,
  trains: [Train],
) -> Sketched {
  require sector.first + sector.count <= study.course_count()
  proved require waves.size == trains.size,
    every i, train in trains {
      wave_rows(study.ship, train) returns _ and identical(wave_rows(study.ship, train), waves[i])
    }

  claim result.is_of(sector, study, first, trains, plans(sweeps))

  sweep = sweeps[sector.sweep]
  courses = List.filled_by(sector.count, i => Course {
    degrees: F64(study.course(sector.first + i)),
    worst: sweep.tallies[sector.first + i].peaks,
  })

  screening = screen.screen(study, waves, sweep.knots, sweep.run, courses)
  var sketched = Sketched { grades: [], doubts: [], evidence: proof_only([]) }
  for i, verdicts in screening.verdicts {
    invariant sketched.grades.size == i and sketched.evidence.size == i

    invariant every trial: TrialId {
      Int(is_sure(sketched.grades, sector, first, trial)) + doubted(sketched.doubts, first, trial)
        == Int(
          sector.has(trial)
            and trial.course < sector.first + i
            and first <= trial.number < first + trains.size
        )
    }

    spec evidence =
      range_list(0, trains.size).map(train => screening.evidence[train * courses.size + i])

    grades = sort_verdicts(
      verdicts,
      proof_only(evidence),
      u32(sector.sweep),
      u16(sector.first + i),
      first,
      edit sketched.doubts,
    )
    sketched.evidence = proof_only(sketched.evidence + [evidence])
    sketched.grades.push(grades)
  }

  sketched
}

// Returns one course's grades, and adds a doubt for each that isn't sure.
fn sort_verdicts(
  verdicts: [Verdict],
  evidence: ProofOnly<List<Evidence>>,
  sweep: u32,
  course: u16,
  first: Size,
  edit doubts: List<Doubt>,
) -> List<Grade?> {
  proved require evidence.size == verdicts.size

  claim result.size == verdicts.size
  claim every train, found in result {
    if found is some(grade) { verdicts[train] == :sure(grade) }
  }

  claim every doubt in doubts {
    (old doubts).count_of(doubt) > 0 or doubt.is_from(verdicts, evidence, sweep, course)
  }

  claim every trial: TrialId {
    doubted(doubts, first, trial)
      == doubted(old doubts, first, trial) + Int(
        trial.sweep == sweep
          and trial.course == course
          and 0 <= trial.number - first < result.size
          and result[trial.number - first] is none
      )
  }

  var grades = List<Grade?>()
  for train, verdict in verdicts {
    invariant grades.size == train

    match verdict {
      :sure(grade) => grades.push(grade)
      :doubtful(last_step) => {
        grades.push(none)
        doubts.push(Doubt {
          sweep,
          course,
          train: u16(train),
          last_step: u32(last_step),
          evidence: proof_only(evidence[train]),
        })
      }
    }
  }

  grades
}

fn count_sector(
  study: Study,
  first: Size,
  trains: [Train],
  sector: Sector,
  sketched: Sketched,
  edit sweeps: List<Sweep>,
  edit doubts: List<Doubt>,
) {
  proved require are_sound(sweeps, study), are_trains(trains, study, first)
  proved require sketched.is_of(sector, study, first, trains, plans(sweeps))
  proved require every doubt in doubts { doubt.is_genuine(study, trains, plans(sweeps)) }

  claim are_sound(sweeps, study) and identical(plans(sweeps), plans(old sweeps))
  claim every doubt in doubts { doubt.is_genuine(study, trains, plans(old sweeps)) }
  claim every trial: TrialId {
    counted(sweeps, trial) + doubted(doubts, first, trial)
      == counted(old sweeps, trial)
        + doubted(old doubts, first, trial)
        + Int(sector.has(trial) and first <= trial.number < first + trains.size)
  }

  for i, grades in sketched.grades {
    course = sector.first + i
    prove are_verdicts(
      grades,
      sketched.evidence[i],
      study,
      trains,
      plans(old sweeps)[sector.sweep],
      course,
    )
    for train, found in grades {
      invariant every trial: TrialId {
        counted(sweeps, trial)
          == counted(old sweeps, trial) + Int(
            is_sure(sketched.grades, sector, first, trial)
              and (trial.course < course
                or (trial.course == course and trial.number < first + train))
          )
      }

      grade = found else continue
      count_sure(
        study,
        sector.sweep,
        course,
        grade,
        proof_only(
          Entry {
            number: first + train,
            ending: :sketched(grade),
            evidence: sketched.evidence[i][train],
          }
        ),
        edit sweeps,
      )
    }
  }

  doubts.extend(sketched.doubts)
}

fn count_sure(
  study: Study,
  sweep: Size,
  course: Size,
  grade: Grade,
  entry: ProofOnly<Entry>,
  edit sweeps: List<Sweep>,
) {
  proved require are_sound(sweeps, study),
    sweep < sweeps.size,
    course < study.course_count(),
    0 <= entry.number < study.trials
  proved require identical(entry.ending, :sketched(grade)),
    is_genuine(entry, study, sweeps[sweep].knots, sweeps[sweep].run, course)

  claim are_sound(sweeps, study)
    and have_added(sweeps, old sweeps, TrialId { sweep, course, number: entry.number })

  spec before = sweeps[sweep]
  sweeps[sweep].tallies[course].add_grade(grade)
  proof ledger.sums_up_sketched(
    before.tallies[course],
    sweeps[sweep].tallies[course],
    before.ledgers[course],
    entry,
    study.limits,
  )
  sweeps[sweep].ledgers =
    proof_only(before.ledgers.with_item_at(course, before.ledgers[course] + [entry]))
}

fn count_rolled(
  study: Study,
  sweep: Size,
  course: Size,
  outcome: Outcome,
  entry: ProofOnly<Entry>,
  edit sweeps: List<Sweep>,
) {
  proved require are_sound(sweeps, study),
    sweep < sweeps.size,
    course < study.course_count(),
    0 <= entry.number < study.trials
  proved require identical(entry.ending, :rolled(outcome)),
    is_genuine(entry, study, sweeps[sweep].knots, sweeps[sweep].run, course)

  claim are_sound(sweeps, study)
    and have_added(sweeps, old sweeps, TrialId { sweep, course, number: entry.number })

  spec before = sweeps[sweep]
  added = Tally.of([outcome], study.limits)
  sweeps[sweep].tallies[course].add(added)
  spec after = sweeps[sweep].tallies[course]
  proof {
    if after.peaks is some(worse)
        and before.tallies[course].peaks is some(a)
        and added.peaks is some(b) {
      worst_of_both(worse, a, b, ledger.outcomes(before.ledgers[course]), [outcome])
    }
  }

  proof ledger.sums_up_rolled(
    before.tallies[course],
    after,
    before.ledgers[course],
    entry,
    outcome,
    study.limits,
  )
  sweeps[sweep].ledgers =
    proof_only(before.ledgers.with_item_at(course, before.ledgers[course] + [entry]))
}

// Rolls the doubtful trials, with those of a like length side by side, and counts them.
fn settle(
  study: Study,
  first: Size,
  trains: [Train],
  take doubts: List<Doubt>,
  edit sweeps: List<Sweep>,
) {
  proved require are_sound(sweeps, study), are_trains(trains, study, first)
  proved require every doubt in doubts { doubt.is_genuine(study, trains, plans(sweeps)) }

  claim are_sound(sweeps, study)
  claim every trial: TrialId {
    counted(sweeps, trial) == counted(old sweeps, trial) + doubted(old doubts, first, trial)
  }

  spec planned = plans(sweeps)
  doubts.sort_by_int(doubt => -Int(doubt.last_step))

  var done: Size = 0
  while done < doubts.size {
    end = min(done + outcomes_at_once, doubts.size)
    outcomes = roll_doubts(study, trains, doubts[done..end], sweeps)
    for i in done..end {
      invariant are_sound(sweeps, study) and identical(plans(sweeps), planned)
      invariant every trial: TrialId {
        counted(sweeps, trial) == counted(old sweeps, trial) + doubted(doubts[..i], first, trial)
      }

      doubt = doubts[i]
      count_rolled(
        study,
        doubt.sweep,
        doubt.course,
        outcomes[i - done],
        proof_only(
          Entry {
            number: first + doubt.train,
            ending: :rolled(outcomes[i - done]),
            evidence: doubt.evidence,
          }
        ),
        edit sweeps,
      )
    }

    done = end
  }
}

fn roll_doubts(study: Study, trains: [Train], doubts: [Doubt], sweeps: [Sweep]) -> List<Outcome> {
  claim result.size == doubts.size
    and every i, doubt in doubts { doubt.ends_in(result[i], study, trains, plans(sweeps)) }

  found = parallel.filled_by(doubts.size.ceil_div(rows.lanes), i => {
    roll_batch(
      study,
      trains,
      doubts[i * rows.lanes..min((i + 1) * rows.lanes, doubts.size)],
      sweeps,
    )
  })

  var outcomes = List<Outcome>()
  for i, batch in take found {
    invariant outcomes.size == min(i * rows.lanes, doubts.size)
    invariant every j, outcome in outcomes {
      doubts[j].ends_in(outcome, study, trains, plans(sweeps))
    }

    outcomes.append(batch)
  }

  outcomes
}

fn roll_batch(study: Study, trains: [Train], batch: [Doubt], sweeps: [Sweep]) -> List<Outcome> {
  claim result.size == batch.size
    and every i, doubt in batch { doubt.ends_in(result[i], study, trains, plans(sweeps)) }

  lanes.roll(study.ship, trains, batch.map(doubt => Trial {
    train: doubt.train,
    knots: sweeps[doubt.sweep].knots,
    course: F64(study.course(doubt.course)),
    run: sweeps[doubt.sweep].run,
    last_step: doubt.last_step,
  }))
}
