// Sketches every trial, to find the few that have to be rolled in full.
//
// The chart only needs each trial's grade, and each course's worst peaks. So a trial is left out if
// its sketch, with all its margins, settles its grade and shows that it holds none of those peaks.
part proofs/screen

import ./encounter { Heading, WaveRow }
import ./evidence { Evidence, Track }
import ./hull { Hull }
import ./outcome { Peaks }
import ./rows { lanes, larger }
import ./ship { Run }
import ./study { Study }
import ./surface { Passage, Surface, Window, choose_spacing }
import ./verdict { Course, Verdict, are_attained, bears_out, gauge_limits, gauged, never_reached }
import ./watch { Finding, Watch }

// Each course's verdict on each train. Trial `n` is train `n / courses` on course `n % courses`.
pub data Screening {
  verdicts: List<List<Verdict>>,
  evidence: ProofOnly<List<Evidence>>,  // for each trial
  floors: ProofOnly<List<List<F32>>>,   // for each course and gauge
}

pub fn screen(
  study: Study,
  trains: [List<WaveRow>],
  knots: F64,
  run: Run,
  courses: [Course],
) -> Screening {
  require trains.size > 0, courses.size > 0

  claim result.verdicts.size == courses.size and result.evidence.size == trains.size * courses.size
  claim every verdicts in result.verdicts { verdicts.size == trains.size }
  claim every i, course in courses {
    every j, waves in trains {
      bears_out(
        result.evidence[j * courses.size + i],
        result.verdicts[i][j],
        study,
        waves,
        knots,
        run,
        course.degrees,
      )
    }
  }

  // No worst peak is missed: all that's skipped is under a floor that the course surely attains.
  claim are_attained(result.floors, study, courses, result.evidence)
  claim every i, floors in result.floors {
    every j, verdict in result.verdicts[i] {
      every gauge, floor in floors {
        not verdict.skips(result.evidence[j * courses.size + i].track, gauge, floor, run)
      }
    }
  }

  hull = Hull.new(study.ship)
  headings = courses.map(course => Heading.new(study.ship, knots, course.degrees))
  spacing = choose_spacing(headings.map(heading => Passage { waves: trains[0], heading }), run)
  window = Window.new(run.steps, spacing)
  limits = gauged(study, Peaks { tilt: study.limits.tilt, forces: study.limits.forces })
  var surface = Surface.new(window, spacing, run), sieve = Sieve.new(study, courses)
  count = trains.size * courses.size
  while sieve.findings.size < count {
    invariant sieve.findings.size <= count and sieve.is_true(study, courses, run)
    invariant are_labelled(sieve.evidence, trains, headings)

    first = sieve.findings.size
    passages = List.filled_by(min(lanes, count - first), k => Passage {
      waves: trains[(first + k) / courses.size],
      heading: headings[(first + k) % courses.size],
    })

    var watch = Watch.new(limits, sieve.floors, first, passages.size)
    watch.follow(hull, window, edit surface, passages, run)
    for k, passage in passages {
      invariant sieve.findings.size == first + k and sieve.is_true(study, courses, run)
      invariant every j in k..passages.size {
        watch.began_under(j, sieve.floors[(first + j) % courses.size])
      }

      spec before = sieve
      sieve.note(watch, k, run)
      sieve.evidence = proof_only(
        sieve.evidence
          + [Evidence { track: watch.track(k), waves: passage.waves, heading: passage.heading }]
      )
      proof noting_keeps_truth(before, sieve, watch, k, study, courses, run)
    }
  }

  spec noted = sieve
  sieve.doubt_contenders()
  verdicts = sieve.verdicts(trains.size)
  prove every i in 0..courses.size {
    every j in 0..trains.size {
      noted.bears_out(j * courses.size + i, verdicts[i][j], i, study, run)
        and bears_out(
          noted.evidence[j * courses.size + i],
          verdicts[i][j],
          study,
          trains[j],
          knots,
          run,
          courses[i].degrees,
        )
    }
  } by {
    doubting_is_enough(
      noted,
      sieve.findings[j * courses.size + i],
      j * courses.size + i,
      study,
      courses,
      run,
    )
  }

  Screening { verdicts, evidence: sieve.evidence, floors: proof_only(sieve.floors) }
}

// What the sketches so far have found.
data Sieve {
  floors: List<List<F32>>,  // for each course and gauge
  findings: List<Finding> = [],
  contenders: List<Contender> = [],
  evidence: ProofOnly<List<Evidence>> = proof_only([]),
}

fn Sieve.new(study: Study, courses: [Course]) -> Sieve {
  claim result.findings.size == 0 and result.contenders.size == 0 and result.evidence.size == 0
  claim are_attained(result.floors, study, courses, [])

  Sieve { floors: courses.map(course => course.first_floors(study)) }
}

// Takes in the next trial, from lane `k`.
fn Sieve.note(edit self, watch: Watch, k: Size, run: Run) {
  require k < lanes, @floors.size > 0
  proved require watch.is_done(run), every floors in @floors { floors.size == watch.gauges.size }

  claim @has_noted(old self, watch, k, run)

  trial = @findings.size
  course = trial % @floors.size
  @findings.push(watch.finding(k, run))
  raise_floors(watch, k, trial, edit @floors[course], edit @contenders)
}

fn raise_floors(
  watch: Watch,
  k: Size,
  trial: Size,
  edit floors: List<F32>,
  edit contenders: List<Contender>,
) {
  require k < lanes, floors.size == watch.gauges.size

  claim floors.size == old floors.size and has_added(watch, contenders, old contenders, k, trial)
  claim every i, floor in floors {
    has_raised(watch, floor, (old floors)[i], contenders, i, k, trial)
  }

  for i, gauge in watch.gauges {
    floors[i] =
      larger(if watch.states[k] is :failed { never_reached } else { gauge.floor[k] }, floors[i])
    if gauge.highest[k] >= floors[i] {
      contenders.push(Contender {
        trial,
        gauge: i,
        highest: gauge.highest[k],
        last_step: Int(gauge.last_step[k]),
      })
    }
  }
}

// Puts in doubt each trial that may still hold a worst peak, now that the floors are final.
fn Sieve.doubt_contenders(edit self) {
  require @floors.size > 0

  claim @findings.size == old @findings.size
  claim every n, finding in @findings {
    allows_for(finding, @contenders, (old @findings)[n], n, @floors[n % @floors.size])
  }

  for contender in @contenders {
    if contender.highest >= @floors[contender.trial % @floors.size][contender.gauge] {
      edit finding = @findings[contender.trial]
      finding = Finding { grade: none, last_step: max(finding.last_step, contender.last_step) }
    }
  }
}

fn Sieve.verdicts(self, trains: Size) -> List<List<Verdict>> {
  require @findings.size == trains * @floors.size

  claim result.size == @floors.size and every verdicts in result { verdicts.size == trains }
  claim every i in 0..@floors.size {
    every j in 0..trains { result[i][j] == @findings[j * @floors.size + i].verdict() }
  }

  List.filled_by(
    @floors.size,
    course => List.filled_by(trains, train => @findings[train * @floors.size + course].verdict()),
  )
}

// A trial that may hold its course's worst peak on one gauge.
data Contender { trial: Size, gauge: Size, highest: F32, last_step: Size }
