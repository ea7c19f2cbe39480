// Gathers what each trial's sketch found, and picks the trials that may hold a worst peak.
//
// A course's floors rise as its trials come in. So a trial that reaches one is only a contender,
// and is put in doubt if it still reaches that floor when all are in.
part proofs/sieve

import ./evidence { Evidence, Track }
import ./rows { lanes, larger }
import ./ship { Run }
import ./study { Study }
import ./verdict { Course, Verdict, are_attained, gauge_limits, never_reached }
import ./watch { Finding, Watch }

// A trial that may hold its course's worst peak on one gauge.
pub data Contender { trial: Size, gauge: Size, highest: F32, last_step: Size }

// What the sketches so far have found.
pub data Sieve {
  floors: List<List<F32>>,  // for each course and gauge
  findings: List<Finding> = [],
  contenders: List<Contender> = [],
  evidence: ProofOnly<List<Evidence>> = proof_only([]),
}

pub fn Sieve.new(study: Study, courses: [Course]) -> Sieve {
  claim result.findings.size == 0 and result.contenders.size == 0 and result.evidence.size == 0
  claim are_attained(result.floors, study, courses, [])

  Sieve { floors: courses.map(course => course.first_floors(study)) }
}

// Takes in the next trial, from lane `k`.
pub fn Sieve.note(edit self, watch: Watch, k: Size, run: Run) {
  require k < lanes, @floors.size > 0
  proved require watch.is_done(run), every floors in @floors { floors.size == watch.gauges.size }

  claim @has_noted(old self, watch, k, run)

  trial = @findings.size
  course = trial % @floors.size
  @findings.push(watch.finding(k, run))
  raise_floors(watch, k, trial, edit @floors[course], edit @contenders)
}

fn raise_floors(
  watch: Watch,
  k: Size,
  trial: Size,
  edit floors: List<F32>,
  edit contenders: List<Contender>,
) {
  require k < lanes, floors.size == watch.gauges.size

  claim floors.size == old floors.size and has_added(watch, contenders, old contenders, k, trial)
  claim every i, floor in floors {
    has_raised(watch, floor, (old floors)[i], contenders, i, k, trial)
  }

  for i, gauge in watch.gauges {
    // A course with a failure shows no peaks, so none of them is worth finding.
    floors[i] = larger(if watch.failed.has(k) { never_reached } else { gauge.floor[k] }, floors[i])
    if gauge.highest[k] >= floors[i] {
      contenders.push(Contender {
        trial,
        gauge: i,
        highest: gauge.highest[k],
        last_step: Int(gauge.last_step[k]),
      })
    }
  }
}

// Puts in doubt each trial that may still hold a worst peak, now that the floors are final.
pub fn Sieve.doubt_contenders(edit self) {
  require @floors.size > 0

  claim @findings.size == old @findings.size
  claim every n, finding in @findings {
    allows_for(finding, @contenders, (old @findings)[n], n, @floors[n % @floors.size])
  }

  for contender in @contenders {
    if contender.highest >= @floors[contender.trial % @floors.size][contender.gauge] {
      edit finding = @findings[contender.trial]
      finding = Finding { grade: none, last_step: max(finding.last_step, contender.last_step) }
    }
  }
}

pub fn Sieve.verdicts(self, trains: Size) -> List<List<Verdict>> {
  require @findings.size == trains * @floors.size

  claim result.size == @floors.size and every verdicts in result { verdicts.size == trains }
  claim every i in 0..@floors.size {
    every j in 0..trains { result[i][j] == @findings[j * @floors.size + i].verdict() }
  }

  List.filled_by(
    @floors.size,
    course => List.filled_by(trains, train => @findings[train * @floors.size + course].verdict()),
  )
}
