// Sketches every trial, to find the few that have to be rolled exactly, and how far.
//
// The chart only needs each trial's grade, and each course's worst peaks. So a trial is left out if
// its sketch, with all its margins, settles its grade and shows that it holds none of those peaks.
import ./encounter { Heading, WaveRow }
import ./evidence { Evidence }
import ./hull { Hull }
import ./outcome { Peaks }
import ./rows { lanes }
import ./ship { Run }
import ./sieve { Sieve, doubting_is_enough, noting_keeps_truth }
import ./study { Study }
import ./surface { Passage, Surface, choose_spacing }
import ./verdict { Course, Verdict, are_attained, bears_out, gauged }
import ./watch { Watch }

// Each course's verdict on each train. Trial `n` is train `n / courses` on course `n % courses`.
pub data Screening {
  verdicts: List<List<Verdict>>,
  evidence: ProofOnly<List<Evidence>>,  // for each trial
  floors: ProofOnly<List<List<F32>>>,   // for each course and gauge
}

pub fn screen(
  study: Study,
  trains: [List<WaveRow>],
  knots: F64,
  run: Run,
  courses: [Course],
) -> Screening {
  require trains.size > 0, courses.size > 0

  claim result.verdicts.size == courses.size and result.evidence.size == trains.size * courses.size
  claim every verdicts in result.verdicts { verdicts.size == trains.size }
  claim every i, course in courses {
    every j, waves in trains {
      bears_out(
        result.evidence[j * courses.size + i],
        result.verdicts[i][j],
        study,
        waves,
        knots,
        run,
        course.degrees,
      )
    }
  }

  // No worst peak is missed: all that's skipped is under a floor that the course surely attains.
  claim are_attained(result.floors, study, courses, result.evidence)
  claim every i, floors in result.floors {
    every j, verdict in result.verdicts[i] {
      every gauge, floor in floors {
        not verdict.skips(result.evidence[j * courses.size + i].track, gauge, floor, run)
      }
    }
  }

  hull = Hull.new(study.ship)
  headings = courses.map(course => Heading.new(study.ship, knots, course.degrees))
  spacing = choose_spacing(headings.map(heading => Passage { waves: trains[0], heading }), run)
  limits = gauged(study, Peaks { tilt: study.limits.tilt, forces: study.limits.forces })
  var surface = Surface.new(spacing, run), sieve = Sieve.new(study, courses)
  count = trains.size * courses.size
  while sieve.findings.size < count {
    // All that the sieve holds is borne out by the sketches so far.
    invariant sieve.findings.size <= count and sieve.is_true(study, courses, run)
    invariant are_labelled(sieve.evidence, trains, headings)

    first = sieve.findings.size
    passages = List.filled_by(min(lanes, count - first), k => Passage {
      waves: trains[(first + k) / courses.size],
      heading: headings[(first + k) % courses.size],
    })

    var watch = Watch.new(limits, sieve.floors, first, passages.size)
    watch.follow(hull, passages, edit surface)
    for k, passage in passages {
      invariant sieve.findings.size == first + k and sieve.is_true(study, courses, run)
      invariant every j in k..passages.size {
        watch.began_under(j, sieve.floors[(first + j) % courses.size])
      }

      spec before = sieve
      sieve.note(watch, k, run)
      sieve.evidence = proof_only(
        sieve.evidence
          + [Evidence { track: watch.track(k), waves: passage.waves, heading: passage.heading }]
      )
      proof noting_keeps_truth(before, sieve, watch, k, study, courses, run)
    }
  }

  spec noted = sieve
  sieve.doubt_contenders()
  verdicts = sieve.verdicts(trains.size)
  prove every i in 0..courses.size {
    every j in 0..trains.size {
      noted.bears_out(j * courses.size + i, verdicts[i][j], i, study, run)
        and bears_out(
          noted.evidence[j * courses.size + i],
          verdicts[i][j],
          study,
          trains[j],
          knots,
          run,
          courses[i].degrees,
        )
    }
  } by {
    doubting_is_enough(
      noted,
      sieve.findings[j * courses.size + i],
      j * courses.size + i,
      study,
      courses,
      run,
    )
  }

  Screening { verdicts, evidence: sieve.evidence, floors: proof_only(sieve.floors) }
}

spec fn are_labelled(evidence: [Evidence], trains: [List<WaveRow>], headings: [Heading]) -> Bool {
  headings.size > 0 and every n, seen in evidence {
    identical(trains.get(n / headings.size), seen.waves)
      and identical(headings[n % headings.size], seen.heading)
  }
}
