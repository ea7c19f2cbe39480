// What a Sieve keeps true from one trial to the next.
part of sieve

spec fn Contender.covers(self, track: Track, floor: F32) -> Bool {
  every block in track.blocks {
    not block.band(@gauge, track.lane).may_reach(floor)
      or (block.band(@gauge, track.lane).high <= @highest and block.last_step() <= @last_step)
  }
}

spec fn is_contended(
  contenders: [Contender],
  trial: Int,
  gauge: Int,
  track: Track,
  floor: F32,
) -> Bool {
  opaque

  not track.may_reach_after(-1, gauge, floor) or any contender in contenders {
    contender.trial == trial and contender.gauge == gauge and contender.covers(track, floor)
  }
}

pub spec fn Sieve.is_true(self, study: Study, courses: [Course], run: Run) -> Bool {
  courses.size > 0
    and @evidence.size == @findings.size
    and are_attained(@floors, study, courses, @evidence)
    and (every contender in @contenders { contender.last_step <= run.steps })
    and every n in 0..@findings.size { @is_true_of(n, study, run) }
}

spec fn Sieve.is_true_of(self, n: Int, study: Study, run: Run) -> Bool {
  opaque

  require 0 <= n < @findings.size, n < @evidence.size, @floors.size > 0

  @findings[n].is_shown_by(@evidence[n].track, gauge_limits(study), run)
    and (@findings[n].skips_nothing(run) or every gauge, floor in @floors[n % @floors.size] {
      is_contended(@contenders, n, gauge, @evidence[n].track, floor)
    })
}

spec fn gave(watch: Watch, contender: Contender, k: Int, trial: Int) -> Bool {
  0 <= k < lanes
    and contender.trial == trial
    and contender.gauge < watch.gauges.size
    and identical(contender.highest, watch.gauges[contender.gauge].highest[k])
    and contender.last_step == watch.gauges[contender.gauge].last_step[k]
}

spec fn has_added(
  watch: Watch,
  contenders: [Contender],
  before: [Contender],
  k: Int,
  trial: Int,
) -> Bool {
  before.size <= contenders.size
    and identical(contenders[..before.size], before)
    and every i in before.size..contenders.size { gave(watch, contenders[i], k, trial) }
}

spec fn has_raised(
  watch: Watch,
  floor: F32,
  was: F32,
  contenders: [Contender],
  i: Int,
  k: Int,
  trial: Int,
) -> Bool {
  0 <= k < lanes
    and 0 <= i < watch.gauges.size
    and identical(
      floor,
      larger(if watch.failed.has(k) { never_reached } else { watch.gauges[i].floor[k] }, was),
    )
    and (not (watch.gauges[i].highest[k] >= floor)
      or any contender in contenders { contender.gauge == i and gave(watch, contender, k, trial) })
}

spec fn Sieve.has_noted(self, before: Sieve, watch: Watch, k: Int, run: Run) -> Bool {
  require before.floors.size > 0

  trial = before.findings.size
  course = trial % before.floors.size
  @findings.size == trial + 1
    and @findings[..trial] == before.findings
    and @findings[trial].is_shown_by(watch.track(k), watch.limits(), run)
    and ((0 <= k < lanes and watch.rolling.has(k)) or @findings[trial].skips_nothing(run))
    and has_added(watch, @contenders, before.contenders, k, trial)
    and @floors.size == before.floors.size
    and @floors[course].size == before.floors[course].size
    and (every i, floors in @floors { i == course or identical(floors, before.floors[i]) })
    and every i, floor in @floors[course] {
      has_raised(watch, floor, before.floors[course][i], @contenders, i, k, trial)
    }
}

proof fn stays_contended(
  before: [Contender],
  after: [Contender],
  trial: Int,
  gauge: Int,
  track: Track,
  was: F32,
  floor: F32,
) {
  require is_contended(before, trial, gauge, track, was), identical(floor, was) or floor > was
  require before.size <= after.size, identical(after[..before.size], before)

  claim is_contended(after, trial, gauge, track, floor)
}

proof fn starts_contended(
  watch: Watch,
  contenders: [Contender],
  trial: Int,
  i: Int,
  k: Int,
  was: F32,
  floor: F32,
  run: Run,
) {
  require watch.is_done(run),
    has_raised(watch, floor, was, contenders, i, k, trial),
    watch.rolling.has(k)
  require not watch.gauges[i].floor[k].is_nan() or was.is_nan()

  claim is_contended(contenders, trial, i, watch.track(k), floor)

  prove watch.has_true_gauge(i, k, run.steps, true)
}

spec fn Sieve.follows(
  self,
  before: Sieve,
  watch: Watch,
  k: Int,
  study: Study,
  courses: [Course],
  run: Run,
) -> Bool {
  before.is_true(study, courses, run)
    and @has_noted(before, watch, k, run)
    and watch.is_done(run)
    and identical(watch.limits(), gauge_limits(study))
    and watch.gauges.size == study.limits.forces.size + 1
    and watch.began_under(k, before.floors[before.findings.size % courses.size])
    and @evidence.size == before.evidence.size + 1
    and identical(@evidence[..before.evidence.size], before.evidence)
    and identical(@evidence[before.evidence.size].track, watch.track(k))
}

pub proof fn noting_keeps_truth(
  before: Sieve,
  after: Sieve,
  watch: Watch,
  k: Int,
  study: Study,
  courses: [Course],
  run: Run,
) {
  require after.follows(before, watch, k, study, courses, run)

  claim after.is_true(study, courses, run)

  prove watch.is_true_of(k, run.steps, watch.gauges.size)
  prove every i, gauge in watch.gauges {
    gauge.last_step[k] <= run.steps
      and (identical(gauge.floor[k], gauge.first_floor[k])
        or watch.track(k).attains(i, gauge.floor[k]))
  }

  prove every n in 0..after.findings.size { after.is_true_of(n, study, run) } by {
    noting_keeps_trial(before, after, watch, k, n, study, courses, run)
  }
}

proof fn noting_keeps_trial(
  before: Sieve,
  after: Sieve,
  watch: Watch,
  k: Int,
  n: Int,
  study: Study,
  courses: [Course],
  run: Run,
) {
  require after.follows(before, watch, k, study, courses, run), 0 <= n < after.findings.size

  claim after.is_true_of(n, study, run)

  (was, floors, track) =
    (before.floors[n % courses.size], after.floors[n % courses.size], after.evidence[n].track)
  if n < before.findings.size { prove before.is_true_of(n, study, run) }

  if not after.findings[n].skips_nothing(run) {
    prove every i, floor in floors { is_contended(after.contenders, n, i, track, floor) } by {
      if n < before.findings.size {
        stays_contended(before.contenders, after.contenders, n, i, track, was[i], floor)
      } else {
        prove watch.is_true_of(k, run.steps, watch.gauges.size)
        starts_contended(watch, after.contenders, n, i, k, was[i], floor, run)
      }
    }
  }
}

// It's what was found, unless a contender has put it in doubt, or made it longer.
spec fn allows_for(
  finding: Finding,
  contenders: [Contender],
  was: Finding,
  trial: Int,
  floors: [F32],
) -> Bool {
  (finding == was or (finding.grade is none and finding.last_step >= was.last_step))
    and (finding.last_step == was.last_step
      or any contender in contenders { contender.last_step == finding.last_step })
    and every contender in contenders {
      if contender.trial == trial
          and floors.get(contender.gauge) is some(floor)
          and contender.highest >= floor {
        finding.grade is none and finding.last_step >= contender.last_step
      }
    }
}

pub spec fn Sieve.bears_out(
  self,
  n: Int,
  verdict: Verdict,
  course: Int,
  study: Study,
  run: Run,
) -> Bool {
  0 <= n < @evidence.size
    and 0 <= course < @floors.size
    and (every gauge, floor in @floors[course] {
      not verdict.skips(@evidence[n].track, gauge, floor, run)
    })
    and match verdict {
      :sure(grade) => @evidence[n].track.shows(grade, gauge_limits(study), run.steps)
      :doubtful(last_step) =>
        @evidence[n].track.is_settled_by(last_step, gauge_limits(study), run.steps)
    }
}

pub proof fn doubting_is_enough(
  sieve: Sieve,
  finding: Finding,
  n: Int,
  study: Study,
  courses: [Course],
  run: Run,
) {
  require sieve.is_true(study, courses, run), 0 <= n < sieve.findings.size
  require allows_for(
    finding,
    sieve.contenders,
    sieve.findings[n],
    n,
    sieve.floors[n % courses.size],
  )

  claim sieve.bears_out(n, finding.verdict(), n % courses.size, study, run)

  prove sieve.is_true_of(n, study, run)
}
