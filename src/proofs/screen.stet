// What a Watch keeps true from one block to the next, and a Sieve from one trial to the next.
part of screen

spec fn Watch.track(self, k: Int) -> Track { Track { blocks: @blocks, lane: k } }

spec fn Watch.limits(self) -> List<F32> { @gauges.map(gauge => gauge.limit) }

spec fn Watch.is_set_like(self, other: Watch) -> Bool {
  @gauges.size == other.gauges.size
    and identical(@limits(), other.limits())
    and every i, gauge in @gauges { identical(gauge.first_floor, other.gauges[i].first_floor) }
}

// The blocks go up to `step`. Only the first `noted` gauges have taken in the last of them.
spec fn Watch.is_true(self, step: Int, noted: Int) -> Bool {
  (every block in @blocks { 0 <= block.last_step() <= step })
    and every k in 0..lanes { @is_true_of(k, step, noted) }
}

spec fn Watch.is_true_of(self, k: Int, step: Int, noted: Int) -> Bool {
  opaque

  require 0 <= k < lanes

  @has_true_state(k, step) and every i in 0..@gauges.size { @has_true_gauge(i, k, step, i < noted) }
}

spec fn Watch.has_true_state(self, k: Int, step: Int) -> Bool {
  require 0 <= k < lanes

  (@out[k] == 0.0) == (@states[k] == :rolling)
    and @near_limit[k] <= step
    and (@states[k] != :failed or @track(k).has_failed())
    and (@states[k] != :rolling
      or ((every block in @blocks { block.is_short_of_end(k) })
        and (@over[k] == 0.0
          or (@over[k] == never_reached and @track(k).is_over_by(@near_limit[k], @limits())))))
}

spec fn Watch.has_true_gauge(self, i: Int, k: Int, step: Int, is_read: Bool) -> Bool {
  opaque

  require 0 <= k < lanes, 0 <= i < @gauges.size

  gauge = @gauges[i]
  gauge.last_step[k] <= step
    and not gauge.highest[k].is_nan()
    and (identical(gauge.floor[k], gauge.first_floor[k])
      or (gauge.floor[k] > gauge.first_floor[k] and @track(k).attains(i, gauge.floor[k])))
    and (@states[k] != :rolling
      or (gauge.has_safe_alarm(k, @over[k]) and every b, block in @blocks {
        (b == @blocks.size - 1 and not is_read)
          or gauge.has_noted(k, block.band(i, k), block.last_step(), @over[k], @near_limit[k])
      }))
}

// Whatever is under the alarm is under the floor, and under the limit if that still matters.
spec fn Gauge.has_safe_alarm(self, k: Int, over: F32) -> Bool {
  require 0 <= k < lanes

  not (@alarm[k] > @floor[k])
    and (over > 0.0 or @alarm[k] <= @limit or not (@alarm[k] > -never_reached))
}

spec fn Gauge.has_noted(self, k: Int, band: Band, step: Int, over: F32, near_limit: Int) -> Bool {
  require 0 <= k < lanes

  (over > 0.0 or step <= near_limit or band.is_under(@limit))
    and (not band.may_reach(@floor[k]) or (band.high <= @highest[k] and step <= @last_step[k]))
}

// Lane `k` of one gauge has taken in a band.
spec fn Watch.has_recorded(
  self,
  before: Watch,
  index: Int,
  k: Int,
  low: F32,
  high: F32,
  step: Int,
) -> Bool {
  require 0 <= k < lanes, 0 <= index < @gauges.size, index < before.gauges.size

  (gauge, was) = (@gauges[index], before.gauges[index])
  is_rolling = @out[k] == 0.0
  gauge.last_step[k] == (if is_rolling and high >= was.floor[k] { step } else { was.last_step[k] })
    and identical(
      gauge.highest[k],
      if is_rolling and high > was.highest[k] { high } else { was.highest[k] },
    )
    and identical(
      gauge.floor[k],
      if is_rolling and low > was.floor[k] { low } else { was.floor[k] },
    )
    and identical(
      @over[k],
      if is_rolling and low > was.limit { never_reached } else { before.over[k] },
    )
    and @near_limit[k]
      == if is_rolling and before.over[k] == 0.0 and (low > was.limit or not (high < was.limit)) {
        step
      } else {
        before.near_limit[k]
      }
}

spec fn Watch.differs_in_one_gauge(self, before: Watch, index: Int) -> Bool {
  0 <= index < @gauges.size
    and @is_set_like(before)
    and identical(@blocks, before.blocks)
    and @states == before.states
    and identical(@out, before.out)
    and identical(@gauges[index].alarm, before.gauges[index].alarm)
    and identical(@gauges[index].limit, before.gauges[index].limit)
    and every i, gauge in @gauges { i == index or identical(gauge, before.gauges[i]) }
}

spec fn Watch.is_at(self, block: Block, step: Int) -> Bool {
  @blocks.size > 0 and identical(@blocks[@blocks.size - 1], block) and block.last_step() == step
}

proof fn recording_keeps_truth(before: Watch, after: Watch, block: Block, index: Int, step: Int) {
  require before.is_true(step, index),
    before.is_at(block, step),
    after.differs_in_one_gauge(before, index)
  require every k in 0..lanes {
    after.has_recorded(before, index, k, block.band(index, k).low, block.band(index, k).high, step)
  }

  claim after.is_true(step, index + 1)

  prove every k in 0..lanes { after.is_true_of(k, step, index + 1) } by {
    prove before.is_true_of(k, step, index)
    prove after.has_recorded(
      before,
      index,
      k,
      block.band(index, k).low,
      block.band(index, k).high,
      step,
    )
    prove identical(after.limits()[index], before.gauges[index].limit)
    prove after.has_true_state(k, step)
    prove every i in 0..after.gauges.size { after.has_true_gauge(i, k, step, i < index + 1) } by {
      prove before.has_true_gauge(i, k, step, i < index)
      cases i == index
    }
  }
}

// A gauge whose alarm isn't raised has nothing to note.
proof fn quiet_keeps_truth(watch: Watch, block: Block, index: Int, step: Int) {
  require watch.is_true(step, index), watch.is_at(block, step), 0 <= index < watch.gauges.size
  require every k in 0..lanes { block.band(index, k).is_under(watch.gauges[index].alarm[k]) }

  claim watch.is_true(step, index + 1)
}

spec fn Watch.has_retired(self, before: Watch, block: Block, k: Int) -> Bool {
  require 0 <= k < lanes

  (@out[k] == 0.0) == (@states[k] == :rolling)
    and (@states[k] != :rolling or (before.states[k] == :rolling and block.is_short_of_end(k)))
    and (@states[k] != :failed or before.states[k] == :failed or block.is_past_end(k))
}

proof fn retiring_keeps_truth(before: Watch, after: Watch, block: Block, step: Int) {
  require before.is_true(step, before.gauges.size), 0 <= step <= block.last_step()
  require identical(after.blocks, before.blocks + [block]), identical(after.gauges, before.gauges)
  require identical(after.over, before.over), after.near_limit == before.near_limit
  require every k in 0..lanes { after.has_retired(before, block, k) }

  claim after.is_true(block.last_step(), 0)

  prove every k in 0..lanes { after.is_true_of(k, block.last_step(), 0) }
}

spec fn are_prepared(prepared: [Instant], instants: [Instant]) -> Bool {
  prepared.size == instants.size and every i, now in instants {
    every k in 0..lanes {
      identical(prepared[i].lean[k], F32(gravity) * sine(now.lean[k]))
        and identical(prepared[i].rate[k], now.rate[k] * now.rate[k])
        and identical(prepared[i].acceleration[k], now.acceleration[k])
    }
  }
}

// It has followed its trials to the end of their run, or until none was rolling.
spec fn Watch.is_done(self, run: Run) -> Bool {
  @is_true(run.steps, @gauges.size) and (span(@blocks, run.steps + 1) or not @states.has(:rolling))
}

spec fn Gauge.is_reset(self, was: Gauge, out: Row, over: Row) -> Bool {
  identical(self, Gauge { ..was, alarm: @alarm })
    and every k in 0..lanes { out[k] != 0.0 or @has_safe_alarm(k, over[k]) }
}

proof fn resetting_keeps_truth(before: Watch, after: Watch, step: Int) {
  require before.is_true(step, before.gauges.size),
    identical(after, Watch { ..before, gauges: after.gauges })
  require after.gauges.size == before.gauges.size
  require every i, gauge in after.gauges { gauge.is_reset(before.gauges[i], after.out, after.over) }

  claim after.is_true(step, after.gauges.size) and after.is_set_like(before)

  prove identical(after.limits(), before.limits())
}

proof fn stays_true(watch: Watch, step: Int, later: Int) {
  require watch.is_true(step, watch.gauges.size), step <= later

  claim watch.is_true(later, watch.gauges.size)
}

spec fn are_labelled(evidence: [Evidence], trains: [List<WaveRow>], headings: [Heading]) -> Bool {
  headings.size > 0 and every n, seen in evidence {
    identical(trains.get(n / headings.size), seen.waves)
      and identical(headings[n % headings.size], seen.heading)
  }
}

// Floors only rise.
spec fn Watch.began_under(self, k: Int, floors: [F32]) -> Bool {
  0 <= k < lanes and floors.size == @gauges.size and every i, gauge in @gauges {
    identical(gauge.first_floor[k], floors[i]) or gauge.first_floor[k] < floors[i]
  }
}

spec fn Finding.is_shown_by(self, track: Track, limits: [F32], run: Run) -> Bool {
  track.is_settled_by(@last_step, limits, run.steps)
    and if @grade is some(grade) { track.shows(grade, limits, run.steps) } else { true }
}

spec fn Finding.skips_nothing(self, run: Run) -> Bool {
  @last_step == run.steps and (@grade is none or @grade == :failing)
}

spec fn Contender.covers(self, track: Track, floor: F32) -> Bool {
  every block in track.blocks {
    not block.band(@gauge, track.lane).may_reach(floor)
      or (block.band(@gauge, track.lane).high <= @highest and block.last_step() <= @last_step)
  }
}

spec fn is_contended(
  contenders: [Contender],
  trial: Int,
  gauge: Int,
  track: Track,
  floor: F32,
) -> Bool {
  opaque

  not track.may_reach_after(-1, gauge, floor) or any contender in contenders {
    contender.trial == trial and contender.gauge == gauge and contender.covers(track, floor)
  }
}

spec fn Sieve.is_true(self, study: Study, courses: [Course], run: Run) -> Bool {
  courses.size > 0
    and @evidence.size == @findings.size
    and are_attained(@floors, study, courses, @evidence)
    and (every contender in @contenders { contender.last_step <= run.steps })
    and every n in 0..@findings.size { @is_true_of(n, study, run) }
}

spec fn Sieve.is_true_of(self, n: Int, study: Study, run: Run) -> Bool {
  opaque

  require 0 <= n < @findings.size, n < @evidence.size, @floors.size > 0

  @findings[n].is_shown_by(@evidence[n].track, gauge_limits(study), run)
    and (@findings[n].skips_nothing(run) or every gauge, floor in @floors[n % @floors.size] {
      is_contended(@contenders, n, gauge, @evidence[n].track, floor)
    })
}

spec fn Watch.gave(self, contender: Contender, k: Int, trial: Int) -> Bool {
  0 <= k < lanes
    and contender.trial == trial
    and contender.gauge < @gauges.size
    and identical(contender.highest, @gauges[contender.gauge].highest[k])
    and contender.last_step == @gauges[contender.gauge].last_step[k]
}

spec fn Watch.has_added(
  self,
  contenders: [Contender],
  before: [Contender],
  k: Int,
  trial: Int,
) -> Bool {
  before.size <= contenders.size
    and identical(contenders[..before.size], before)
    and every i in before.size..contenders.size { @gave(contenders[i], k, trial) }
}

spec fn Watch.has_raised(
  self,
  floor: F32,
  was: F32,
  contenders: [Contender],
  i: Int,
  k: Int,
  trial: Int,
) -> Bool {
  0 <= k < lanes
    and 0 <= i < @gauges.size
    and identical(
      floor,
      larger(if @states[k] == :failed { never_reached } else { @gauges[i].floor[k] }, was),
    )
    and (not (@gauges[i].highest[k] >= floor)
      or any contender in contenders { contender.gauge == i and @gave(contender, k, trial) })
}

spec fn Sieve.has_noted(self, before: Sieve, watch: Watch, k: Int, run: Run) -> Bool {
  require before.floors.size > 0

  trial = before.findings.size
  course = trial % before.floors.size
  @findings.size == trial + 1
    and @findings[..trial] == before.findings
    and @findings[trial].is_shown_by(watch.track(k), watch.limits(), run)
    and (watch.states.get(k) == :rolling or @findings[trial].skips_nothing(run))
    and watch.has_added(@contenders, before.contenders, k, trial)
    and @floors.size == before.floors.size
    and @floors[course].size == before.floors[course].size
    and (every i, floors in @floors { i == course or identical(floors, before.floors[i]) })
    and every i, floor in @floors[course] {
      watch.has_raised(floor, before.floors[course][i], @contenders, i, k, trial)
    }
}

proof fn stays_contended(
  before: [Contender],
  after: [Contender],
  trial: Int,
  gauge: Int,
  track: Track,
  was: F32,
  floor: F32,
) {
  require is_contended(before, trial, gauge, track, was), identical(floor, was) or floor > was
  require before.size <= after.size, identical(after[..before.size], before)

  claim is_contended(after, trial, gauge, track, floor)
}

proof fn starts_contended(
  watch: Watch,
  contenders: [Contender],
  trial: Int,
  i: Int,
  k: Int,
  was: F32,
  floor: F32,
  run: Run,
) {
  require watch.is_done(run),
    watch.has_raised(floor, was, contenders, i, k, trial),
    watch.states[k] == :rolling
  require not watch.gauges[i].floor[k].is_nan() or was.is_nan()

  claim is_contended(contenders, trial, i, watch.track(k), floor)

  prove watch.has_true_gauge(i, k, run.steps, true)
}

spec fn Sieve.follows(
  self,
  before: Sieve,
  watch: Watch,
  k: Int,
  study: Study,
  courses: [Course],
  run: Run,
) -> Bool {
  before.is_true(study, courses, run)
    and @has_noted(before, watch, k, run)
    and watch.is_done(run)
    and identical(watch.limits(), gauge_limits(study))
    and watch.gauges.size == study.limits.forces.size + 1
    and watch.began_under(k, before.floors[before.findings.size % courses.size])
    and @evidence.size == before.evidence.size + 1
    and identical(@evidence[..before.evidence.size], before.evidence)
    and identical(@evidence[before.evidence.size].track, watch.track(k))
}

proof fn noting_keeps_truth(
  before: Sieve,
  after: Sieve,
  watch: Watch,
  k: Int,
  study: Study,
  courses: [Course],
  run: Run,
) {
  require after.follows(before, watch, k, study, courses, run)

  claim after.is_true(study, courses, run)

  prove watch.is_true_of(k, run.steps, watch.gauges.size)
  prove every i, gauge in watch.gauges {
    gauge.last_step[k] <= run.steps
      and (identical(gauge.floor[k], gauge.first_floor[k])
        or watch.track(k).attains(i, gauge.floor[k]))
  }

  prove every n in 0..after.findings.size { after.is_true_of(n, study, run) } by {
    noting_keeps_trial(before, after, watch, k, n, study, courses, run)
  }
}

proof fn noting_keeps_trial(
  before: Sieve,
  after: Sieve,
  watch: Watch,
  k: Int,
  n: Int,
  study: Study,
  courses: [Course],
  run: Run,
) {
  require after.follows(before, watch, k, study, courses, run), 0 <= n < after.findings.size

  claim after.is_true_of(n, study, run)

  (was, floors, track) =
    (before.floors[n % courses.size], after.floors[n % courses.size], after.evidence[n].track)
  if n < before.findings.size { prove before.is_true_of(n, study, run) }

  if not after.findings[n].skips_nothing(run) {
    prove every i, floor in floors { is_contended(after.contenders, n, i, track, floor) } by {
      if n < before.findings.size {
        stays_contended(before.contenders, after.contenders, n, i, track, was[i], floor)
      } else {
        prove watch.is_true_of(k, run.steps, watch.gauges.size)
        starts_contended(watch, after.contenders, n, i, k, was[i], floor, run)
      }
    }
  }
}

// It's what was found, unless a contender has put it in doubt, or made it longer.
spec fn Finding.allows_for(
  self,
  contenders: [Contender],
  was: Finding,
  trial: Int,
  floors: [F32],
) -> Bool {
  (self == was or (@grade is none and @last_step >= was.last_step))
    and (@last_step == was.last_step
      or any contender in contenders { contender.last_step == @last_step })
    and every contender in contenders {
      if contender.trial == trial
          and floors.get(contender.gauge) is some(floor)
          and contender.highest >= floor {
        @grade is none and @last_step >= contender.last_step
      }
    }
}

spec fn Sieve.bears_out(
  self,
  n: Int,
  verdict: Verdict,
  course: Int,
  study: Study,
  run: Run,
) -> Bool {
  0 <= n < @evidence.size
    and 0 <= course < @floors.size
    and (every gauge, floor in @floors[course] {
      not verdict.skips(@evidence[n].track, gauge, floor, run)
    })
    and match verdict {
      :sure(grade) => @evidence[n].track.shows(grade, gauge_limits(study), run.steps)
      :doubtful(last_step) =>
        @evidence[n].track.is_settled_by(last_step, gauge_limits(study), run.steps)
    }
}

proof fn doubting_is_enough(
  sieve: Sieve,
  finding: Finding,
  n: Int,
  study: Study,
  courses: [Course],
  run: Run,
) {
  require sieve.is_true(study, courses, run), 0 <= n < sieve.findings.size
  require finding.allows_for(sieve.contenders, sieve.findings[n], n, sieve.floors[n % courses.size])

  claim sieve.bears_out(n, finding.verdict(), n % courses.size, study, run)

  prove sieve.is_true_of(n, study, run)
}
