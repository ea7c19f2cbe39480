// Sketches every trial, to find the few that have to be rolled in full.
//
// The chart only needs each trial's grade, and each course's worst peaks. So a trial is left out if
// its sketch, with all its margins, settles its grade and shows that it holds none of those peaks.
part proofs/screen

import math { pi }
import ./encounter { Heading, WaveRow }
import ./evidence { Band, Block, Evidence, Track, peak_load, span }
import ./hull { Hull, Place, Water }
import ./outcome { Peaks }
import ./rows { Row, any_lane, lanes, larger, sine, zeros }
import ./sea { gravity }
import ./ship { Run }
import ./sketch { Extremes, Instant, Sketch }
import ./study { Study }
import ./surface { Passage, Surface, Window, choose_spacing, max_block_steps }
import ./tally { Grade }
import ./verdict { Course, Verdict, are_attained, bears_out, gauge_limits, gauged, never_reached }

// The error estimate only holds while it's small. Past this share of her tilt, a sketch is lost.
const most_error: F32 = 0.1

// Each course's verdict on each train. Trial `n` is train `n / courses` on course `n % courses`.
pub data Screening {
  verdicts: List<List<Verdict>>,
  evidence: ProofOnly<List<Evidence>>,  // for each trial
  floors: ProofOnly<List<List<F32>>>,   // for each course and gauge
}

pub fn screen(
  study: Study,
  trains: [List<WaveRow>],
  knots: F64,
  run: Run,
  courses: [Course],
) -> Screening {
  require trains.size > 0, courses.size > 0

  claim result.verdicts.size == courses.size and result.evidence.size == trains.size * courses.size
  claim every verdicts in result.verdicts { verdicts.size == trains.size }
  claim every i, course in courses {
    every j, waves in trains {
      bears_out(
        result.evidence[j * courses.size + i],
        result.verdicts[i][j],
        study,
        waves,
        knots,
        run,
        course.degrees,
      )
    }
  }

  // No worst peak is missed: all that's skipped is under a floor that the course surely attains.
  claim are_attained(result.floors, study, courses, result.evidence)
  claim every i, floors in result.floors {
    every j, verdict in result.verdicts[i] {
      every gauge, floor in floors {
        not verdict.skips(result.evidence[j * courses.size + i].track, gauge, floor, run)
      }
    }
  }

  hull = Hull.new(study.ship)
  headings = courses.map(course => Heading.new(study.ship, knots, course.degrees))
  spacing = choose_spacing(headings.map(heading => Passage { waves: trains[0], heading }), run)
  window = Window.new(run.steps, spacing)
  limits = gauged(study, Peaks { tilt: study.limits.tilt, forces: study.limits.forces })
  var surface = Surface.new(window, spacing, run), sieve = Sieve.new(study, courses)
  count = trains.size * courses.size
  while sieve.findings.size < count {
    invariant sieve.findings.size <= count and sieve.is_true(study, courses, run)
    invariant are_labelled(sieve.evidence, trains, headings)

    first = sieve.findings.size
    passages = List.filled_by(min(lanes, count - first), k => Passage {
      waves: trains[(first + k) / courses.size],
      heading: headings[(first + k) % courses.size],
    })

    var watch = Watch.new(limits, sieve.floors, first, passages.size)
    watch.follow(hull, window, edit surface, passages, run)
    for k, passage in passages {
      invariant sieve.findings.size == first + k and sieve.is_true(study, courses, run)
      invariant every j in k..passages.size {
        watch.began_under(j, sieve.floors[(first + j) % courses.size])
      }

      spec before = sieve
      sieve.note(watch, k, run)
      sieve.evidence = proof_only(
        sieve.evidence
          + [Evidence { track: watch.track(k), waves: passage.waves, heading: passage.heading }]
      )
      proof noting_keeps_truth(before, sieve, watch, k, study, courses, run)
    }
  }

  spec noted = sieve
  sieve.doubt_contenders()
  verdicts = sieve.verdicts(trains.size)
  prove every i in 0..courses.size {
    every j in 0..trains.size {
      noted.bears_out(j * courses.size + i, verdicts[i][j], i, study, run)
        and bears_out(
          noted.evidence[j * courses.size + i],
          verdicts[i][j],
          study,
          trains[j],
          knots,
          run,
          courses[i].degrees,
        )
    }
  } by {
    doubting_is_enough(
      noted,
      sieve.findings[j * courses.size + i],
      j * courses.size + i,
      study,
      courses,
      run,
    )
  }

  Screening { verdicts, evidence: sieve.evidence, floors: proof_only(sieve.floors) }
}

// What the sketches so far have found.
data Sieve {
  floors: List<List<F32>>,  // for each course and gauge
  findings: List<Finding> = [],
  contenders: List<Contender> = [],
  evidence: ProofOnly<List<Evidence>> = proof_only([]),
}

fn Sieve.new(study: Study, courses: [Course]) -> Sieve {
  claim result.findings.size == 0 and result.contenders.size == 0 and result.evidence.size == 0
  claim are_attained(result.floors, study, courses, [])

  Sieve { floors: courses.map(course => course.first_floors(study)) }
}

// Takes in the next trial, from lane `k`.
fn Sieve.note(edit self, watch: Watch, k: Size, run: Run) {
  require k < lanes, @floors.size > 0
  proved require watch.is_done(run), every floors in @floors { floors.size == watch.gauges.size }

  claim @has_noted(old self, watch, k, run)

  trial = @findings.size
  course = trial % @floors.size
  @findings.push(watch.finding(k, run))
  raise_floors(watch, k, trial, edit @floors[course], edit @contenders)
}

fn raise_floors(
  watch: Watch,
  k: Size,
  trial: Size,
  edit floors: List<F32>,
  edit contenders: List<Contender>,
) {
  require k < lanes, floors.size == watch.gauges.size

  claim floors.size == old floors.size and watch.has_added(contenders, old contenders, k, trial)
  claim every i, floor in floors {
    watch.has_raised(floor, (old floors)[i], contenders, i, k, trial)
  }

  for i, gauge in watch.gauges {
    floors[i] =
      larger(if watch.states[k] is :failed { never_reached } else { gauge.floor[k] }, floors[i])
    if gauge.highest[k] >= floors[i] {
      contenders.push(Contender {
        trial,
        gauge: i,
        highest: gauge.highest[k],
        last_step: Int(gauge.last_step[k]),
      })
    }
  }
}

// Puts in doubt each trial that may still hold a worst peak, now that the floors are final.
fn Sieve.doubt_contenders(edit self) {
  require @floors.size > 0

  claim @findings.size == old @findings.size
  claim every n, finding in @findings {
    finding.allows_for(@contenders, (old @findings)[n], n, @floors[n % @floors.size])
  }

  for contender in @contenders {
    if contender.highest >= @floors[contender.trial % @floors.size][contender.gauge] {
      edit finding = @findings[contender.trial]
      finding = Finding { grade: none, last_step: max(finding.last_step, contender.last_step) }
    }
  }
}

fn Sieve.verdicts(self, trains: Size) -> List<List<Verdict>> {
  require @findings.size == trains * @floors.size

  claim result.size == @floors.size and every verdicts in result { verdicts.size == trains }
  claim every i in 0..@floors.size {
    every j in 0..trains { result[i][j] == @findings[j * @floors.size + i].verdict() }
  }

  List.filled_by(
    @floors.size,
    course => List.filled_by(trains, train => @findings[train * @floors.size + course].verdict()),
  )
}

fn Finding.verdict(self) -> Verdict {
  if @grade is some(grade) { :sure(grade) } else { :doubtful(@last_step) }
}

// The grade is none if it's in doubt. Rolling up to `last_step` would show what it is.
data Finding { grade: Grade?, last_step: Size }

// A trial that may hold its course's worst peak on one gauge.
data Contender { trial: Size, gauge: Size, highest: F32, last_step: Size }

// Watches the tilt, or one cargo's load.
data Gauge {
  limit: F32,
  floor: Row = zeros,  // the course's worst peak is surely this high
  first_floor: ProofOnly<Row>,
  alarm: Row = [-never_reached; lanes],  // anything below this changes nothing
  highest: Row = [-1.0; lanes],          // the most that this trial may have reached
  last_step: [i32; lanes] = [0; lanes],  // when it may last have reached the floor
}

type State = rolling | failed | lost | spare

data Watch {
  gauges: List<Gauge>,
  states: [State; lanes],
  out: Row,                                // infinite if the lane isn't rolling, and otherwise 0
  over: Row = zeros,                       // infinite once it's surely reached a limit
  near_limit: [i32; lanes] = [-1; lanes],  // the last step up to then that may have reached one
  peak_tilt: Row = zeros,
  blocks: ProofOnly<List<Block>> = proof_only([]),
}

// Lane `k` is for trial `first + k`, and starts from its course's floors.
fn Watch.new(limits: [F32], floors: [List<F32>], first: Size, used: Size) -> Watch {
  require used <= lanes, floors.size > 0, every course in floors { course.size == limits.size }

  claim result.is_true(0, limits.size)
    and result.blocks.size == 0
    and identical(result.limits(), limits)
  claim every i, gauge in result.gauges {
    every k in 0..used {
      identical(gauge.first_floor[k], floors[(first + k) % floors.size][i])
    }
  }

  var states = [State.rolling; lanes], out = zeros
  states[used..].fill(:spare)
  out[used..].fill(never_reached)
  var gauges = List<Gauge>()
  for i, limit in limits {
    invariant gauges.size == i and every j, gauge in gauges {
      identical(gauge, Gauge.new(limits[j], gauge.floor)) and every k in 0..used {
        identical(gauge.floor[k], floors[(first + k) % floors.size][j])
      }
    }

    var floor = zeros
    for k in 0..used { floor[k] = floors[(first + k) % floors.size][i] }
    gauges.push(Gauge.new(limit, floor))
  }

  Watch { gauges, states, out }
}

fn Gauge.new(limit: F32, floor: Row) -> Gauge {
  Gauge { limit, floor, first_floor: proof_only(floor) }
}

fn Watch.finding(self, k: Size, run: Run) -> Finding {
  require k < lanes
  proved require @is_done(run)

  claim if result.grade is some(grade) { @track(k).shows(grade, @limits(), run.steps) }
  claim @track(k).is_settled_by(result.last_step, @limits(), run.steps)

  prove @is_true_of(k, run.steps, @gauges.size)
  prove @has_true_state(k, run.steps)
  last_step = Int(max(@near_limit[k], 0))
  match @states[k] {
    :failed => Finding { grade: :failing, last_step: run.steps }
    :lost | :spare => Finding { grade: none, last_step: run.steps }
    :rolling if @over[k] > 0.0 => Finding { grade: :rough, last_step }
    :rolling if @near_limit[k] >= 0 => Finding { grade: none, last_step }
    :rolling => Finding { grade: :calm, last_step }
  }
}

// This isn't a `simd fn`, so that each stage is compiled by itself, for the widest vectors it can
// use.
fn Watch.follow(
  edit self,
  hull: Hull,
  window: Window,
  edit surface: Surface,
  passages: [Passage],
  run: Run,
) {
  proved require @is_true(0, @gauges.size), @blocks.size == 0
  require @gauges.size == hull.places.size + 1

  claim @is_done(run) and @is_set_like(old self)

  var water = [Water {}; 2 * max_block_steps + 1], instants = [Instant {}; max_block_steps]
  size = surface.block_steps()
  surface.read_block(window, passages, 0, edit water)
  var sketch =
    Sketch.new(hull, F32(run.start_tilt.to_radians()), F32(run.step_seconds()), surface.accuracy)
  var first: Size = 0
  while first <= run.steps {
    invariant first <= run.steps + 1 and span(@blocks, first)
    invariant @is_true(max(first - 1, 0), @gauges.size) and @is_set_like(old self)

    if first > 0 {
      surface.read_block(window, passages, first / size, edit water)
    }

    count = min(size, run.steps + 1 - first)
    (extremes, margins) = sketch.advance(hull, water, edit instants[..count])
    spec before = self
    @raise_peak_tilt(extremes)
    spec block = Block {
      first_step: first,
      instants: instants[..count],
      extremes,
      margins,
      hull,
      is_trusted: range_list(0, lanes).map(k => @states[k] == :rolling and @is_close(margins, k)),
    }

    prove every k in 0..lanes { (@out[k] == 0.0) == (@states[k] == :rolling) } by {
      prove before.is_true_of(k, max(first - 1, 0), @gauges.size)
    }

    @blocks = proof_only(@blocks + [block])
    @retire_lanes(hull, extremes, margins, edit sketch, proof_only(block))
    proof retiring_keeps_truth(before, self, block, max(first - 1, 0))
    @read_gauges(
      hull,
      extremes,
      margins,
      edit instants[..count],
      i32(first + count - 1),
      proof_only(block),
    )
    first += count
    if not @states.has(:rolling) { break }
  }

  proof stays_true(self, max(first - 1, 0), run.steps)
}

simd fn Watch.raise_peak_tilt(edit self, extremes: Extremes) {
  for k in 0..lanes { @peak_tilt[k] = larger(@peak_tilt[k], extremes.tilt[k]) }
}

// Stops watching the trials that have failed, may have failed, or have strayed too far.
simd fn Watch.retire_lanes(
  edit self,
  hull: Hull,
  extremes: Extremes,
  margins: Extremes,
  edit sketch: Sketch,
  block: ProofOnly<Block>,
) {
  proved require identical((block.hull, block.extremes, block.margins), (hull, extremes, margins))
  proved require every k in 0..lanes {
    block.is_trusted.get(k) == (@states[k] == :rolling and @is_close(margins, k))
      and (@out[k] == 0.0) == (@states[k] == :rolling)
  }

  claim every k in 0..lanes { @has_retired(old self, block, k) }

  prove every k in 0..lanes {
    identical(block.band(0, k).high, extremes.tilt[k] + margins.tilt[k])
      and identical(block.band(0, k).low, extremes.tilt[k] - margins.tilt[k])
  }

  if not any_lane(k => not (@is_close(margins, k) & is_upright(hull, extremes, margins, k))) {
    return
  }

  for k in 0..lanes {
    invariant every j in 0..k { @has_retired(old self, block, j) }
    invariant every j in k..lanes {
      @states[j] == (old @states)[j]
        and identical(@out[j], (old @out)[j])
        and identical(@peak_tilt[j], (old @peak_tilt)[j])
    }

    is_close = @is_close(margins, k)
    if is_close and is_upright(hull, extremes, margins, k) { continue }
    has_failed = is_close and extremes.tilt[k] - margins.tilt[k] > hull.end
    if @states[k] is :rolling {
      @states[k] = if has_failed { :failed } else { :lost }
    }

    (@out[k], @peak_tilt[k]) = (never_reached, hull.end)
    sketch.rest(k)
  }
}

// This is false if her numbers have overflowed, since the margin then has too.
inline fn Watch.is_close(self, margins: Extremes, k: Size) -> Bool {
  margins.tilt[k] - most_error * @peak_tilt[k] <= 0.0
}

// The lanes' sine is only a sine for half a turn.
inline fn is_upright(hull: Hull, extremes: Extremes, margins: Extremes, k: Size) -> Bool {
  (extremes.tilt[k] + margins.tilt[k] < hull.end) & (extremes.lean[k] < F32(pi))
}

simd fn Watch.read_gauges(
  edit self,
  hull: Hull,
  extremes: Extremes,
  margins: Extremes,
  edit instants: [Instant],
  step: i32,
  block: ProofOnly<Block>,
) {
  proved require identical((block.hull, block.extremes, block.margins), (hull, extremes, margins))
  proved require identical(block.instants, instants), @gauges.size == hull.places.size + 1
  proved require @is_at(block, step), @is_true(step, 0)

  claim @is_true(step, @gauges.size) and @is_set_like(old self)

  var is_stale = @record(0, extremes.tilt, margins.tilt, step, block)

  // A load is at most the sum of its three parts at their greatest, which seldom raises an alarm.
  var downhill = zeros, acceleration = zeros, swing = zeros, has_loads = false
  for k in 0..lanes {
    downhill[k] = F32(gravity) * (extremes.lean[k] + margins.lean[k])
    acceleration[k] = extremes.acceleration[k] + margins.acceleration[k]
    swing[k] = (extremes.rate[k] + margins.rate[k]) * (extremes.rate[k] + margins.rate[k])
  }

  for i, place in hull.places {
    invariant @is_true(step, i + 1) and @is_set_like(old self)
    invariant if has_loads {
      are_prepared(instants, block.instants)
    } else {
      identical(instants, block.instants)
    }

    (height, offset) = (place.height.abs(), place.offset.abs())
    if not any_lane(
      k => not (offset.mul_add(swing[k], height.mul_add(acceleration[k], downhill[k]))
        < @gauges[i + 1].alarm[k])
    ) {
      proof quiet_keeps_truth(self, block, i + 1, step)
      continue
    }

    if not has_loads {
      prepare_loads(edit instants)
      has_loads = true
    }

    var margin = zeros
    for k in 0..lanes {
      margin[k] = F32(gravity) * margins.lean[k]
        + height * margins.acceleration[k]
        + offset * (swing[k] - extremes.rate[k] * extremes.rate[k])
    }

    if @record(i + 1, greatest_load(place, instants, block), margin, step, block) {
      is_stale = true
    }
  }

  if is_stale { @reset_alarms(proof_only(step)) }
}

inline fn Watch.reset_alarms(edit self, step: ProofOnly<i32>) {
  proved require @is_true(step, @gauges.size)

  claim @is_true(step, @gauges.size) and @is_set_like(old self)

  for i in 0..@gauges.size { @gauges[i].reset_alarm(@out, @over) }

  proof resetting_keeps_truth(old self, self, step)
}

inline fn Gauge.reset_alarm(edit self, out: Row, over: Row) {
  claim @is_reset(old self, out, over)

  for k in 0..lanes {
    limit = if over[k] > 0.0 { never_reached } else { @limit }
    lower = if @floor[k] < limit { @floor[k] } else { limit }
    @alarm[k] = if out[k] == 0.0 { lower } else { never_reached }
  }
}

// Turns each lean into gravity's part of a load, and each rate into its square.
inline fn prepare_loads(edit instants: [Instant]) {
  claim are_prepared(instants, old instants)

  for edit instant in instants {
    for k in 0..lanes {
      instant.lean[k] = F32(gravity) * sine(instant.lean[k])
      instant.rate[k] *= instant.rate[k]
    }
  }
}

inline fn greatest_load(place: Place, instants: [Instant], block: ProofOnly<Block>) -> Row {
  proved require are_prepared(instants, block.instants)

  claim every k in 0..lanes { identical(result[k], peak_load(place, block.instants, k)) }

  var most = zeros
  for instant in instants {
    for k in 0..lanes {
      most[k] =
        larger(most[k], place.load(instant.lean[k], instant.acceleration[k], instant.rate[k]))
    }
  }

  most
}

// Notes a block's peak on one gauge, and returns whether it raised the alarm. The comparisons are
// arranged so that a peak that isn't a number leaves its trial in doubt, and moves no floor.
inline fn Watch.record(
  edit self,
  index: Size,
  peak: Row,
  margin: Row,
  step: i32,
  block: ProofOnly<Block>,
) -> Bool {
  require index < @gauges.size
  proved require @is_at(block, step), @is_true(step, index)
  proved require every k in 0..lanes {
    identical(block.band(index, k).low, peak[k] - margin[k])
      and identical(block.band(index, k).high, peak[k] + margin[k])
  }

  claim @is_true(step, index + 1) and @is_set_like(old self)

  if not any_lane(k => not (peak[k] + margin[k] < @gauges[index].alarm[k])) { return false }

  @raise_gauge(index, peak, margin, step)
  proof recording_keeps_truth(old self, self, block, index, step)
  true
}

inline fn Watch.raise_gauge(edit self, index: Size, peak: Row, margin: Row, step: i32) {
  require index < @gauges.size

  claim @differs_in_one_gauge(old self, index)
  claim every k in 0..lanes {
    @has_recorded(old self, index, k, peak[k] - margin[k], peak[k] + margin[k], step)
  }

  edit gauge = @gauges[index]
  for k in 0..lanes {
    (is_rolling, low, high) = (@out[k] == 0.0, peak[k] - margin[k], peak[k] + margin[k])
    is_over = is_rolling & (low > gauge.limit)
    is_near = is_over | (is_rolling & (not (high < gauge.limit)))
    gauge.last_step[k] = if is_rolling & (high >= gauge.floor[k]) {
      step
    } else {
      gauge.last_step[k]
    }

    gauge.highest[k] = if is_rolling & (high > gauge.highest[k]) { high } else { gauge.highest[k] }
    gauge.floor[k] = if is_rolling & (low > gauge.floor[k]) { low } else { gauge.floor[k] }
    @near_limit[k] = if is_near & (@over[k] == 0.0) { step } else { @near_limit[k] }
    @over[k] = if is_over { never_reached } else { @over[k] }
  }
}
