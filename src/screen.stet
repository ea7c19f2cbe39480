// Sketches every trial, to find the few that have to be rolled in full.
//
// The chart only needs each trial's grade, and each course's worst peaks. So a trial is left out if
// its sketch, with all its margins, settles its grade and shows that it holds none of those peaks.
import math { pi }
import ./encounter { Heading, WaveRow }
import ./hull { Hull, Place, Water }
import ./outcome { Peaks }
import ./rows { Row, any_lane, lanes, larger, sine, zeros }
import ./sea { gravity }
import ./ship { Run }
import ./sketch { Extremes, Instant, Sketch }
import ./study { Study }
import ./surface { Passage, Surface, Window, choose_spacing, max_block_steps }
import ./tally { Grade }

// Nothing that the chart needs happens after a doubtful trial's `last_step`.
pub type Verdict = sure(Grade) | doubtful(last_step: Size)

// A course in compass degrees, and its worst peaks so far, which are none once a trial has failed.
pub data Course { degrees: F64, worst: Peaks? }

// The error estimate only holds while it's small. Past this share of her tilt, a sketch is lost.
const most_error: F32 = 0.1

const never_reached = F32.infinity()

// Returns each course's verdict on each train.
pub fn screen(
  study: Study,
  trains: [List<WaveRow>],
  knots: F64,
  run: Run,
  courses: [Course],
) -> List<List<Verdict>> {
  require trains.size > 0

  claim result.size == courses.size and every verdicts in result { verdicts.size == trains.size }

  hull = Hull.new(study.ship)
  headings = courses.map(course => Heading.new(study.ship, knots, course.degrees))
  spacing = choose_spacing(headings.map(heading => Passage { waves: trains[0], heading }), run)
  window = Window.new(run.steps, spacing)
  limits = gauged(study, Peaks { tilt: study.limits.tilt, forces: study.limits.forces })
  var surface = Surface.new(window, spacing, run)
  var floors = courses.map(course => if course.worst is some(worst) {
    gauged(study, worst)
  } else {
    limits.map(_ => never_reached)
  })

  var findings = List<Finding>(), contenders = List<Contender>()

  // Trial `n` is train `n / courses.size` on course `n % courses.size`.
  count = trains.size * courses.size
  for first in 0..count by lanes {
    used = min(lanes, count - first)
    passages = List.filled_by(used, k => Passage {
      waves: trains[(first + k) / courses.size],
      heading: headings[(first + k) % courses.size],
    })

    var watch = Watch.new(limits, used)
    for k in 0..used {
      for i, floor in floors[(first + k) % courses.size] { watch.gauges[i].floor[k] = floor }
    }

    watch.follow(hull, window, edit surface, passages, run)
    for k in 0..used {
      findings.push(watch.finding(k, run))
      for i, edit floor in floors[(first + k) % courses.size] {
        gauge = watch.gauges[i]
        floor = if watch.states[k] is :failed { never_reached } else { max(floor, gauge.floor[k]) }
        if gauge.highest[k] >= floor {
          contenders.push(Contender {
            trial: first + k,
            gauge: i,
            highest: gauge.highest[k],
            last_step: Int(gauge.last_step[k]),
          })
        }
      }
    }
  }

  for contender in contenders {
    if contender.highest >= floors[contender.trial % courses.size][contender.gauge] {
      edit finding = findings[contender.trial]
      finding = Finding { grade: none, last_step: max(finding.last_step, contender.last_step) }
    }
  }

  List.filled_by(courses.size, course => List.filled_by(trains.size, train => {
    finding = findings[train * courses.size + course]
    if finding.grade is some(grade) {
      Verdict.sure(grade)
    } else {
      Verdict.doubtful(finding.last_step)
    }
  }))
}

// Lists peaks as the gauges measure them: the tilt in radians, and then each cargo's load.
fn gauged(study: Study, peaks: Peaks) -> List<F32> {
  var values: List<F32> = [F32(peaks.tilt.to_radians())]
  for i, force in peaks.forces { values.push(F32(force / study.ship.cargo[i].tonnes)) }
  values
}

// The grade is none if it's in doubt. Rolling up to `last_step` would show what it is.
data Finding { grade: Grade?, last_step: Size }

// A trial that may hold its course's worst peak on one gauge.
data Contender { trial: Size, gauge: Size, highest: F32, last_step: Size }

// Watches the tilt, or one cargo's load.
data Gauge {
  limit: F32,
  floor: Row = zeros,                    // the course's worst peak is surely this high
  alarm: Row = zeros,                    // anything below this changes nothing
  highest: Row = [-1.0; lanes],          // the most that this trial may have reached
  last_step: [i32; lanes] = [0; lanes],  // when it may last have reached the floor
}

type State = rolling | failed | lost | spare

data Watch {
  gauges: List<Gauge>,
  states: [State; lanes],
  out: Row,                                // infinite if the lane isn't rolling, and otherwise 0
  over: Row = zeros,                       // infinite once it's surely reached a limit
  near_limit: [i32; lanes] = [-1; lanes],  // the last step up to then that may have reached one
  peak_tilt: Row = zeros,
}

fn Watch.new(limits: [F32], used: Size) -> Watch {
  var states = [State.rolling; lanes], out = zeros
  states[used..].fill(:spare)
  out[used..].fill(never_reached)
  Watch { gauges: limits.map(limit => Gauge { limit }), states, out }
}

fn Watch.finding(self, k: Size, run: Run) -> Finding {
  last_step = Int(max(@near_limit[k], 0))
  match @states[k] {
    :failed => Finding { grade: :failing, last_step: run.steps }
    :lost | :spare => Finding { grade: none, last_step: run.steps }
    :rolling if @over[k] > 0.0 => Finding { grade: :rough, last_step }
    :rolling if @near_limit[k] >= 0 => Finding { grade: none, last_step }
    :rolling => Finding { grade: :calm, last_step }
  }
}

// This isn't a `simd fn`, so that each stage is compiled by itself, for the widest vectors it can
// use.
fn Watch.follow(
  edit self,
  hull: Hull,
  window: Window,
  edit surface: Surface,
  passages: [Passage],
  run: Run,
) {
  var water = [Water {}; 2 * max_block_steps + 1], instants = [Instant {}; max_block_steps]
  size = surface.block_steps()
  surface.read_block(window, passages, 0, edit water)
  var sketch =
    Sketch.new(hull, F32(run.start_tilt.to_radians()), F32(run.step_seconds()), surface.accuracy)
  for first in 0..run.steps + 1 by size {
    if first > 0 {
      surface.read_block(window, passages, first / size, edit water)
    }

    count = min(size, run.steps + 1 - first)
    (extremes, margins) = sketch.advance(hull, water, edit instants[..count])
    @retire_lanes(hull, extremes, margins, edit sketch)
    if not @states.has(:rolling) { return }
    @read_gauges(hull, extremes, margins, edit instants[..count], i32(first + count - 1))
  }
}

// Stops watching the trials that have failed, may have failed, or have strayed too far.
simd fn Watch.retire_lanes(
  edit self,
  hull: Hull,
  extremes: Extremes,
  margins: Extremes,
  edit sketch: Sketch,
) {
  for k in 0..lanes { @peak_tilt[k] = larger(@peak_tilt[k], extremes.tilt[k]) }
  if not any_lane(k => not (@is_close(margins, k) & is_upright(hull, extremes, margins, k))) {
    return
  }

  for k in 0..lanes {
    is_close = @is_close(margins, k)
    if is_close and is_upright(hull, extremes, margins, k) { continue }
    has_failed = is_close and extremes.tilt[k] - margins.tilt[k] > hull.end
    if @states[k] is :rolling {
      @states[k] = if has_failed { :failed } else { :lost }
    }

    (@out[k], @peak_tilt[k]) = (never_reached, hull.end)
    sketch.rest(k)
  }
}

// This is false if her numbers have overflowed, since the margin then has too.
inline fn Watch.is_close(self, margins: Extremes, k: Size) -> Bool {
  margins.tilt[k] - most_error * @peak_tilt[k] <= 0.0
}

// The lanes' sine is only a sine for half a turn.
inline fn is_upright(hull: Hull, extremes: Extremes, margins: Extremes, k: Size) -> Bool {
  (extremes.tilt[k] + margins.tilt[k] < hull.end) & (extremes.lean[k] < F32(pi))
}

simd fn Watch.read_gauges(
  edit self,
  hull: Hull,
  extremes: Extremes,
  margins: Extremes,
  edit instants: [Instant],
  step: i32,
) {
  var is_stale = @record(0, extremes.tilt, margins.tilt, step)

  // A load is at most the sum of its three parts at their greatest, which seldom raises an alarm.
  var downhill = zeros, acceleration = zeros, swing = zeros, has_loads = false
  for k in 0..lanes {
    downhill[k] = F32(gravity) * (extremes.lean[k] + margins.lean[k])
    acceleration[k] = extremes.acceleration[k] + margins.acceleration[k]
    swing[k] = (extremes.rate[k] + margins.rate[k]) * (extremes.rate[k] + margins.rate[k])
  }

  for i, place in hull.places {
    (height, offset) = (place.height.abs(), place.offset.abs())
    if not any_lane(
      k => offset.mul_add(swing[k], height.mul_add(acceleration[k], downhill[k]))
        >= @gauges[i + 1].alarm[k]
    ) {
      continue
    }

    if not has_loads {
      prepare_loads(edit instants)
      has_loads = true
    }

    var margin = zeros
    for k in 0..lanes {
      margin[k] = F32(gravity) * margins.lean[k]
        + height * margins.acceleration[k]
        + offset * (swing[k] - extremes.rate[k] * extremes.rate[k])
    }

    if @record(i + 1, greatest_load(place, instants), margin, step) { is_stale = true }
  }

  if not is_stale { return }
  for edit gauge in @gauges {
    for k in 0..lanes {
      limit = gauge.limit + @over[k]
      gauge.alarm[k] = @out[k] + if gauge.floor[k] < limit { gauge.floor[k] } else { limit }
    }
  }
}

// Turns each lean into gravity's part of a load, and each rate into its square.
inline fn prepare_loads(edit instants: [Instant]) {
  for edit instant in instants {
    for k in 0..lanes {
      instant.lean[k] = F32(gravity) * sine(instant.lean[k])
      instant.rate[k] *= instant.rate[k]
    }
  }
}

inline fn greatest_load(place: Place, instants: [Instant]) -> Row {
  var most = zeros
  for instant in instants {
    for k in 0..lanes {
      most[k] =
        larger(most[k], place.load(instant.lean[k], instant.acceleration[k], instant.rate[k]))
    }
  }

  most
}

// Notes a block's peak on one gauge, and returns whether it raised the alarm.
inline fn Watch.record(edit self, index: Size, peak: Row, margin: Row, step: i32) -> Bool {
  edit gauge = @gauges[index]
  if not any_lane(k => peak[k] + margin[k] >= gauge.alarm[k]) { return false }
  for k in 0..lanes {
    is_rolling = @out[k] == 0.0
    high = if is_rolling { peak[k] + margin[k] } else { -1.0 }
    low = if is_rolling { peak[k] - margin[k] } else { -1.0 }
    gauge.last_step[k] = if high >= gauge.floor[k] { step } else { gauge.last_step[k] }
    gauge.highest[k] = larger(gauge.highest[k], high)
    gauge.floor[k] = larger(gauge.floor[k], low)
    @near_limit[k] = if high >= gauge.limit + @over[k] { step } else { @near_limit[k] }
    @over[k] = if low > gauge.limit { never_reached } else { @over[k] }
  }

  true
}
