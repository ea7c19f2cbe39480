// Follows one batch of sketches, with a trial in each lane, and notes what each has shown of its
// grade and its peaks.
//
// Most blocks change nothing, so for speed each stage first asks whether any lane needs it. Loops
// over lanes use `&` and `|`, and choose between values, since a branch would keep them from being
// vectorized. `not (a < b)` is also true if either isn't a number, which `a >= b` isn't.
part proofs/watch

import math { pi }
import ./evidence { Band, Block, Track, peak_load, span }
import ./hull { Hull, Place }
import ./rows { LaneSet, Row, any_lane, lanes, larger, sine, zeros }
import ./sea { gravity }
import ./ship { Run }
import ./sketch { Extremes, Instant }
import ./sketcher { Sketcher }
import ./surface { Passage, Surface, max_block_steps }
import ./tally { Grade }
import ./verdict { Verdict, never_reached }

// The error estimate only holds while it's small. Past this share of her tilt, a sketch is lost.
const most_error: F32 = 0.1

// The grade is none if it's in doubt. Rolling up to `last_step` would show what it is.
pub data Finding { grade: Grade?, last_step: Size }

pub fn Finding.verdict(self) -> Verdict {
  if @grade is some(grade) { :sure(grade) } else { :doubtful(@last_step) }
}

// Watches the tilt, or one cargo's load.
pub data Gauge {
  limit: F32,
  floor: Row = zeros,  // the course's worst peak is surely this high
  first_floor: ProofOnly<Row>,

  // A peak below this changes nothing, so one comparison lets most blocks be skipped. It starts
  // below everything, so that the first block is noted and sets it.
  alarm: Row = [-never_reached; lanes],

  highest: Row = [-1.0; lanes],  // the most that this trial may have reached, or -1 before any
  last_step: [i32; lanes] = [0; lanes],  // when it may last have reached the floor
}

fn Gauge.new(limit: F32, floor: Row) -> Gauge {
  Gauge { limit, floor, first_floor: proof_only(floor) }
}

pub data Watch {
  gauges: List<Gauge>,

  // A lane that's in neither of these is spare, or its sketch was lost.
  rolling: LaneSet,
  failed: LaneSet = LaneSet {},

  over_limit: LaneSet = LaneSet {},        // those that have surely reached a limit
  near_limit: [i32; lanes] = [-1; lanes],  // the last step up to then that may have, or else -1
  peak_tilt: Row = zeros,                  // what a lane's error is measured against
  blocks: ProofOnly<List<Block>> = proof_only([]),
}

// Lane `k` is for trial `first + k`, and starts from its course's floors.
pub fn Watch.new(limits: [F32], floors: [List<F32>], first: Size, used: Size) -> Watch {
  require used <= lanes, floors.size > 0, every course in floors { course.size == limits.size }

  claim result.is_true(0, limits.size)
    and result.blocks.size == 0
    and identical(result.limits(), limits)
  claim every i, gauge in result.gauges {
    every k in 0..used {
      identical(gauge.first_floor[k], floors[(first + k) % floors.size][i])
    }
  }

  var rolling = LaneSet {}
  for k in 0..used { rolling.set(k, true) }
  var gauges = List<Gauge>()
  for i, limit in limits {
    invariant gauges.size == i and every j, gauge in gauges {
      identical(gauge, Gauge.new(limits[j], gauge.floor)) and every k in 0..used {
        identical(gauge.floor[k], floors[(first + k) % floors.size][j])
      }
    }

    var floor = zeros
    for k in 0..used { floor[k] = floors[(first + k) % floors.size][i] }
    gauges.push(Gauge.new(limit, floor))
  }

  Watch { gauges, rolling }
}

pub fn Watch.finding(self, k: Size, run: Run) -> Finding {
  require k < lanes
  proved require @is_done(run)

  claim if result.grade is some(grade) { @track(k).shows(grade, @limits(), run.steps) }
  claim @track(k).is_settled_by(result.last_step, @limits(), run.steps)

  prove @is_true_of(k, run.steps, @gauges.size)
  prove @has_true_state(k, run.steps)
  if @failed.has(k) { return Finding { grade: :failing, last_step: run.steps } }
  if not @rolling.has(k) { return Finding { grade: none, last_step: run.steps } }

  last_step = Int(max(@near_limit[k], 0))
  if @over_limit.has(k) { return Finding { grade: :rough, last_step } }
  Finding { grade: if @near_limit[k] >= 0 { none } else { :calm }, last_step }
}

// This isn't a `simd fn`, so that each stage is compiled by itself, for the widest vectors it can
// use.
pub fn Watch.follow(edit self, hull: Hull, passages: [Passage], edit surface: Surface) {
  proved require @is_true(0, @gauges.size), @blocks.size == 0
  require @gauges.size == hull.places.size + 1

  claim @is_done(surface.run) and @is_set_like(old self) and identical(surface.run, old surface.run)

  var sketcher = Sketcher.new(hull, passages, edit surface)
  var parts = [LoadParts {}; max_block_steps]
  while sketcher.next_step <= surface.run.steps {
    invariant sketcher.next_step <= surface.run.steps + 1 and span(@blocks, sketcher.next_step)

    // Every gauge has taken in every block so far.
    invariant @is_true(max(sketcher.next_step - 1, 0), @gauges.size) and @is_set_like(old self)

    (extremes, margins) = sketcher.advance(edit surface)
    spec before = self
    @raise_peak_tilt(extremes)
    spec block = Block {
      first_step: sketcher.first_step,
      instants: sketcher.block_instants(),
      extremes,
      margins,
      hull,
      is_trusted: range_list(0, lanes).map(k => @rolling.has(k) and @is_close(margins, k)),
    }

    @blocks = proof_only(@blocks + [block])
    @retire_lanes(hull, extremes, margins, edit sketcher, proof_only(block))
    proof retiring_keeps_truth(before, self, block, max(sketcher.first_step - 1, 0))
    @read_gauges(
      hull,
      extremes,
      margins,
      sketcher.block_instants(),
      edit parts[..sketcher.next_step - sketcher.first_step],
      i32(sketcher.next_step - 1),
      proof_only(block),
    )
    if @rolling.is_empty() { break }
  }

  proof stays_true(self, max(sketcher.next_step - 1, 0), surface.run.steps)
}

simd fn Watch.raise_peak_tilt(edit self, extremes: Extremes) {
  for k in 0..lanes { @peak_tilt[k] = larger(@peak_tilt[k], extremes.tilt[k]) }
}

// Stops watching the trials that have failed, may have failed, or have strayed too far.
simd fn Watch.retire_lanes(
  edit self,
  hull: Hull,
  extremes: Extremes,
  margins: Extremes,
  edit sketcher: Sketcher,
  block: ProofOnly<Block>,
) {
  proved require identical((block.hull, block.extremes, block.margins), (hull, extremes, margins))
  proved require every k in 0..lanes {
    block.is_trusted.get(k) == (@rolling.has(k) and @is_close(margins, k))
  }

  claim every k in 0..lanes { @has_retired(old self, block, k) }

  prove every k in 0..lanes {
    identical(block.band(0, k).high, extremes.tilt[k] + margins.tilt[k])
      and identical(block.band(0, k).low, extremes.tilt[k] - margins.tilt[k])
  }

  if not any_lane(k => not (@is_close(margins, k) & is_upright(hull, extremes, margins, k))) {
    return
  }

  for k in 0..lanes {
    is_close = @is_close(margins, k)
    if is_close and is_upright(hull, extremes, margins, k) { continue }
    has_failed = is_close and extremes.tilt[k] - margins.tilt[k] > hull.end
    if has_failed and @rolling.has(k) { @failed.set(k, true) }
    @rolling.set(k, false)

    // The lane is still computed. With a high peak and a fresh start it seldom fails the quick test
    // above, which would send every later block through this slower loop.
    @peak_tilt[k] = hull.end
    sketcher.rest(k)
  }
}

// This is false if her numbers have overflowed, since the margin then has too.
inline fn Watch.is_close(self, margins: Extremes, k: Size) -> Bool {
  margins.tilt[k] - most_error * @peak_tilt[k] <= 0.0
}

// The lanes' sine is only a sine for half a turn.
inline fn is_upright(hull: Hull, extremes: Extremes, margins: Extremes, k: Size) -> Bool {
  (extremes.tilt[k] + margins.tilt[k] < hull.end) & (extremes.lean[k] < F32(pi))
}

// Notes a block that ends at `step` on every gauge. `parts` is only room to work in, which is
// passed so that it isn't cleared for each block.
simd fn Watch.read_gauges(
  edit self,
  hull: Hull,
  extremes: Extremes,
  margins: Extremes,
  instants: [Instant],
  edit parts: [LoadParts],
  step: i32,
  block: ProofOnly<Block>,
) {
  proved require identical((block.hull, block.extremes, block.margins), (hull, extremes, margins))
  proved require identical(block.instants, instants), @gauges.size == hull.places.size + 1
  proved require @is_at(block, step), @is_true(step, 0)

  claim @is_true(step, @gauges.size) and @is_set_like(old self)

  var is_stale = @record(0, extremes.tilt, margins.tilt, step, block)

  // A load is at most the sum of its three parts at their greatest, which seldom raises an alarm.
  // Only when it does is the load worked out step by step, which takes a sine for each.
  var downhill = zeros, acceleration = zeros, swing = zeros, has_parts = false
  for k in 0..lanes {
    downhill[k] = F32(gravity) * (extremes.lean[k] + margins.lean[k])
    acceleration[k] = extremes.acceleration[k] + margins.acceleration[k]
    swing[k] = (extremes.rate[k] + margins.rate[k]) * (extremes.rate[k] + margins.rate[k])
  }

  for i, place in hull.places {
    invariant @is_true(step, i + 1) and @is_set_like(old self)
    invariant if has_parts { are_parts_of(parts, instants) }

    (height, offset) = (place.height.abs(), place.offset.abs())
    if not any_lane(
      k => not (offset.mul_add(swing[k], height.mul_add(acceleration[k], downhill[k]))
        < @gauges[i + 1].alarm[k])
    ) {
      proof quiet_keeps_truth(self, block, i + 1, step)
      continue
    }

    if not has_parts {
      find_load_parts(instants, edit parts)
      has_parts = true
    }

    var margin = zeros
    for k in 0..lanes {
      margin[k] = F32(gravity) * margins.lean[k]
        + height * margins.acceleration[k]
        + offset * (swing[k] - extremes.rate[k] * extremes.rate[k])
    }

    if @record(i + 1, greatest_load(place, instants, parts), margin, step, block) {
      is_stale = true
    }
  }

  if is_stale { @reset_alarms(proof_only(step)) }
}

inline fn Watch.reset_alarms(edit self, step: ProofOnly<i32>) {
  proved require @is_true(step, @gauges.size)

  claim @is_true(step, @gauges.size) and @is_set_like(old self)

  for i in 0..@gauges.size { @gauges[i].reset_alarm(@rolling, @over_limit) }

  proof resetting_keeps_truth(old self, self, step)
}

// The alarm is the lower of the floor and the limit, while each still matters to the lane.
inline fn Gauge.reset_alarm(edit self, rolling: LaneSet, over_limit: LaneSet) {
  claim @is_reset(old self, rolling, over_limit)

  for k in 0..lanes {
    limit = if over_limit.has(k) { never_reached } else { @limit }
    lower = if @floor[k] < limit { @floor[k] } else { limit }
    @alarm[k] = if rolling.has(k) { lower } else { never_reached }
  }
}

// What a step adds to the load on every piece of cargo, wherever it's stowed.
data LoadParts { downhill: Row = zeros, swing: Row = zeros }

inline fn find_load_parts(instants: [Instant], edit parts: [LoadParts]) {
  require parts.size == instants.size

  claim are_parts_of(parts, instants)

  for i, edit part in parts {
    for k in 0..lanes {
      part.downhill[k] = F32(gravity) * sine(instants[i].lean[k])
      part.swing[k] = instants[i].rate[k] * instants[i].rate[k]
    }
  }
}

inline fn greatest_load(place: Place, instants: [Instant], parts: [LoadParts]) -> Row {
  proved require are_parts_of(parts, instants)

  claim every k in 0..lanes { identical(result[k], peak_load(place, instants, k)) }

  var most = zeros
  for i, instant in instants {
    part = parts[i]
    for k in 0..lanes {
      most[k] =
        larger(most[k], place.load(part.downhill[k], instant.acceleration[k], part.swing[k]))
    }
  }

  most
}

// Notes a block's peak on one gauge, and returns whether it raised the alarm. The comparisons are
// arranged so that a peak that isn't a number leaves its trial in doubt, and moves no floor.
inline fn Watch.record(
  edit self,
  index: Size,
  peak: Row,
  margin: Row,
  step: i32,
  block: ProofOnly<Block>,
) -> Bool {
  require index < @gauges.size
  proved require @is_at(block, step), @is_true(step, index)
  proved require every k in 0..lanes {
    identical(block.band(index, k).low, peak[k] - margin[k])
      and identical(block.band(index, k).high, peak[k] + margin[k])
  }

  claim @is_true(step, index + 1) and @is_set_like(old self)

  if not any_lane(k => not (peak[k] + margin[k] < @gauges[index].alarm[k])) { return false }

  @raise_gauge(index, peak, margin, step)
  proof recording_keeps_truth(old self, self, block, index, step)
  true
}

inline fn Watch.raise_gauge(edit self, index: Size, peak: Row, margin: Row, step: i32) {
  require index < @gauges.size

  claim @differs_in_one_gauge(old self, index)
  claim every k in 0..lanes {
    @has_recorded(old self, index, k, peak[k] - margin[k], peak[k] + margin[k], step)
  }

  edit gauge = @gauges[index]
  for k in 0..lanes {
    (is_rolling, low, high) = (@rolling.has(k), peak[k] - margin[k], peak[k] + margin[k])
    is_over = is_rolling & (low > gauge.limit)
    is_near = is_over | (is_rolling & (not (high < gauge.limit)))
    gauge.last_step[k] = if is_rolling & (high >= gauge.floor[k]) {
      step
    } else {
      gauge.last_step[k]
    }

    gauge.highest[k] = if is_rolling & (high > gauge.highest[k]) { high } else { gauge.highest[k] }
    gauge.floor[k] = if is_rolling & (low > gauge.floor[k]) { low } else { gauge.floor[k] }
    @near_limit[k] = if is_near & (not @over_limit.has(k)) { step } else { @near_limit[k] }
    @over_limit.set(k, @over_limit.has(k) | is_over)
  }
}
