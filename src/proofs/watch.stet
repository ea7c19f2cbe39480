// What a Watch keeps true from one block to the next.
part of watch

pub spec fn Watch.track(self, k: Int) -> Track { Track { blocks: @blocks, lane: k } }

pub spec fn Watch.limits(self) -> List<F32> { @gauges.map(gauge => gauge.limit) }

pub spec fn Watch.is_set_like(self, other: Watch) -> Bool {
  @gauges.size == other.gauges.size
    and identical(@limits(), other.limits())
    and every i, gauge in @gauges { identical(gauge.first_floor, other.gauges[i].first_floor) }
}

// The blocks go up to `step`. Only the first `noted` gauges have taken in the last of them.
pub spec fn Watch.is_true(self, step: Int, noted: Int) -> Bool {
  (every block in @blocks { 0 <= block.last_step() <= step })
    and every k in 0..lanes { @is_true_of(k, step, noted) }
}

pub spec fn Watch.is_true_of(self, k: Int, step: Int, noted: Int) -> Bool {
  opaque

  require 0 <= k < lanes

  @has_true_state(k, step) and every i in 0..@gauges.size { @has_true_gauge(i, k, step, i < noted) }
}

spec fn Watch.has_true_state(self, k: Int, step: Int) -> Bool {
  require 0 <= k < lanes

  @near_limit[k] <= step
    and (not @failed.has(k) or @track(k).has_failed())
    and (not @rolling.has(k)
      or ((every block in @blocks { block.is_short_of_end(k) })
        and (not @over_limit.has(k) or @track(k).is_over_by(@near_limit[k], @limits()))))
}

pub spec fn Watch.has_true_gauge(self, i: Int, k: Int, step: Int, is_read: Bool) -> Bool {
  opaque

  require 0 <= k < lanes, 0 <= i < @gauges.size

  gauge = @gauges[i]
  gauge.last_step[k] <= step
    and not gauge.highest[k].is_nan()
    and (identical(gauge.floor[k], gauge.first_floor[k])
      or (gauge.floor[k] > gauge.first_floor[k] and @track(k).attains(i, gauge.floor[k])))
    and (not @rolling.has(k)
      or (gauge.has_safe_alarm(k, @over_limit.has(k)) and every b, block in @blocks {
        (b == @blocks.size - 1 and not is_read)
          or gauge.has_noted(
            k,
            block.band(i, k),
            block.last_step(),
            @over_limit.has(k),
            @near_limit[k],
          )
      }))
}

// Whatever is under the alarm is under the floor, and under the limit if that still matters.
spec fn Gauge.has_safe_alarm(self, k: Int, is_over: Bool) -> Bool {
  require 0 <= k < lanes

  not (@alarm[k] > @floor[k])
    and (is_over or @alarm[k] <= @limit or not (@alarm[k] > -never_reached))
}

spec fn Gauge.has_noted(
  self,
  k: Int,
  band: Band,
  step: Int,
  is_over: Bool,
  near_limit: Int,
) -> Bool {
  require 0 <= k < lanes

  (is_over or step <= near_limit or band.is_under(@limit))
    and (not band.may_reach(@floor[k]) or (band.high <= @highest[k] and step <= @last_step[k]))
}

// Lane `k` of one gauge has taken in a band.
spec fn Watch.has_recorded(
  self,
  before: Watch,
  index: Int,
  k: Int,
  low: F32,
  high: F32,
  step: Int,
) -> Bool {
  require 0 <= k < lanes, 0 <= index < @gauges.size, index < before.gauges.size

  (gauge, was) = (@gauges[index], before.gauges[index])
  is_rolling = @rolling.has(k)
  gauge.last_step[k] == (if is_rolling and high >= was.floor[k] { step } else { was.last_step[k] })
    and identical(
      gauge.highest[k],
      if is_rolling and high > was.highest[k] { high } else { was.highest[k] },
    )
    and identical(
      gauge.floor[k],
      if is_rolling and low > was.floor[k] { low } else { was.floor[k] },
    )
    and @over_limit.has(k) == (before.over_limit.has(k) or (is_rolling and low > was.limit))
    and @near_limit[k]
      == if is_rolling
          and not before.over_limit.has(k)
          and (low > was.limit or not (high < was.limit)) {
            step
          } else {
            before.near_limit[k]
          }
}

spec fn Watch.differs_in_one_gauge(self, before: Watch, index: Int) -> Bool {
  0 <= index < @gauges.size
    and @is_set_like(before)
    and identical(@blocks, before.blocks)
    and @rolling == before.rolling
    and @failed == before.failed
    and identical(@gauges[index].alarm, before.gauges[index].alarm)
    and identical(@gauges[index].limit, before.gauges[index].limit)
    and every i, gauge in @gauges { i == index or identical(gauge, before.gauges[i]) }
}

spec fn Watch.is_at(self, block: Block, step: Int) -> Bool {
  @blocks.size > 0 and identical(@blocks[@blocks.size - 1], block) and block.last_step() == step
}

proof fn recording_keeps_truth(before: Watch, after: Watch, block: Block, index: Int, step: Int) {
  require before.is_true(step, index),
    before.is_at(block, step),
    after.differs_in_one_gauge(before, index)
  require every k in 0..lanes {
    after.has_recorded(before, index, k, block.band(index, k).low, block.band(index, k).high, step)
  }

  claim after.is_true(step, index + 1)

  prove every k in 0..lanes { after.is_true_of(k, step, index + 1) } by {
    prove before.is_true_of(k, step, index)
    prove after.has_recorded(
      before,
      index,
      k,
      block.band(index, k).low,
      block.band(index, k).high,
      step,
    )
    prove identical(after.limits()[index], before.gauges[index].limit)
    prove after.has_true_state(k, step)
    prove every i in 0..after.gauges.size { after.has_true_gauge(i, k, step, i < index + 1) } by {
      prove before.has_true_gauge(i, k, step, i < index)
      cases i == index
    }
  }
}

// A gauge whose alarm isn't raised has nothing to note.
proof fn quiet_keeps_truth(watch: Watch, block: Block, index: Int, step: Int) {
  require watch.is_true(step, index), watch.is_at(block, step), 0 <= index < watch.gauges.size
  require every k in 0..lanes { block.band(index, k).is_under(watch.gauges[index].alarm[k]) }

  claim watch.is_true(step, index + 1)
}

spec fn Watch.has_retired(self, before: Watch, block: Block, k: Int) -> Bool {
  require 0 <= k < lanes

  (not @rolling.has(k) or (before.rolling.has(k) and block.is_short_of_end(k)))
    and (not @failed.has(k) or before.failed.has(k) or block.is_past_end(k))
}

proof fn retiring_keeps_truth(before: Watch, after: Watch, block: Block, step: Int) {
  require before.is_true(step, before.gauges.size), 0 <= step <= block.last_step()
  require identical(after.blocks, before.blocks + [block]), identical(after.gauges, before.gauges)
  require after.over_limit == before.over_limit, after.near_limit == before.near_limit
  require every k in 0..lanes { after.has_retired(before, block, k) }

  claim after.is_true(block.last_step(), 0)

  prove every k in 0..lanes { after.is_true_of(k, block.last_step(), 0) }
}

spec fn are_parts_of(parts: [LoadParts], instants: [Instant]) -> Bool {
  parts.size == instants.size and every i, now in instants {
    every k in 0..lanes {
      identical(parts[i].downhill[k], F32(gravity) * sine(now.lean[k]))
        and identical(parts[i].swing[k], now.rate[k] * now.rate[k])
    }
  }
}

// It has followed its trials to the end of their run, or until none was rolling.
pub spec fn Watch.is_done(self, run: Run) -> Bool {
  @is_true(run.steps, @gauges.size) and (span(@blocks, run.steps + 1) or @rolling.is_empty())
}

spec fn Gauge.is_reset(self, was: Gauge, rolling: LaneSet, over_limit: LaneSet) -> Bool {
  identical(self, Gauge { ..was, alarm: @alarm })
    and every k in 0..lanes { not rolling.has(k) or @has_safe_alarm(k, over_limit.has(k)) }
}

proof fn resetting_keeps_truth(before: Watch, after: Watch, step: Int) {
  require before.is_true(step, before.gauges.size),
    identical(after, Watch { ..before, gauges: after.gauges })
  require after.gauges.size == before.gauges.size
  require every i, gauge in after.gauges {
    gauge.is_reset(before.gauges[i], after.rolling, after.over_limit)
  }

  claim after.is_true(step, after.gauges.size) and after.is_set_like(before)

  prove identical(after.limits(), before.limits())
}

proof fn stays_true(watch: Watch, step: Int, later: Int) {
  require watch.is_true(step, watch.gauges.size), step <= later

  claim watch.is_true(later, watch.gauges.size)
}

// Floors only rise.
pub spec fn Watch.began_under(self, k: Int, floors: [F32]) -> Bool {
  0 <= k < lanes and floors.size == @gauges.size and every i, gauge in @gauges {
    identical(gauge.first_floor[k], floors[i]) or gauge.first_floor[k] < floors[i]
  }
}

pub spec fn Finding.is_shown_by(self, track: Track, limits: [F32], run: Run) -> Bool {
  track.is_settled_by(@last_step, limits, run.steps)
    and if @grade is some(grade) { track.shows(grade, limits, run.steps) } else { true }
}

pub spec fn Finding.skips_nothing(self, run: Run) -> Bool {
  @last_step == run.steps and (@grade is none or @grade == :failing)
}
