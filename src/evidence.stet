// What a sketch has shown of a trial, in the terms that screen's claims use. None of it is built.
import ./encounter { Heading, WaveRow }
import ./hull { Hull, Place }
import ./rows { lanes, larger, sine }
import ./sea { gravity }
import ./sketch { Extremes, Instant }
import ./tally { Grade }

// What one call of Sketch.advance gave. A lane is trusted until it's retired or strays too far.
pub spec data Block {
  first_step: Int,
  instants: List<Instant>,
  extremes: Extremes,
  margins: Extremes,
  hull: Hull,
  is_trusted: List<Bool>,
}

pub spec fn Block.last_step(self) -> Int { @first_step + @instants.size - 1 }

// If the margins hold, the exact roll's peak over a block is from `low` to `high`. It's also no
// more than `ceiling`, which is looser but cheaper.
pub spec data Band { low: F32, high: F32, ceiling: F32 }

pub spec fn Band.is_under(self, level: F32) -> Bool { @high < level or @ceiling < level }

pub spec fn Band.may_reach(self, level: F32) -> Bool { @high >= level and not (@ceiling < level) }

// Gauge 0 is the tilt, and the rest are the loads on the cargo.
pub spec fn Block.band(self, gauge: Int, k: Int) -> Band {
  opaque

  if not (0 <= k < lanes) { return Band { low: 0.0, high: 0.0, ceiling: 0.0 } }
  (most, margins) = (@extremes, @margins)
  tilt = most.tilt[k] + margins.tilt[k]
  place = @hull.places.get(gauge - 1)
    else return Band { low: most.tilt[k] - margins.tilt[k], high: tilt, ceiling: tilt }
  (height, offset) = (place.height.abs(), place.offset.abs())
  swing = (most.rate[k] + margins.rate[k]) * (most.rate[k] + margins.rate[k])
  downhill = F32(gravity) * (most.lean[k] + margins.lean[k])
  peak = peak_load(place, @instants, k)
  margin = F32(gravity) * margins.lean[k]
    + height * margins.acceleration[k]
    + offset * (swing - most.rate[k] * most.rate[k])
  Band {
    low: peak - margin,
    high: peak + margin,
    ceiling: offset.mul_add(
      swing,
      height.mul_add(most.acceleration[k] + margins.acceleration[k], downhill),
    ),
  }
}

pub spec fn peak_load(place: Place, instants: [Instant], k: Int) -> F32 {
  require 0 <= k < lanes

  now = instants.last() else return 0.0
  load =
    place.load(F32(gravity) * sine(now.lean[k]), now.acceleration[k], now.rate[k] * now.rate[k])
  larger(peak_load(place, instants[..instants.size - 1], k), load)
}

pub spec fn Block.is_short_of_end(self, k: Int) -> Bool {
  @is_trusted.get(k) == true and @band(0, k).high < @hull.end
}

pub spec fn Block.is_past_end(self, k: Int) -> Bool {
  @is_trusted.get(k) == true and @band(0, k).low > @hull.end
}

// The blocks have each of the first `steps` steps, in order.
pub spec fn span(blocks: [Block], steps: Int) -> Bool {
  last = blocks.last() else return steps == 0
  last.last_step() + 1 == steps and span(blocks[..blocks.size - 1], last.first_step)
}

// One trial's sketch.
pub spec data Track { blocks: List<Block>, lane: Int }

pub spec fn Track.has_failed(self) -> Bool {
  any block in @blocks { block.is_past_end(@lane) }
}

pub spec fn Track.has_finished(self, last_step: Int) -> Bool {
  span(@blocks, last_step + 1) and every block in @blocks { block.is_short_of_end(@lane) }
}

pub spec fn Track.is_over_by(self, step: Int, limits: [F32]) -> Bool {
  any block in @blocks {
    block.last_step() <= step
      and any gauge, limit in limits { block.band(gauge, @lane).low > limit }
  }
}

pub spec fn Track.is_under_after(self, step: Int, limits: [F32]) -> Bool {
  every block in @blocks {
    block.last_step() <= step
      or every gauge, limit in limits { block.band(gauge, @lane).is_under(limit) }
  }
}

// Whatever the errors within the margins, a trial that ends at step `end` has this grade.
pub spec fn Track.shows(self, grade: Grade, limits: [F32], end: Int) -> Bool {
  opaque

  match grade {
    :calm => @has_finished(end) and @is_under_after(-1, limits)
    :rough => @has_finished(end) and @is_over_by(end, limits)
    :failing => @has_failed()
  }
}

// Nothing after this step can change its grade.
pub spec fn Track.is_settled_by(self, step: Int, limits: [F32], end: Int) -> Bool {
  opaque

  step == end
    or (step < end
      and @has_finished(end)
      and (@is_over_by(step, limits) or @is_under_after(step, limits)))
}

pub spec fn Track.may_reach_after(self, step: Int, gauge: Int, level: F32) -> Bool {
  any block in @blocks {
    block.last_step() > step and block.band(gauge, @lane).may_reach(level)
  }
}

// It surely gets this high, or else it fails, and then no peak of its course is shown.
pub spec fn Track.attains(self, gauge: Int, level: F32) -> Bool {
  @has_failed() or any block in @blocks {
    block.is_short_of_end(@lane) and block.band(gauge, @lane).low >= level
  }
}

// A sketch, with the waves and the heading that its lane was given.
pub spec data Evidence { track: Track, waves: List<WaveRow>, heading: Heading }
