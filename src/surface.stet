// The water that each lane meets, at a cost that hardly grows with the number of waves.
//
// It's sampled only every few steps, and a cubic spline gives the steps between. One Fourier
// transform makes a whole window of samples. A wave's frequency falls between the transform's bins,
// so it's spread over the nearest few by a Kaiser-Bessel kernel. The kernel tapers the window and
// the spline dulls short waves, both by known factors, which are divided out.
import math { pi, tau }
import ./encounter { Heading, WaveRow, fraction, sine_of_turns }
import ./fourier { Phasor, Slot, empty_slot }
import ./hull { Water }
import ./rows { Row, lanes, sine, zeros }

// The water is given out in blocks of this many spacings.
pub const block_spacings = 8
pub const max_spacing = 8

// The steps from one sample to the next.
pub type Spacing = Int where 2 <= it <= max_spacing

// The bins that a wave is spread over, and the kernel's shape. With these, the middle two thirds of
// a window have each wave to within about `wave_error` of its size.
const taps = 6
const kernel_shape = 12.35
pub const wave_error = 1e-4

// The bins below 0 that a slow wave can reach.
const margin = taps / 2

// A wave with more turns than this between samples is too short for them, and is left out.
const most_turns = 0.45

// What all transforms of one size have in common.
pub data Window {
  circle: List<Phasor>,
  samples: List<Sample>,  // the usable ones, in order of time
}

// Where a sample is in the transform's output, and the factor that undoes the kernel's taper.
pub data Sample { slot: u16, is_odd: Bool, scale: F32 }

// Returns the smallest window that lasts for a run, or the largest that suits the cache.
pub fn Window.new(steps: Int, spacing: Spacing) -> Window {
  needed = steps / spacing + 3 * block_spacings
  size = [128, 512].first_where(size => needed <= 2 * (size / 3)) else 2048
  samples = List.filled_by(2 * (size / 3), i => {
    time = i - size / 3
    n = time.floor_mod(size)
    root = (kernel_shape.powi(2) - (pi * F64(taps * time) / F64(size)).powi(2)).sqrt()
    Sample {
      slot: u16(margin + fourier.place_of(n / 2, size / 2)),
      is_odd: n % 2 == 1,
      scale: F32(root / (F64(taps) * root.sinh())),
    }
  })

  Window { circle: fourier.circle(size), samples }
}

// The train that a lane meets, and how.
pub data Passage { waves: [WaveRow], heading: Heading }

// How large each lane's water is, and the most that the spline and the waves left out can add to
// it.
pub data Accuracy { deviation: Water = Water {}, blur: Water = Water {} }

pub type Surface {
  pub readonly accuracy: Accuracy,
  spacing: Spacing,
  dt: F64,
  slots: List<Slot>,
  first: Int,  // the number of the window's first sample
}

pub fn Surface.new(window: Window, spacing: Spacing, dt: F64) -> Surface {
  slots = List.filled(margin + window.circle.size / 2, empty_slot)
  Surface { accuracy: Accuracy {}, spacing, dt, slots, first: 0 }
}

pub fn Surface.block_steps(self) -> Size { block_spacings * @spacing }

// Writes the water at each step of a block. A run asks for its blocks in order, and begins with
// block -1, which is before its start.
pub simd fn Surface.read_block(
  edit self,
  window: Window,
  passages: [Passage],
  block: Int,
  edit water: [Water],
) {
  require water.size >= @block_steps()

  // The spline reads one sample before each spacing, and one after it.
  first = block * block_spacings - 1
  if block == -1 or first + block_spacings + 3 > @first + window.samples.size {
    @fill_window(window, passages, first)
  }

  weights = spline_weights[@spacing]
  var slopes = [zeros; 4], weakenings = [zeros; 4]
  for i in 0..block_spacings + 3 {
    sample = window.samples[first - @first + i]
    (slot, at) = (@slots[sample.slot], if sample.is_odd { 2 * lanes } else { 0 })
    for j in 0..3 {
      for k in 0..lanes {
        (slopes[j][k], weakenings[j][k]) = (slopes[j + 1][k], weakenings[j + 1][k])
      }
    }

    for k in 0..lanes {
      weakenings[3][k] = sample.scale * slot[at + k]
      slopes[3][k] = sample.scale * slot[at + lanes + k]
    }

    if i < 3 { continue }
    for step in 0..@spacing {
      edit out = water[(i - 3) * @spacing + step]
      for k in 0..lanes {
        out.slope[k] = blend(weights[step], slopes, k)
        out.weakening[k] = blend(weights[step], weakenings, k)
      }
    }
  }
}

inline fn blend(weights: [F32; 4], samples: [Row; 4], k: Size) -> F32 {
  require k < lanes

  var sum = weights[0] * samples[0][k]
  for j in 1..4 { sum = weights[j].mul_add(samples[j][k], sum) }
  sum
}

// The cubic B-spline's weights, for each spacing and each step within it.
const spline_weights = all_spline_weights()

fn all_spline_weights() -> [[[F32; 4]; max_spacing]; max_spacing + 1] {
  var weights = [[[F32(0); 4]; max_spacing]; max_spacing + 1]
  for spacing in 1..=max_spacing {
    for step in 0..spacing {
      t = F32(step) / F32(spacing)
      u = 1.0 - t
      weights[spacing][step] = [
        u * u * u / 6.0,
        2.0 / 3.0 - t * t * (1.0 - t / 2.0),
        2.0 / 3.0 - u * u * (1.0 - u / 2.0),
        t * t * t / 6.0,
      ]
    }
  }

  weights
}

// Transforms the complex signal `weakening + i slope`, from sample number `first` on.
simd fn Surface.fill_window(edit self, window: Window, passages: [Passage], first: Int) {
  require passages.size <= lanes

  @first = first
  @accuracy = Accuracy {}
  @slots.fill(empty_slot)
  middle = F64(first + window.samples.size / 2)
  for lane, passage in passages {
    for waves in passage.waves { @spread(lane, waves, passage.heading, middle) }
    @accuracy.deviation.slope[lane] = (@accuracy.deviation.slope[lane] / 2.0).sqrt()
    @accuracy.deviation.weakening[lane] = (@accuracy.deviation.weakening[lane] / 2.0).sqrt()
  }

  @reflect_margin()
  split_by_parity(edit @slots[margin..], window.circle)
  fourier.transform(edit @slots[margin..], window.circle)
}

// Until it's split, a slot is a bin. It has four numbers for each lane in turn, which are the
// complex amplitudes that turn forward and backward at its frequency. So one short vector adds a
// wave's part.
inline fn Surface.spread(edit self, lane: Size, waves: WaveRow, heading: Heading, middle: F64) {
  require lane < lanes

  (interval, size) = (F64(@spacing) * @dt, F64(2 * (@slots.size - margin)))
  var bins = [i32(0); lanes], weights = [zeros; taps], parts = [zeros; 4], totals = [zeros; 4]
  for k in 0..lanes {
    (frequency, slope, weakening) = heading.meet(waves, k)
    turns = frequency * (interval / tau)
    is_kept = turns.abs() < most_turns
    kept_turns = if is_kept { turns.abs() } else { 0.0 }
    (gain, blur) = spline_effect(F32(kept_turns))
    totals[0][k] = slope * slope
    totals[1][k] = weakening * weakening
    totals[2][k] = slope.abs() * if is_kept { blur } else { 1.0 }
    totals[3][k] = weakening.abs() * if is_kept { blur } else { 1.0 }

    // A wave that she overtakes is the same as one of the opposite frequency, phase and slope.
    phase = fraction(turns.mul_add(middle, F64(waves.phase[k])))
    (cos, sin) =
      (sine_of_turns(phase + 0.25), sine_of_turns(if turns < 0.0 { -phase } else { phase }))
    (half, signed_slope) =
      (if is_kept { gain / 2.0 } else { 0.0 }, if turns < 0.0 { -slope } else { slope })
    (forward, backward) = (half * (weakening + signed_slope), half * (weakening - signed_slope))
    (parts[0][k], parts[1][k]) = (forward * cos, forward * sin)
    (parts[2][k], parts[3][k]) = (backward * cos, -backward * sin)

    below = (kept_turns * size).floor()
    bins[k] = i32(F32(below).to_int_clamped(0, 1 << 20))
    beyond = F32(kept_turns * size - below)
    for tap in 0..taps { weights[tap][k] = kernel(F32(tap + 1 - margin) - beyond) }
  }

  for k in 0..lanes {
    part = [parts[0][k], parts[1][k], parts[2][k], parts[3][k]]
    edit reached = @slots[Int(bins[k]) + 1..Int(bins[k]) + 1 + taps]
    for tap in 0..taps {
      var sum = [F32(0); 4]
      for j in 0..4 {
        sum[j] = weights[tap][k].mul_add(part[j], reached[tap][4 * lane + j])
      }

      for j in 0..4 { reached[tap][4 * lane + j] = sum[j] }
    }
  }

  @accuracy.deviation.slope[lane] += total(totals[0])
  @accuracy.deviation.weakening[lane] += total(totals[1])
  @accuracy.blur.slope[lane] += total(totals[2])
  @accuracy.blur.weakening[lane] += total(totals[3])
}

inline fn total(row: Row) -> F32 {
  var eights = [F32(0); 8]
  for j in 0..lanes / 8 {
    for k in 0..8 { eights[k] += row[8 * j + k] }
  }

  eights.sum()
}

// For a wave of so many turns between samples, returns the gain that makes up for the spline, and
// the size of the false shorter waves that the spline adds, as a share of the wave's.
inline fn spline_effect(turns: F32) -> (F32, F32) {
  angle = F32(pi) * turns + 1e-10
  (dulling, image) = (angle / sine(angle), turns / (1.0 - turns))
  (fourth_power(dulling), 2.2 * fourth_power(image) / (1.0 + 2.0 * turns))
}

inline fn fourth_power(x: F32) -> F32 { (x * x) * (x * x) }

// The Bessel function I0(shape * sqrt(y)), in powers of y, with the highest first.
const kernel_terms = 15
const kernel_series = bessel_series()

fn bessel_series() -> [F32; kernel_terms] {
  var series = [F32(0); kernel_terms], term = 1.0
  for power in 0..kernel_terms {
    series[kernel_terms - 1 - power] = F32(term)
    term *= (kernel_shape / (2.0 * F64(power + 1))).powi(2)
  }

  series
}

inline fn kernel(bins_away: F32) -> F32 {
  y = (bins_away * bins_away).mul_add(F32(-1.0 / F64(margin * margin)), 1.0)
  var sum = kernel_series[0]
  for i in 1..kernel_terms { sum = sum.mul_add(y, kernel_series[i]) }
  sum
}

// To turn forward at a negative frequency is to turn backward at the positive one.
fn Surface.reflect_margin(edit self) {
  for bin in 0..margin {
    for lane in 0..lanes {
      for j in 0..2 {
        (forward, backward) = (4 * lane + j, 4 * lane + 2 + j)
        @slots[margin + bin][forward] += replace(edit @slots[margin - bin][backward], 0.0)
        if bin > 0 {
          @slots[margin + bin][backward] += @slots[margin - bin][forward]
        }
      }
    }
  }
}

// Does the transform's first step, which makes the bins into slots of two transforms, one for the
// even samples and one for the odd. Backward in bin `size - i` is the same as forward in
// `size + i`.
simd fn split_by_parity(edit slots: [Slot], circle: [Phasor]) {
  require slots.size >= 2, circle.size == 2 * slots.size

  for i in 0..=slots.size / 2 {
    j = (slots.size - i) % slots.size
    (low, high) = (rows_of(slots[i]), rows_of(slots[j]))
    combine(edit slots[i], low, high, circle[i])
    combine(edit slots[j], high, low, circle[j])
  }
}

inline fn rows_of(bin: Slot) -> [Row; 4] {
  var rows = [zeros; 4]
  for j in 0..4 {
    for k in 0..lanes { rows[j][k] = bin[4 * k + j] }
  }

  rows
}

inline fn combine(edit slot: Slot, own: [Row; 4], mirror: [Row; 4], phasor: Phasor) {
  for k in 0..lanes {
    (slot[k], slot[lanes + k]) = (own[0][k] + mirror[2][k], own[1][k] + mirror[3][k])
    (slot[2 * lanes + k], slot[3 * lanes + k]) =
      phasor.turn(own[0][k] - mirror[2][k], own[1][k] - mirror[3][k])
  }
}
