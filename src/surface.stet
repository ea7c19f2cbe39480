// The water that each lane meets, at a cost that hardly grows with the number of waves.
//
// It's sampled only every few steps, and a cubic spline gives the steps between. One Fourier
// transform makes a whole window of samples. A wave's frequency falls between the transform's bins,
// so it's spread over the nearest few by a Kaiser-Bessel kernel. The kernel tapers the window and
// the spline dulls short waves, both by known factors, which are divided out.
import hint
import math { pi, tau }
import ./encounter { Heading, WaveRow, fraction, sine_of_turns }
import ./fourier { Complex, Part, Phasor, Slot, empty_slot }
import ./hull { Water }
import ./rows { Row, lanes, sine, zeros }
import ./ship { Run }

// The water is given out in blocks of this many spacings.
pub const block_spacings = 4
pub const max_spacing = 8

// The steps from one sample to the next.
pub type Spacing = Int where 2 <= it <= max_spacing

// The bins that a wave is spread over, and the kernel's shape. With these, the middle two thirds of
// a window have each wave to within about `wave_error` of its size.
const taps = 8
const kernel_shape = 16.6
const wave_error = 5e-6

// The lanes' oscillators wander from a true wave by up to this share in each step, from rounding.
const step_error = 1e-9

// The bins below 0 that a slow wave can reach.
const margin = taps / 2

// A wave with more turns than this between samples is too short for them, and is left out.
const most_turns = 0.45

// What all transforms of one size have in common.
pub data Window {
  circle: List<Phasor>,
  samples: List<Sample>,  // the usable ones, in order of time
}

// Where a sample is in the transform's output, and the factor that undoes the kernel's taper.
pub data Sample { slot: u16, is_odd: Bool, scale: F32 }

// Returns the smallest window that lasts for a run, or the largest that suits the cache.
pub fn Window.new(steps: Int, spacing: Spacing) -> Window {
  needed = steps / spacing + 2 * block_spacings
  size = [128, 512].first_where(size => needed <= 2 * (size / 3)) else 2048
  samples = List.filled_by(2 * (size / 3), i => {
    time = i - size / 3
    n = time.floor_mod(size)
    root = (kernel_shape.powi(2) - (pi * F64(taps * time) / F64(size)).powi(2)).sqrt()
    Sample {
      slot: u16(margin + fourier.place_of(n / 2, size / 2)),
      is_odd: n % 2 == 1,
      scale: F32(root / (F64(taps) * root.sinh())),
    }
  })

  Window { circle: fourier.circle(size), samples }
}

// The train that a lane meets, and how.
pub data Passage { waves: [WaveRow], heading: Heading }

// How far the water may be from that in lanes.stet.
pub data Accuracy {
  deviation: Water = Water {},  // the standard deviation of the water itself
  share: F32,                   // the error in each wave, as a share of it
  blur: Water = Water {},       // the most that the spline and the waves left out can add
  blur_time: F32,               // all of the blur turns by a radian in less than this
}

pub type Surface {
  pub readonly accuracy: Accuracy,
  spacing: Spacing,
  dt: F64,
  slots: List<Slot>,
  first: Int,  // the number of the window's first sample
}

pub fn Surface.new(window: Window, spacing: Spacing, run: Run) -> Surface {
  dt = run.step_seconds()
  accuracy = Accuracy {
    share: F32(wave_error + step_error * F64(run.steps)),
    blur_time: F32(F64(spacing) * dt / (tau * most_turns)),
  }

  slots = List.filled(margin + window.circle.size / 2, empty_slot)
  Surface { accuracy, spacing, dt, slots, first: 0 }
}

pub fn Surface.block_steps(self) -> Size { block_spacings * @spacing }

// Writes the water at each half step of a block, including both its ends. A run has to ask for its
// blocks in order, from 0.
pub simd fn Surface.read_block(
  edit self,
  window: Window,
  passages: [Passage],
  block: Int,
  edit water: [Water],
) {
  require water.size > 2 * @block_steps()

  hint.no_inline()

  // The spline reads one sample before each spacing, and one after it.
  first = block * block_spacings - 1
  if block == 0 or first + block_spacings + 3 > @first + window.samples.size {
    @fill_window(window, passages, first)
  }

  weights = spline_weights[@spacing][..2 * @spacing]
  samples = window.samples[first - @first..][..block_spacings + 3]
  var a = @sample(samples[0]), b = @sample(samples[1]), c = @sample(samples[2])
  for i in 0..block_spacings {
    d = @sample(samples[i + 3])
    for half, weight in weights {
      edit out = water[2 * i * @spacing + half]
      for k in 0..lanes {
        out.weakening[k] = blend(weight, a.re[k], b.re[k], c.re[k], d.re[k])
        out.slope[k] = blend(weight, a.im[k], b.im[k], c.im[k], d.im[k])
      }
    }

    for k in 0..lanes {
      (a.re[k], b.re[k], c.re[k]) = (b.re[k], c.re[k], d.re[k])
      (a.im[k], b.im[k], c.im[k]) = (b.im[k], c.im[k], d.im[k])
    }
  }

  edit last = water[2 * @block_steps()]
  for k in 0..lanes {
    last.weakening[k] = blend(weights[0], a.re[k], b.re[k], c.re[k], 0.0)
    last.slope[k] = blend(weights[0], a.im[k], b.im[k], c.im[k], 0.0)
  }
}

inline fn Surface.sample(self, sample: Sample) -> Complex {
  tapered = fourier.load(@slots[sample.slot], Int(sample.is_odd))
  var re = zeros, im = zeros
  for k in 0..lanes {
    (re[k], im[k]) = (sample.scale * tapered.re[k], sample.scale * tapered.im[k])
  }

  Complex { re, im }
}

inline fn blend(weight: [F32; 4], a: F32, b: F32, c: F32, d: F32) -> F32 {
  weight[3].mul_add(d, weight[2].mul_add(c, weight[1].mul_add(b, weight[0] * a)))
}

// The cubic B-spline's weights, for each spacing and each half step within it.
const spline_weights = all_spline_weights()

fn all_spline_weights() -> [[[F32; 4]; 2 * max_spacing]; max_spacing + 1] {
  var weights = [[[F32(0); 4]; 2 * max_spacing]; max_spacing + 1]
  for spacing in 1..=max_spacing {
    for half in 0..2 * spacing {
      t = F32(half) / F32(2 * spacing)
      u = 1.0 - t
      weights[spacing][half] = [
        u * u * u / 6.0,
        2.0 / 3.0 - t * t * (1.0 - t / 2.0),
        2.0 / 3.0 - u * u * (1.0 - u / 2.0),
        t * t * t / 6.0,
      ]
    }
  }

  weights
}

// Transforms the complex signal `weakening + i slope`, from sample number `first` on.
simd fn Surface.fill_window(edit self, window: Window, passages: [Passage], first: Int) {
  require passages.size <= lanes

  hint.no_inline()
  @first = first
  (@accuracy.deviation, @accuracy.blur) = (Water {}, Water {})
  @slots.fill(empty_slot)
  middle = F64(first + window.samples.size / 2)
  for lane, passage in passages {
    for waves in passage.waves { @spread(lane, waves, passage.heading, middle) }
    @accuracy.deviation.slope[lane] = (@accuracy.deviation.slope[lane] / 2.0).sqrt()
    @accuracy.deviation.weakening[lane] = (@accuracy.deviation.weakening[lane] / 2.0).sqrt()
  }

  @reflect_margin()
  split_by_parity(edit @slots[margin..], window.circle)
  fourier.transform(edit @slots[margin..], window.circle)
}

// Until it's split, a slot is a bin. It has four numbers for each lane in turn, which are the
// complex amplitudes that turn forward and backward at its frequency. So one short vector adds a
// wave's part.
inline fn Surface.spread(edit self, lane: Size, waves: WaveRow, heading: Heading, middle: F64) {
  require lane < lanes

  size = F64(2 * (@slots.size - margin))
  var beyond = zeros
  var bins = [i32(0); lanes], weights = [zeros; taps], parts = [zeros; 4], totals = [zeros; 4]
  for k in 0..lanes {
    (frequency, slope, weakening) = heading.meet(waves, k)
    turns = as_rounded(frequency * (@dt / 4.0)) * (4.0 * F64(@spacing) / tau)
    is_kept = turns.abs() < most_turns
    kept_turns = if is_kept { turns.abs() } else { 0.0 }
    (gain, blur) = spline_effect(F32(kept_turns))
    totals[0][k] = slope * slope
    totals[1][k] = weakening * weakening
    totals[2][k] = slope.abs() * if is_kept { blur } else { 1.0 }
    totals[3][k] = weakening.abs() * if is_kept { blur } else { 1.0 }

    // A wave that she overtakes is the same as one of the opposite frequency, phase and slope.
    phase = fraction(turns.mul_add(middle, F64(waves.phase[k])))
    (cos, sin) =
      (sine_of_turns(phase + 0.25), sine_of_turns(if turns < 0.0 { -phase } else { phase }))
    (half, signed_slope) =
      (if is_kept { gain / 2.0 } else { 0.0 }, if turns < 0.0 { -slope } else { slope })
    (forward, backward) = (half * (weakening + signed_slope), half * (weakening - signed_slope))
    (parts[0][k], parts[1][k]) = (forward * cos, forward * sin)
    (parts[2][k], parts[3][k]) = (backward * cos, -backward * sin)

    below = (kept_turns * size).floor()
    bins[k] = i32(F32(below).to_int_clamped(0, 1 << 20))
    beyond[k] = F32(kept_turns * size - below)
  }

  for tap in 0..taps { weights[tap] = kernel(tap, beyond) }

  for k in 0..lanes {
    part = [parts[0][k], parts[1][k], parts[2][k], parts[3][k]]
    edit reached = @slots[Int(bins[k]) + 1..Int(bins[k]) + 1 + taps]
    for tap in 0..taps {
      var sum = [F32(0); 4]
      for j in 0..4 {
        sum[j] = weights[tap][k].mul_add(part[j], reached[tap][4 * lane + j])
      }

      for j in 0..4 { reached[tap][4 * lane + j] = sum[j] }
    }
  }

  @accuracy.deviation.slope[lane] += total(totals[0])
  @accuracy.deviation.weakening[lane] += total(totals[1])
  @accuracy.blur.slope[lane] += total(totals[2])
  @accuracy.blur.weakening[lane] += total(totals[3])
}

const sine_series = [
  -1.0 / 39_916_800.0,
  1.0 / 362_880.0,
  -1.0 / 5040.0,
  1.0 / 120.0,
  -1.0 / 6.0,
  1.0,
]

// An oscillator in lanes.stet holds the sine of its angle in a quarter of a step, rounded to 32
// bits. This returns the angle that it then really turns by, so that the two don't drift apart.
inline fn as_rounded(angle: F64) -> F64 {
  square = angle * angle
  var series = sine_series[0]
  for i in 1..6 { series = series.mul_add(square, sine_series[i]) }
  exact = angle * series
  (F64(F32(exact)) - exact).mul_add(square.mul_add(0.5, 1.0), angle)
}

inline fn total(row: Row) -> F32 {
  var eights = [F32(0); 8]
  for j in 0..lanes / 8 {
    for k in 0..8 { eights[k] += row[8 * j + k] }
  }

  eights.sum()
}

// For a wave of so many turns between samples, returns the gain that makes up for the spline, and
// the size of the false shorter waves that the spline adds, as a share of the wave's.
inline fn spline_effect(turns: F32) -> (F32, F32) {
  angle = F32(pi) * turns + 1e-10
  (dulling, image) = (angle / sine(angle), turns / (1.0 - turns))
  (fourth_power(dulling), 2.2 * fourth_power(image) / (1.0 + 2.0 * turns))
}

inline fn fourth_power(x: F32) -> F32 { (x * x) * (x * x) }

// The Bessel function I0(shape * sqrt(y)), in powers of y, with the highest first.
const kernel_terms = 19
const kernel_series = bessel_series()

fn bessel_series() -> [F32; kernel_terms] {
  var series = [F32(0); kernel_terms], term = 1.0
  for power in 0..kernel_terms {
    series[kernel_terms - 1 - power] = F32(term)
    term *= (kernel_shape / (2.0 * F64(power + 1))).powi(2)
  }

  series
}

inline fn kernel(tap: Int, beyond: Row) -> Row {
  var y = zeros
  for k in 0..lanes {
    away = F32(tap + 1 - margin) - beyond[k]
    y[k] = (away * away).mul_add(F32(-1.0 / F64(margin * margin)), 1.0)
  }

  var sum = zeros
  for term in kernel_series {
    for k in 0..lanes { sum[k] = sum[k].mul_add(y[k], term) }
  }

  sum
}

// To turn forward at a negative frequency is to turn backward at the positive one.
fn Surface.reflect_margin(edit self) {
  for bin in 0..margin {
    for lane in 0..lanes {
      for j in 0..2 {
        (forward, backward) = (4 * lane + j, 4 * lane + 2 + j)
        @slots[margin + bin][forward] += replace(edit @slots[margin - bin][backward], 0.0)
        if bin > 0 {
          @slots[margin + bin][backward] += @slots[margin - bin][forward]
        }
      }
    }
  }
}

// Does the transform's first step, which makes the bins into slots of two transforms, one for the
// even samples and one for the odd. Backward in bin `size - i` is the same as forward in
// `size + i`.
simd fn split_by_parity(edit slots: [Slot], circle: [Phasor]) {
  require slots.size >= 2, circle.size == 2 * slots.size

  hint.no_inline()
  for i in 0..=slots.size / 2 {
    j = (slots.size - i) % slots.size
    (low_forward, low_backward) = (amplitudes(slots[i], 0), amplitudes(slots[i], 1))
    (high_forward, high_backward) = (amplitudes(slots[j], 0), amplitudes(slots[j], 1))
    combine(edit slots[i], low_forward, high_backward, circle[i])
    combine(edit slots[j], high_forward, low_backward, circle[j])
  }
}

inline fn amplitudes(bin: Slot, part: Part) -> Complex {
  var re = zeros, im = zeros
  for k in 0..lanes { re[k] = bin[4 * k + 2 * part] }
  for k in 0..lanes { im[k] = bin[4 * k + 2 * part + 1] }
  Complex { re, im }
}

inline fn combine(edit slot: Slot, forward: Complex, backward: Complex, phasor: Phasor) {
  fourier.store(edit slot, 0, forward.plus(backward))
  fourier.store(edit slot, 1, forward.minus(backward).turned(phasor))
}
