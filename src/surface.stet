// The water that each lane meets, at a cost that hardly grows with the number of waves.
//
// It's sampled only every few steps, and a cubic spline gives the times between. One Fourier
// transform makes a whole window of samples, from the bins that spread.stet fills.
import math { tau }
import ./encounter { Heading, WaveRow }
import ./fourier { Complex, Part, Phasor, Slot, empty_slot }
import ./hull { Water }
import ./rows { Row, lanes, zeros }
import ./ship { Run }
import ./spread { Sampling, Spread, WaveSummary, most_turns, reach, wave_error }

const max_spacing = 8

// The water is given out in blocks that fit the fastest cache. This is how many spacings each has,
// by the spacing. None comes to more than `max_block_steps`.
const block_spacings = [0, 0, 16, 12, 8, 8, 6, 4, 4]
pub const max_block_steps = 40

// The steps from one sample to the next.
pub type Spacing = Int where 2 <= it <= max_spacing

// The lanes' oscillators wander from a true wave by up to this share in each step, from rounding.
const step_error = 1e-9

// The gap between 32-bit numbers just under 1.
const rounding = 6e-8

// How far an oscillator may wander in a run, as a share of its wave. If she nearly keeps pace with
// the wave, each half step turns it by only a few roundings, and their errors no longer cancel.
fn wander(run: Run, frequency: F64) -> F64 {
  roundings = frequency * run.step_seconds() / 2.0 / rounding
  step_error * F64(run.steps) + min(rounding * F64(run.steps), 1.0 / (roundings * roundings))
}

// What all transforms of one size have in common.
data Window {
  circle: List<Phasor>,
  samples: List<Sample>,  // the usable ones, in order of time
}

// Where a sample is in the transform's output, and the factor that undoes the kernel's taper.
data Sample { slot: u16, is_odd: Bool, scale: F32 }

// Returns the smallest transform that lasts for a run, or the largest that suits the cache.
fn window_size(steps: Int, spacing: Spacing) -> Size {
  [128, 512].first_where(size => window_count(steps, spacing, size) == 1) else 2048
}

fn window_count(steps: Int, spacing: Spacing, size: Size) -> Int {
  blocks = (2 * (size / 3) - 3) / block_spacings[spacing]
  (steps + 1).ceil_div(blocks * block_spacings[spacing] * spacing)
}

fn Window.new(steps: Int, spacing: Spacing) -> Window {
  size = window_size(steps, spacing)
  samples = List.filled_by(2 * (size / 3), i => {
    time = i - size / 3
    n = time.floor_mod(size)
    Sample {
      slot: u16(reach + fourier.place_of(n / 2, size / 2)),
      is_odd: n % 2 == 1,
      scale: F32(spread.untapering(F64(time) / F64(size))),
    }
  })

  Window { circle: fourier.circle(size), samples }
}

// The train that a lane meets, and how.
pub data Passage { waves: [WaveRow], heading: Heading }

// A wider spacing needs fewer transforms, but its blur leaves more trials in doubt. This balances
// the two, and only affects speed.
const most_blur: F32 = 0.05

// in radians, which sets how much the weakening counts beside the slope
const usual_tilt: F32 = 0.03

// Returns a spacing that suits these passages, and others like them.
pub fn choose_spacing(passages: [Passage], run: Run) -> Spacing {
  var spacing: Spacing = max_spacing
  while spacing > 2 {
    size = window_size(run.steps, spacing)
    is_free = window_count(run.steps, spacing - 1, size) == window_count(run.steps, spacing, size)
    if not is_free and blur_share(passages, spacing, run) <= most_blur { break }
    spacing -= 1
  }

  spacing
}

fn blur_share(passages: [Passage], spacing: Spacing, run: Run) -> F32 {
  sampling = Sampling { size: 1.0, spacing: F64(spacing), dt: run.step_seconds(), middle: 0.0 }
  var spread_row = Spread {}, summary = WaveSummary {}
  for passage in passages {
    for waves in passage.waves {
      spread_row.set(waves, passage.heading, sampling, edit summary)
    }
  }

  WaveSummary { squares, blur, .. } = summary
  variance = (total(squares.slope) + usual_tilt * usual_tilt * total(squares.weakening)) / 2.0
  (total(blur.slope) + usual_tilt * total(blur.weakening)) / (variance * F32(passages.size)).sqrt()
}

// How far the water may be from that in lanes.stet.
pub data Accuracy {
  deviation: Water = Water {},  // the standard deviation of the water itself
  share: Row = zeros,           // the error in each wave, as a share of it
  blur: Water = Water {},       // the most that the spline and the waves left out can add
  impulse: Water = Water {},    // the blur's integral at the start, if that's to average 0
  blur_time: F32,               // all of the blur turns by a radian in less than this
}

pub type Surface {
  pub readonly run: Run,
  pub readonly accuracy: Accuracy,  // of the latest window, so it isn't set until a block is read
  spacing: Spacing,
  window: Window,
  slots: List<Slot>,
  first: Int,  // the number of the window's first sample
}

pub fn Surface.new(spacing: Spacing, run: Run) -> Surface {
  window = Window.new(run.steps, spacing)
  accuracy = Accuracy { blur_time: F32(F64(spacing) * run.step_seconds() / (tau * most_turns)) }
  slots = List.filled(reach + window.circle.size / 2, empty_slot)
  Surface { run, accuracy, spacing, window, slots, first: 0 }
}

pub fn Surface.block_steps(self) -> Size {
  claim 0 < result <= max_block_steps

  block_spacings[@spacing] * @spacing
}

// Writes the water at each half step of a block, including both its ends. A run has to ask for its
// blocks in order, from 0. This also fills in `accuracy`.
pub fn Surface.read_block(edit self, passages: [Passage], block: Int, edit water: [Water]) {
  require water.size > 2 * @block_steps()

  // The spline reads one sample before each spacing, and one after it.
  count = block_spacings[@spacing]
  first = block * count - 1
  if block == 0 or first + count + 3 > @first + @window.samples.size {
    @fill_window(passages, first)
  }

  @interpolate(@window.samples[first - @first..][..count + 3], edit water)
}

simd fn Surface.interpolate(self, samples: [Sample], edit water: [Water]) {
  weights = spline_weights[@spacing][..2 * @spacing]
  var a = @sample(samples[0]), b = @sample(samples[1]), c = @sample(samples[2])
  for i in 0..samples.size - 3 {
    d = @sample(samples[i + 3])
    for half, weight in weights {
      edit out = water[2 * i * @spacing + half]
      for k in 0..lanes {
        out.weakening[k] = blend(weight, a.re[k], b.re[k], c.re[k], d.re[k])
        out.slope[k] = blend(weight, a.im[k], b.im[k], c.im[k], d.im[k])
      }
    }

    for k in 0..lanes {
      (a.re[k], b.re[k], c.re[k]) = (b.re[k], c.re[k], d.re[k])
      (a.im[k], b.im[k], c.im[k]) = (b.im[k], c.im[k], d.im[k])
    }
  }

  edit last = water[2 * @block_steps()]
  for k in 0..lanes {
    last.weakening[k] = blend(weights[0], a.re[k], b.re[k], c.re[k], 0.0)
    last.slope[k] = blend(weights[0], a.im[k], b.im[k], c.im[k], 0.0)
  }
}

inline fn Surface.sample(self, sample: Sample) -> Complex {
  tapered = fourier.load(@slots[sample.slot], Int(sample.is_odd))
  var re = zeros, im = zeros
  for k in 0..lanes {
    (re[k], im[k]) = (sample.scale * tapered.re[k], sample.scale * tapered.im[k])
  }

  Complex { re, im }
}

inline fn blend(weight: [F32; 4], a: F32, b: F32, c: F32, d: F32) -> F32 {
  weight[3].mul_add(d, weight[2].mul_add(c, weight[1].mul_add(b, weight[0] * a)))
}

// The cubic B-spline's weights, for each spacing and each half step within it.
const spline_weights = all_spline_weights()

fn all_spline_weights() -> [[[F32; 4]; 2 * max_spacing]; max_spacing + 1] {
  var weights = [[[F32(0); 4]; 2 * max_spacing]; max_spacing + 1]
  for spacing in 1..=max_spacing {
    for half in 0..2 * spacing {
      t = F32(half) / F32(2 * spacing)
      u = 1.0 - t
      weights[spacing][half] = [
        u * u * u / 6.0,
        2.0 / 3.0 - t * t * (1.0 - t / 2.0),
        2.0 / 3.0 - u * u * (1.0 - u / 2.0),
        t * t * t / 6.0,
      ]
    }
  }

  weights
}

// Makes the samples from number `first` on.
fn Surface.fill_window(edit self, passages: [Passage], first: Int) {
  require passages.size <= lanes

  @first = first
  clear(edit @slots)

  sampling = Sampling {
    size: F64(@window.circle.size),
    spacing: F64(@spacing),
    dt: @run.step_seconds(),
    middle: F64(first + @window.samples.size / 2),
  }

  time_unit = F32(sampling.spacing * sampling.dt / tau)
  var spread_row = Spread {}
  for lane, passage in passages {
    var summary = WaveSummary {}
    for waves in passage.waves {
      spread_row.set(waves, passage.heading, sampling, edit summary)
      spread_row.add_to(edit @slots, lane)
    }

    slowest = summary.slowest.min() else panic("a row has lanes")
    @accuracy.share[lane] = F32(wave_error + wander(@run, F64(slowest)))
    @accuracy.deviation.slope[lane] = (total(summary.squares.slope) / 2.0).sqrt()
    @accuracy.deviation.weakening[lane] = (total(summary.squares.weakening) / 2.0).sqrt()
    @accuracy.blur.slope[lane] = total(summary.blur.slope)
    @accuracy.blur.weakening[lane] = total(summary.blur.weakening)
    @accuracy.impulse.slope[lane] = time_unit * total(summary.impulse.slope)
    @accuracy.impulse.weakening[lane] = time_unit * total(summary.impulse.weakening)
  }

  @reflect_negative_bins()
  split_by_parity(edit @slots[reach..], @window.circle)
  fourier.transform(edit @slots[reach..], @window.circle)
}

simd fn clear(edit slots: [Slot]) {
  for edit slot in slots {
    for part in 0..2 {
      fourier.store(edit slot, part, Complex { re: zeros, im: zeros })
    }
  }
}

inline fn total(row: Row) -> F32 {
  var eights = [F32(0); 8]
  for j in 0..lanes / 8 {
    for k in 0..8 { eights[k] += row[8 * j + k] }
  }

  eights.sum()
}

// To turn forward at a negative frequency is to turn backward at the positive one.
fn Surface.reflect_negative_bins(edit self) {
  for bin in 0..reach {
    for lane in 0..lanes {
      for j in 0..2 {
        (forward, backward) = (4 * lane + j, 4 * lane + 2 + j)
        @slots[reach + bin][forward] += replace(edit @slots[reach - bin][backward], 0.0)
        if bin > 0 {
          @slots[reach + bin][backward] += @slots[reach - bin][forward]
        }
      }
    }
  }
}

// Does the transform's first step, which makes the bins into slots of two transforms, one for the
// even samples and one for the odd. Backward in bin `size - i` is the same as forward in
// `size + i`.
simd fn split_by_parity(edit slots: [Slot], circle: [Phasor]) {
  require slots.size >= 2, circle.size == 2 * slots.size

  for i in 0..=slots.size / 2 {
    j = (slots.size - i) % slots.size
    (low_forward, low_backward) = (amplitudes(slots[i], 0), amplitudes(slots[i], 1))
    (high_forward, high_backward) = (amplitudes(slots[j], 0), amplitudes(slots[j], 1))
    combine(edit slots[i], low_forward, high_backward, circle[i])
    combine(edit slots[j], high_forward, low_backward, circle[j])
  }
}

inline fn amplitudes(bin: Slot, part: Part) -> Complex {
  var re = zeros, im = zeros
  for k in 0..lanes { re[k] = bin[4 * k + 2 * part] }
  for k in 0..lanes { im[k] = bin[4 * k + 2 * part + 1] }
  Complex { re, im }
}

inline fn combine(edit slot: Slot, forward: Complex, backward: Complex, phasor: Phasor) {
  fourier.store(edit slot, 0, forward.plus(backward))
  fourier.store(edit slot, 1, forward.minus(backward).turned(phasor))
}
