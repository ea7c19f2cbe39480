// Spreads waves over the bins of a Fourier transform. A wave's frequency falls between two bins, so
// it's shared among the nearest few by a Kaiser-Bessel kernel, which only tapers it in time.
import math { pi, tau }
import ./encounter { Heading, WaveRow, fraction, sine_of_turns }
import ./fourier { Slot }
import ./hull { Water }
import ./rows { Row, lanes, sine, zeros }

// The bins that a wave is spread over, and the kernel's shape. With these, the middle two thirds of
// a transform's samples have each wave to within about `wave_error` of its size.
const taps = 8
const kernel_shape = 16.6
pub const wave_error = 5e-6

// A wave is spread this many bins to either side. So a list of bins begins this far below a
// frequency of 0, since a slow wave reaches past it.
pub const reach = taps / 2

// A wave with this many turns between samples is too short for them, and is left out.
pub const most_turns = 0.45

// A transform of `size` samples, `spacing` steps apart, whose sample 0 is number `middle` of the
// run.
pub data Sampling { size: F64, spacing: F64, dt: F64, middle: F64 }

// What a row of waves adds to the bins.
pub data Spread {
  first_bins: [i32; lanes] = [0; lanes],
  weights: [Row; taps] = [zeros; taps],

  // Four numbers for each wave, which are the complex amplitudes that turn forward and backward.
  amplitudes: [F32; 4 * lanes] = [0.0; 4 * lanes],
}

// For each place in a row, what's known of the waves that have been there. All but `slowest` are
// sums. `impulse` is the integral of the blur at the run's start, with time measured so that one
// spacing is 2 pi.
pub data WaveSummary {
  squares: Water = Water {},
  blur: Water = Water {},
  impulse: Water = Water {},
  slowest: Row = [F32.infinity(); lanes],  // the least frequency that she meets any of them at
}

// The signal is the complex number `weakening + i slope`.
pub simd fn Spread.set(
  edit self,
  waves: WaveRow,
  heading: Heading,
  sampling: Sampling,
  edit summary: WaveSummary,
) {
  Sampling { size, spacing, dt, middle } = sampling
  var forward = zeros, backward = zeros, cos = zeros, sin = zeros, offset = zeros
  for k in 0..lanes {
    (frequency, slope, weakening) = heading.meet(waves, k)
    turns = as_rounded(frequency * (dt / 4.0)) * (4.0 * spacing / tau)
    is_kept = turns.abs() < most_turns
    kept_turns = if is_kept { turns.abs() } else { 0.0 }
    (gain, images, image_time) = spline_effect(F32(kept_turns))
    (half, blur) = (if is_kept { gain / 2.0 } else { 0.0 }, if is_kept { images } else { 1.0 })
    summary.squares.slope[k] += slope * slope
    summary.squares.weakening[k] += weakening * weakening
    summary.blur.slope[k] += slope.abs() * blur
    summary.blur.weakening[k] += weakening.abs() * blur
    is_slowest = (waves.amplitude[k] > 0.0) & (F32(frequency).abs() < summary.slowest[k])
    summary.slowest[k] = if is_slowest { F32(frequency).abs() } else { summary.slowest[k] }

    // A wave that she overtakes is the same as one of the opposite frequency, phase and slope.
    sign: F32 = if turns < 0.0 { -1.0 } else { 1.0 }
    time = if is_kept { sign * image_time } else { -1.0 / F32(turns) }
    summary.impulse.slope[k] -= slope * time * waves.phase_cos[k]
    summary.impulse.weakening[k] += weakening * time * waves.phase_sin[k]
    phase = fraction(turns.mul_add(middle, F64(waves.phase[k])))
    (cos[k], sin[k]) = (sine_of_turns(phase + 0.25), sine_of_turns(sign * phase))
    (forward[k], backward[k]) =
      (half * (weakening + sign * slope), half * (weakening - sign * slope))

    below = (kept_turns * size).floor()
    @first_bins[k] = i32(F32(below).to_int_clamped(0, 1 << 20) + 1)
    offset[k] = F32(kept_turns * size - below) - 0.5
  }

  for tap in 0..taps {
    for k in 0..lanes { @weights[tap][k] = kernel(tap, offset[k]) }
  }

  for k in 0..lanes {
    @amplitudes[4 * k] = forward[k] * cos[k]
    @amplitudes[4 * k + 1] = forward[k] * sin[k]
    @amplitudes[4 * k + 2] = backward[k] * cos[k]
    @amplitudes[4 * k + 3] = -backward[k] * sin[k]
  }
}

// A bin has the four numbers of each lane in turn, so one short vector adds a wave's part.
pub simd fn Spread.add_to(self, edit bins: [Slot], lane: Size) {
  require lane < lanes

  for k in 0..lanes {
    edit reached = bins[Int(@first_bins[k])..][..taps]
    var amplitude = [F32(0); 4]
    for j in 0..4 { amplitude[j] = @amplitudes[4 * k + j] }
    for tap in 0..taps {
      var sum = [F32(0); 4]
      for j in 0..4 {
        sum[j] = @weights[tap][k].mul_add(amplitude[j], reached[tap][4 * lane + j])
      }

      for j in 0..4 { reached[tap][4 * lane + j] = sum[j] }
    }
  }
}

// The factor that undoes the kernel's taper, at a time that's a share of the transform's length.
pub fn untapering(time: F64) -> F64 {
  root = (kernel_shape.powi(2) - (pi * F64(taps) * time).powi(2)).sqrt()
  root / (F64(taps) * root.sinh())
}

const sine_series = [
  -1.0 / 39_916_800.0,
  1.0 / 362_880.0,
  -1.0 / 5040.0,
  1.0 / 120.0,
  -1.0 / 6.0,
  1.0,
]

// An oscillator in lanes.stet holds the sine of its angle in a quarter of a step, rounded to 32
// bits. This returns the angle that it then really turns by, so that the two don't drift apart.
inline fn as_rounded(angle: F64) -> F64 {
  square = angle * angle
  var series = sine_series[0]
  for i in 1..6 { series = series.mul_add(square, sine_series[i]) }
  exact = angle * series
  (F64(F32(exact)) - exact).mul_add(square.mul_add(0.5, 1.0), angle)
}

// The spline dulls a wave of so many turns between samples, and adds false images of it at that
// frequency plus each whole number. This returns the gain that makes up for the dulling, the sum of
// the images' sizes as a share of the wave's, and the sum of each size over its frequency.
inline fn spline_effect(turns: F32) -> (F32, F32, F32) {
  angle = F32(pi) * turns + 1e-10
  (below, above) = (1.0 / (turns - 1.0), 1.0 / (turns + 1.0))
  (lower, upper) = (fourth_power(turns * below), fourth_power(turns * above))

  // The further images add up to under a tenth of the nearest two.
  (fourth_power(angle / sine(angle)), 1.1 * (lower + upper), lower * below + upper * above)
}

inline fn fourth_power(x: F32) -> F32 { (x * x) * (x * x) }

// Between two bins, the kernel is as good as a short polynomial.
const kernel_terms = 7
const kernel_polynomials = fit_kernel()

// `offset` is how far the wave is past the middle of its two bins.
inline fn kernel(tap: Size, offset: F32) -> F32 {
  require tap < taps

  var sum = kernel_polynomials[tap][kernel_terms - 1]
  for power in reverse 0..kernel_terms - 1 {
    sum = sum.mul_add(offset, kernel_polynomials[tap][power])
  }

  sum
}

// The Bessel function I0 of `kernel_shape * sqrt(1 - (bins_away / reach)²)`.
fn exact_kernel(bins_away: F64) -> F64 {
  quarter_square = kernel_shape.powi(2) / 4.0 * (1.0 - (bins_away / F64(reach)).powi(2))
  var sum = 0.0, term = 1.0
  for n in 1..40 {
    sum += term
    term *= quarter_square / F64(n * n)
  }

  sum
}

// Lagrange's polynomial through Chebyshev's points, for each tap, with the lowest power first.
fn fit_kernel() -> [[F32; kernel_terms]; taps] {
  points = List.filled_by(kernel_terms, i => (pi * (F64(i) + 0.5) / F64(kernel_terms)).cos() / 2.0)
  var fits = [[F32(0); kernel_terms]; taps]
  for tap, edit fit in fits {
    var sum = [0.0; kernel_terms]
    for point in points {
      var basis = [0.0; kernel_terms]
      basis[0] = exact_kernel(F64(tap - reach) + 0.5 - point)
      for other in points.filter(other => other != point) {
        for power in reverse 0..kernel_terms {
          lower = if power > 0 { basis[power - 1] } else { 0.0 }
          basis[power] = (lower - other * basis[power]) / (point - other)
        }
      }

      for power, term in basis { sum[power] += term }
    }

    for power, term in sum { fit[power] = F32(term) }
  }

  fits
}
