// Random wave trains. Each is a sum of regular waves, drawn from a JONSWAP spectrum.
import math { tau }
import random

pub const gravity = 9.80665
const waves_per_system = 64

// A wind sea or a swell.
pub data WaveSystem {
  height: F64,      // the significant height, in metres
  period: F64,      // the period of the spectrum's peak, in seconds
  from: F64,        // the compass direction that it comes from, in degrees
  spread: F64,      // the standard deviation of its waves' directions, in degrees
  peakedness: F64,  // JONSWAP's gamma, which is 1 for a fully developed sea
}

// A regular wave, which raises the water at the ship's starting point by
// `amplitude * cos(frequency * time + phase)`. Its angles are in radians.
pub data Wave { amplitude: F64, frequency: F64, phase: F64, from: F64 }

pub data Train { waves: List<Wave> }

pub data Sea {
  systems: List<WaveSystem>,
  // The ship's natural roll frequency, in radians a second. Short waves hold little of a sea's
  // energy, but they can't be left out if she resonates with them.
  resonance: F64,
}

// Radians for each metre along a wave's path, in deep water.
pub fn wave_number(frequency: F64) -> F64 { frequency * frequency / gravity }

// No wave of any train has a higher frequency.
pub fn Sea.top_frequency(self) -> F64 { @systems.map(system => @band(system).1).max() else 0.0 }

// The band holds over 98% of the spectrum's energy.
fn Sea.band(self, system: WaveSystem) -> (F64, F64) {
  peak = tau / system.period
  (0.65 * peak, max(3.0 * peak, 1.5 * @resonance))
}

// A train depends only on the seed and its number, so more trials only add to the trains.
pub fn Sea.train(self, seed: Int, number: Int) -> Train {
  var rng = random.stream(seed, number), waves = List<Wave>()
  for system in @systems { waves.append(draw_waves(system, @band(system), edit rng)) }
  Train { waves }
}

// Draws one wave from each slice of the band. Its frequency is random within the slice, so that a
// train never repeats, and no narrow resonance falls between the waves of every train.
fn draw_waves(system: WaveSystem, band: (F64, F64), edit rng: random.Rng) -> List<Wave> {
  (low, high) = band
  var waves = List<Wave>(), variance = 0.0
  for slice in 0..waves_per_system {
    frequency = low * (high / low).pow((F64(slice) + rng.float()) / F64(waves_per_system))

    // A slice's width is in proportion to its frequency.
    energy = frequency * spectrum_shape(frequency * system.period / tau, system.peakedness)
    phase = tau * rng.float()
    from = (system.from + system.spread * rng.normal()).to_radians()
    waves.push(Wave { amplitude: (2.0 * energy).sqrt(), frequency, phase, from })
    variance += energy
  }

  // The significant height is four standard deviations of the surface.
  scale = system.height / (4.0 * variance.sqrt())
  for edit wave in waves { wave.amplitude *= scale }
  waves
}

// The spectrum's density at `ratio` times its peak frequency, up to a constant factor.
fn spectrum_shape(ratio: F64, peakedness: F64) -> F64 {
  width = if ratio <= 1.0 { 0.07 } else { 0.09 }
  nearness = (-0.5 * ((ratio - 1.0) / width).powi(2)).exp()
  ratio.powi(-5) * (-1.25 * ratio.powi(-4)).exp() * peakedness.pow(nearness)
}
