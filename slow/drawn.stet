// Studies for compare.stet, as the text that an officer would enter.
import math { tau }
import random { Rng }

fn between(edit rng: Rng, low: F64, high: F64) -> F64 {
  (low + (high - low) * rng.float()).round_to(3)
}

// Any ship, in up to three wave systems, for trials of half an hour. Many of the seas are violent.
pub fn study_text(seed: Int) -> Text {
  var rng = random.new(seed)
  length = between(edit rng, 60.0, 400.0)
  gm = between(edit rng, 0.5, 3.5)
  end = between(edit rng, 20.0, 85.0)
  var lines = List<Text>()
  period = between(edit rng, 8.0, 30.0)
  lines.push(
    "ship length={length} beam={length / 7.0} draught={length / 22.0} roll_period={period} gm_change={gm * between(edit rng, 0.0, 0.35)}"
  )
  linear = between(edit rng, 0.0, 0.08)
  lines.push("damping linear={linear} quadratic={between(edit rng, 0.0, 1.0)}")
  lines.append(righting_lines(edit rng, gm, end))
  for _ in 0..1 + rng.below(3) { lines.push(waves_line(edit rng)) }
  for i in 0..rng.below(5) { lines.push(cargo_line(edit rng, i)) }
  lines.push("limits tilt={end * between(edit rng, 0.1, 0.9)}")
  slow = between(edit rng, 0.0, 10.0)
  lines.push("chart speeds={slow},{between(edit rng, 11.0, 25.0)} course_step=45")
  lines.push("trials count={20 + rng.below(30)} minutes=30 seed={seed}")
  if rng.below(3) == 0 {
    lines[lines.size - 1].add(" start_tilt={end * between(edit rng, 0.01, 0.9)}")
  }

  lines.join("\n")
}

// A boat or a ship with little damping, whose curve stiffens quickly and may be jagged, in waves
// near her own period. Many of her trials make much of the smallest error.
pub fn sensitive_study_text(seed: Int) -> Text {
  var rng = random.stream(seed, 1)
  length = between(edit rng, 15.0, 400.0)
  gm = between(edit rng, 0.3, 10.0)
  end = between(edit rng, 6.0, 30.0)
  period = between(edit rng, 6.0, 20.0)
  gm_change = gm * or_zero(edit rng, 0.2)
  var lines: List<Text> = [
    "ship length={length} beam={length / 6.5} draught={length / 17.0} roll_period={period} gm_change={gm_change}",
    "damping linear={or_zero(edit rng, 0.01)} quadratic={between(edit rng, 0.0, 1.0)}",
  ]

  (count, stiffening) = (2 + rng.below(14), between(edit rng, 0.3, 3.0))
  jaggedness = or_zero(edit rng, 0.1)
  for i in 1..=count {
    share = F64(i) / F64(count)
    smooth = gm * (end * share).to_radians() * (1.0 + stiffening * share * share)
    lines.push("righting tilt={end * share} lever={smooth * (1.0 + jaggedness * rng.float())}")
  }

  wave_period = period * between(edit rng, 0.6, 1.0)
  height = wave_period * wave_period * end * between(edit rng, 0.001, 0.006)
  lines.push(
    "waves height={height} period={wave_period} from={rng.below(360)} spread={or_zero(edit rng, 20.0)} peakedness={1 + rng.below(7)}"
  )
  for i in 0..rng.below(2) { lines.push(cargo_line(edit rng, i)) }
  lines.push("limits tilt={end * between(edit rng, 0.5, 0.99)}")
  lines.push("chart speeds={or_zero(edit rng, 20.0)} course_step=72")
  lines.push("trials count=32 minutes=30 seed={seed}")
  lines.join("\n")
}

// Half of these are 0.
fn or_zero(edit rng: Rng, high: F64) -> F64 {
  if rng.below(2) == 0 { 0.0 } else { between(edit rng, 0.0, high) }
}

// The points may be evenly spaced, or crowded near upright.
fn righting_lines(edit rng: Rng, gm: F64, end: F64) -> List<Text> {
  (count, crowding, stiffening) = (1 + rng.below(45), 1 + rng.below(2), 3.0 * rng.float())
  List.filled_by(count, i => {
    share = (F64(i + 1) / F64(count)).powi(crowding)
    lever = gm * (end * share).to_radians() * (1.0 + stiffening * share) * (1.1 - share * share)
    "righting tilt={end * share} lever={lever}"
  })
}

fn waves_line(edit rng: Rng) -> Text {
  period = between(edit rng, 7.0, 18.0)
  height = between(edit rng, 0.5, min(10.0, 0.08 * 9.8 * period * period / tau))
  "waves height={height} period={period} from={rng.below(360)} spread={rng.below(35)} peakedness={1 + rng.below(7)}"
}

fn cargo_line(edit rng: Rng, number: Int) -> Text {
  tonnes = between(edit rng, 1.0, 200.0)
  limit = tonnes * between(edit rng, 2.0, 9.0)
  "cargo name=piece-{number} tonnes={tonnes} height={rng.below(45) - 15} offset={rng.below(41) - 20} limit={limit}"
}
