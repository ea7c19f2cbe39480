// What a sketch says of its exact roll, as sketch.tests and slow/margins.stet work it out. It's in
// 64 bits, and mustn't share its arithmetic with watch.stet or evidence.stet, which it checks.
import /src/outcome { Peaks }
import /src/sea { gravity }
import /src/ship { Cargo }
import /src/sketch { Extremes, Instant }
import /src/sketcher { Sketcher }

// A sketch's peak so far, and the range that its margins give the exact roll's.
pub data Estimate { low: F64 = -F64.infinity(), peak: F64 = 0.0, high: F64 = 0.0 }

fn Estimate.raise(edit self, peak: F64, margin: F64) {
  (@low, @peak, @high) = (max(@low, peak - margin), max(@peak, peak), max(@high, peak + margin))
}

// One trial's tilt in radians, and the load on each tonne of each piece of its cargo.
pub data Estimates { tilt: Estimate = Estimate {}, loads: List<Estimate> }

pub fn Estimates.new(cargo: [Cargo]) -> Estimates {
  Estimates { loads: List.filled(cargo.size, Estimate {}) }
}

// Takes in lane `k` of a block.
pub fn Estimates.raise(
  edit self,
  cargo: [Cargo],
  instants: [Instant],
  extremes: Extremes,
  margins: Extremes,
  k: Size,
) {
  @tilt.raise(F64(extremes.tilt[k]), F64(margins.tilt[k]))
  for i, piece in cargo {
    @loads[i].raise(peak_load(piece, instants, k), load_margin(piece, extremes, margins, k))
  }
}

// Pairs each estimate with the exact roll's peak, in the same units.
pub fn Estimates.beside(self, cargo: [Cargo], exact: Peaks) -> List<(Estimate, F64)> {
  var pairs: List<(Estimate, F64)> = [(@tilt, exact.tilt.to_radians())]
  for i, piece in cargo { pairs.push((@loads[i], exact.forces[i] / piece.tonnes)) }
  pairs
}

fn peak_load(cargo: Cargo, instants: [Instant], k: Size) -> F64 {
  var peak = 0.0
  for now in instants {
    load = gravity * F64(now.lean[k]).sin()
      - cargo.height * F64(now.acceleration[k])
      + cargo.offset * F64(now.rate[k]).powi(2)
    peak = max(peak, load.abs())
  }

  peak
}

fn load_margin(cargo: Cargo, extremes: Extremes, margins: Extremes, k: Size) -> F64 {
  swing = F64(margins.rate[k] * (2.0 * extremes.rate[k] + margins.rate[k]))
  gravity * F64(margins.lean[k])
    + cargo.height.abs() * F64(margins.acceleration[k])
    + cargo.offset.abs() * swing
}

// Lane `k`'s tilt at one step of the latest block, counted from the block's start.
pub fn sketched_tilt(sketcher: Sketcher, step: Size, k: Size) -> F32 {
  sketcher.block_instants()[step].lean[k] + sketcher.water[2 * step].slope[k]
}
