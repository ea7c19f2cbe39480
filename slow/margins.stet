// Measures how much of their margins the sketches' real errors use up.
import math { pi }
import /checks/inputs { whole_trials }
import /src/encounter { Heading, wave_rows }
import /src/hull { Hull }
import /src/lanes { Trial }
import /src/rows { Row }
import /src/sea { Train, gravity }
import /src/ship { Cargo, Run, Ship }
import /src/sketch { Extremes, Instant }
import /src/sketcher { Sketcher }
import /src/surface { Passage, Surface, choose_spacing }

// A sketch's peak so far, and the range that its margins give the exact roll's.
data Estimate { low: F64 = -F64.infinity(), peak: F64 = 0.0, high: F64 = 0.0 }

fn Estimate.raise(edit self, peak: F64, margin: F64) {
  (@low, @peak, @high) = (max(@low, peak - margin), max(@peak, peak), max(@high, peak + margin))
}

fn Estimate.share_used(self, exact: F64) -> F64 {
  (exact - @peak) / (if exact > @peak { @high - @peak } else { @low - @peak })
}

// A trial's sketch, for as long as it was close and short of the curve's end.
data Followed {
  steps: Size = 0,
  tilt: Estimate = Estimate {},
  loads: List<Estimate>,
  strayed: F64 = 0.0,  // the worst error in its tilt at any step, as a share of the margin then
}

// Returns the worst error in any tilt or peak of one batch of the trains, as a share of its margin.
pub fn worst_share(ship: Ship, trains: [Train], knots: F64, course: F64, run: Run) -> F64 {
  whole = whole_trials(min(trains.size, rows.lanes), knots, course, run)
  tilts = lanes.tilts(ship, trains, whole, run.steps + 1)
  sketches = follow(ship, trains[..whole.size], Heading.new(ship, knots, course), run, tilts)
  trials = whole.map(trial => Trial { ..trial, last_step: max(sketches[trial.train].steps - 1, 0) })

  var worst = 0.0
  for k, outcome in lanes.roll(ship, trains, trials) {
    if sketches[k].steps == 0 { continue }
    :finished(peaks) = outcome else return F64.infinity()
    worst = max(worst, sketches[k].strayed)
    worst = max(worst, sketches[k].tilt.share_used(peaks.tilt.to_radians()))
    for i, cargo in ship.cargo {
      worst = max(worst, sketches[k].loads[i].share_used(peaks.forces[i] / cargo.tonnes))
    }
  }

  worst
}

// `tilts` are the exact rolls', at each step.
fn follow(ship: Ship, trains: [Train], heading: Heading, run: Run, tilts: [Row]) -> List<Followed> {
  (hull, waves) = (Hull.new(ship), trains.map(train => wave_rows(ship, train)))
  passages = List.filled_by(waves.size, k => Passage { waves: waves[k], heading })
  var surface = Surface.new(choose_spacing(passages[..1], run), run)
  var sketcher = Sketcher.new(hull, passages, edit surface)
  var found =
    List.filled(trains.size, Followed { loads: List.filled(ship.cargo.size, Estimate {}) })
  while sketcher.next_step <= run.steps {
    (extremes, margins) = sketcher.advance(edit surface)
    first = sketcher.first_step
    for k, edit trial in found {
      (tilt, margin) = (F64(extremes.tilt[k]), F64(margins.tilt[k]))
      is_trusted = margin <= 0.1 * max(trial.tilt.peak, tilt)
        and tilt + margin < F64(hull.end)
        and extremes.lean[k] < F32(pi)
      if trial.steps < first or not is_trusted {
        sketcher.rest(k)
        continue
      }

      trial.steps = sketcher.next_step
      trial.tilt.raise(tilt, margin)
      for step, now in sketcher.block_instants() {
        error = now.lean[k] + sketcher.water[2 * step].slope[k] - tilts[first + step][k]
        trial.strayed = max(trial.strayed, F64(error).abs() / margin)
      }

      for i, cargo in ship.cargo {
        trial.loads[i].raise(
          peak_load(cargo, sketcher.block_instants(), k),
          load_margin(cargo, extremes, margins, k),
        )
      }
    }
  }

  found
}

fn peak_load(cargo: Cargo, instants: [Instant], k: Size) -> F64 {
  var peak = 0.0
  for now in instants {
    load = gravity * F64(now.lean[k]).sin()
      - cargo.height * F64(now.acceleration[k])
      + cargo.offset * F64(now.rate[k]).powi(2)
    peak = max(peak, load.abs())
  }

  peak
}

fn load_margin(cargo: Cargo, extremes: Extremes, margins: Extremes, k: Size) -> F64 {
  swing = F64(margins.rate[k] * (2.0 * extremes.rate[k] + margins.rate[k]))
  gravity * F64(margins.lean[k])
    + cargo.height.abs() * F64(margins.acceleration[k])
    + cargo.offset.abs() * swing
}
