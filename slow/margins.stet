// Measures how much of their margins the sketches' real errors use up.
import math { pi }
import /checks/estimates { Estimate, Estimates, sketched_tilt }
import /checks/inputs { whole_trials }
import /src/encounter { Heading, wave_rows }
import /src/hull { Hull }
import /src/lanes { Trial }
import /src/rows { Row }
import /src/sea { Train }
import /src/ship { Run, Ship }
import /src/sketcher { Sketcher }
import /src/surface { Passage, Surface, choose_spacing }

fn share_used(estimate: Estimate, exact: F64) -> F64 {
  Estimate { low, peak, high } = estimate
  (exact - peak) / (if exact > peak { high - peak } else { low - peak })
}

// A trial's sketch, for as long as it was close and short of the curve's end.
data Followed {
  steps: Size = 0,
  estimates: Estimates,
  strayed: F64 = 0.0,  // the worst error in its tilt at any step, as a share of the margin then
}

// Returns the worst error in any tilt or peak of one batch of the trains, as a share of its margin.
pub fn worst_share(ship: Ship, trains: [Train], knots: F64, course: F64, run: Run) -> F64 {
  whole = whole_trials(min(trains.size, rows.lanes), knots, course, run)
  tilts = lanes.tilts(ship, trains, whole, run.steps + 1)
  sketches = follow(ship, trains[..whole.size], Heading.new(ship, knots, course), run, tilts)
  trials = whole.map(trial => Trial { ..trial, last_step: max(sketches[trial.train].steps - 1, 0) })

  var worst = 0.0
  for k, outcome in lanes.roll(ship, trains, trials) {
    if sketches[k].steps == 0 { continue }
    :finished(peaks) = outcome else return F64.infinity()
    worst = max(worst, sketches[k].strayed)
    for (estimate, exact) in sketches[k].estimates.beside(ship.cargo, peaks) {
      worst = max(worst, share_used(estimate, exact))
    }
  }

  worst
}

// `tilts` are the exact rolls', at each step.
fn follow(ship: Ship, trains: [Train], heading: Heading, run: Run, tilts: [Row]) -> List<Followed> {
  (hull, waves) = (Hull.new(ship), trains.map(train => wave_rows(ship, train)))
  passages = List.filled_by(waves.size, k => Passage { waves: waves[k], heading })
  var surface = Surface.new(choose_spacing(passages[..1], run), run)
  var sketcher = Sketcher.new(hull, passages, edit surface)
  var found = List.filled(trains.size, Followed { estimates: Estimates.new(ship.cargo) })
  while sketcher.next_step <= run.steps {
    (extremes, margins) = sketcher.advance(edit surface)
    first = sketcher.first_step
    for k, edit trial in found {
      (tilt, margin) = (F64(extremes.tilt[k]), F64(margins.tilt[k]))
      is_trusted = margin <= 0.1 * max(trial.estimates.tilt.peak, tilt)
        and tilt + margin < F64(hull.end)
        and extremes.lean[k] < F32(pi)
      if trial.steps < first or not is_trusted {
        sketcher.rest(k)
        continue
      }

      trial.steps = sketcher.next_step
      trial.estimates.raise(ship.cargo, sketcher.block_instants(), extremes, margins, k)
      for step in 0..sketcher.block_instants().size {
        error = sketched_tilt(sketcher, step, k) - tilts[first + step][k]
        trial.strayed = max(trial.strayed, F64(error).abs() / margin)
      }
    }
  }

  found
}
