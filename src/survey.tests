import random
import /checks/inputs { read_study, study_trains }
import ./plain { roll_plainly }
import ./reference { roll_for_reference }
import ./samples { any_sea, any_study, small_study }

test "the chart agrees with rolling every trial plainly, and judging it by hand" {
  set_max_claim_steps(1_000_000_000)
  set_time_limit(120s)
  entered = read_study(small_study)
  sweeps = run_trials(entered)
  expect sweeps.map(sweep => sweep.knots) == [0.0, 12.0]
  expect Grade.all.all(
    grade => sweeps.any(sweep => sweep.tallies.any(tally => tally.grade() == grade))
  )
  for sweep in sweeps {
    expect sweep.run.seconds == 60.0 and sweep.run.start_tilt == 1.0
    expect sweep.tallies.size == 8
    for i, tally in sweep.tallies {
      var failures = 0, tilt = 0.0, force = 0.0
      for number in 0..3 {
        train = entered.sea.train(5, number)
        match roll_plainly(entered.ship, train, sweep.knots, F64(45 * i), sweep.run) {
          :failed => failures += 1
          :finished(peaks) => (tilt, force) = (max(tilt, peaks.tilt), max(force, peaks.forces[0]))
        }
      }

      expect (tally.trials, tally.failures) == (3, failures)
      expect (tally.grade() == :calm) == (failures == 0 and tilt < 12.0 and force < 60.0)
      expect (tally.peaks is none) == (failures > 0)
      if tally.peaks is some(peaks) {
        expect peaks.tilt.is_near(tilt, 0.01) and peaks.forces[0].is_near(force, 0.05)
      }
    }
  }
}

fn expect_reference_tallies(entered: Study) {
  trains = study_trains(entered)
  for sweep in run_trials(entered) {
    for i, tally in sweep.tallies {
      outcomes =
        roll_for_reference(entered.ship, trains, sweep.knots, F64(entered.course(i)), sweep.run)
      expect tally == Tally.of(outcomes, entered.limits)
    }
  }
}

test "every tally is the same as from rolling every trial to its end" (seed: u32) {
  set_time_limit(120s)
  var rng = random.new(seed)
  expect_reference_tallies(any_study(edit rng))
}

test "so it is in crossing seas" (seed: u32) {
  set_time_limit(120s)
  var rng = random.new(seed)
  entered = any_study(edit rng)
  expect_reference_tallies(Study {
    ..entered,
    sea: any_sea(entered.ship, 14.0, edit rng),
    course_step: 360,
  })
}

test "so it is with more trains than are held at once" {
  set_time_limit(120s)
  expect_reference_tallies(Study {
    ..quick_study(),
    course_step: 360,
    trials: trains_at_once + 5,
    minutes: 0.5,
  })
}

test "later trains are measured against their own course's earlier peaks" {
  set_time_limit(120s)
  expect_reference_tallies(Study {
    ..quick_study(),
    course_step: 120,
    trials: 2 * trains_at_once,
    minutes: 0.1,
  })
}

test "a limit that a peak just reaches, or just misses, is judged by the exact roll" {
  set_time_limit(120s)
  entered = Study { ..quick_study(), course_step: 360, trials: 8, minutes: 0.5 }
  worst = run_trials(entered)[0].tallies[0].peaks else panic("no trial fails")
  (tilt, force, over_limits) = each(
    (worst.tilt, 1e6, 1),
    (worst.tilt + 1e-9, 1e6, 0),
    (90.0, worst.forces[0], 1),
    (90.0, worst.forces[0] + 1e-9, 0),
  )

  limited = Study { ..entered, limits: tally.Limits { tilt, forces: [force] } }
  expect run_trials(limited)[0].tallies[0].over_limits == over_limits
}

fn quick_study() -> Study {
  Study { ..read_study(small_study), speeds: [0.0], course_step: 180 }
}

test "when every trial fails, there are as many failures as trials, whatever lanes are spare" {
  trials = each(1, 15, 16, 17, 31, 32, 33)
  for tally in run_trials(Study { ..quick_study(), trials, start_tilt: 31.0 })[0].tallies {
    expect (tally.trials, tally.failures, tally.over_limits) == (trials, trials, 0)
    expect tally.peaks is none
  }
}

test "a study gives the same chart each time, and another seed gives another" {
  entered = Study { ..quick_study(), minutes: 0.1 }
  expect run_trials(entered)[0].tallies == run_trials(entered)[0].tallies
  expect run_trials(entered)[0].run == run_trials(entered)[0].run
  expect run_trials(entered)[0].tallies != run_trials(Study { ..entered, seed: 6 })[0].tallies
}

test "a ship that starts at the limit isn't calm, even in still water" {
  still = small_study.replace("height=4", "height=0").replace("limit=60", "limit=1000")
  at_limit = read_study(still.replace("limits tilt=12", "limits tilt=10") + " start_tilt=10")
  tally =
    run_trials(Study { ..at_limit, speeds: [0.0], course_step: 360, minutes: 0.1 })[0].tallies[0]
  expect (tally.grade(), tally.over_limits) == (:rough, 3)
}

// Her start is the one tilt that's known exactly, so no rounding or sketch may take from it.
test "no peak is under the tilt that she starts at, and no limit up to it is kept" (seed: u32) {
  set_time_limit(120s)
  var rng = random.new(seed)
  drawn = any_study(edit rng)
  entered = Study {
    ..drawn,
    sea: any_sea(drawn.ship, 2.0, edit rng),
    limits: tally.Limits { tilt: drawn.start_tilt, forces: drawn.ship.cargo.map(_ => 1e6) },
    course_step: 360,
    minutes: 0.1,
  }

  found = run_trials(entered)[0].tallies[0]
  expect found.failures + found.over_limits == entered.trials
  if found.peaks is some(peaks) { expect peaks.tilt >= entered.start_tilt }
}
