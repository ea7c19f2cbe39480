import ./plain { roll_plainly }
import ./samples { small_study }

test "the chart agrees with rolling every trial plainly, and judging it by hand" {
  set_time_limit(120s)
  entered = study.parse(small_study)
  rings = survey(entered)
  expect rings.map(ring => ring.knots) == [0.0, 12.0]
  expect Grade.all.all(grade => rings.any(ring => ring.grades().has(grade)))
  for ring in rings {
    expect ring.run.seconds == 60.0 and ring.run.start_tilt == 1.0
    expect ring.tallies.size == 8
    for i, tally in ring.tallies {
      var failures = 0, tilt = 0.0, force = 0.0
      for number in 0..3 {
        train = entered.sea.train(5, number)
        match roll_plainly(entered.ship, train, ring.knots, F64(45 * i), ring.run) {
          :failed => failures += 1
          :finished(peaks) => (tilt, force) = (max(tilt, peaks.tilt), max(force, peaks.forces[0]))
        }
      }

      expect (tally.trials, tally.failures) == (3, failures)
      expect (tally.grade() == :calm) == (failures == 0 and tilt < 12.0 and force < 60.0)
      expect (tally.peaks is none) == (failures > 0)
      if tally.peaks is some(peaks) {
        expect peaks.tilt.is_near(tilt, 0.01) and peaks.forces[0].is_near(force, 0.05)
      }
    }
  }
}

fn quick_study() -> Study {
  Study { ..study.parse(small_study), speeds: [0.0], course_step: 180 }
}

test "when every trial fails, there are as many failures as trials, whatever lanes are spare" {
  trials = each(1, 15, 16, 17, 31, 32, 33)
  for tally in survey(Study { ..quick_study(), trials, start_tilt: 31.0 })[0].tallies {
    expect tally == Tally { trials, failures: trials, over_limits: 0, peaks: none }
  }
}

test "a study gives the same chart each time, and another seed gives another" {
  entered = Study { ..quick_study(), minutes: 0.1 }
  expect survey(entered) == survey(entered)
  expect survey(entered) != survey(Study { ..entered, seed: 6 })
}
