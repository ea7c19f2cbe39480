const limits = Limits { tilt: 20.0, forces: [50.0, 100.0] }

fn finished(tilt: F64, first: F64, second: F64) -> Outcome {
  :finished(Peaks { tilt, forces: [first, second] })
}

test "trials under every limit are calm, and each peak is the worst of any trial" {
  tally =
    Tally.of([finished(19.9, 1.0, 5.0), finished(3.0, 49.9, 2.0), finished(1.0, 1.0, 99.9)], limits)
  expect tally.grade() == :calm
  expect tally.peaks == Peaks { tilt: 19.9, forces: [49.9, 99.9] }
}

test "one trial that reaches one limit spoils a thousand calm ones" {
  var outcomes = List.filled(1001, finished(1.0, 1.0, 1.0))
  outcomes[each(0, 500, 1000)] = each(
    finished(20.0, 1.0, 1.0),
    finished(1.0, 50.0, 1.0),
    finished(1.0, 1.0, 100.0),
    finished(30.0, 60.0, 200.0),
    finished(F64.nan(), 1.0, 1.0),
    finished(1.0, 1.0, F64.nan()),
  )

  tally = Tally.of(outcomes, limits)
  expect (tally.grade(), tally.over_limits, tally.failures) == (:rough, 1, 0)
}

test "a failure is counted once, and hides the peaks" {
  tally = Tally.of([:failed, finished(25.0, 1.0, 1.0), finished(1.0, 1.0, 1.0), :failed], limits)
  expect tally == Tally { trials: 4, failures: 2, over_limits: 1, peaks: none }
  expect tally.grade() == :failing
}

test "two tallies add up to the tally of all their trials" {
  outcomes = [
    finished(25.0, 1.0, 9.0),
    finished(1.0, 2.0, 1.0),
    each(finished(3.0, 1.0, 1.0), :failed),
  ]
  split = each(0..=3)
  var tally = Tally.of(outcomes[..split], limits)
  tally.add(Tally.of(outcomes[split..], limits))
  expect tally == Tally.of(outcomes, limits)
}

test "trials that are known only by their grades are counted, and raise no peak" {
  var tally = Tally.of([finished(25.0, 1.0, 9.0)], limits)
  for grade in [Grade.calm, :rough, :calm] { tally.add_grade(grade) }
  expect tally == Tally {
    trials: 4,
    failures: 0,
    over_limits: 2,
    peaks: Peaks { tilt: 25.0, forces: [1.0, 9.0] },
  }

  tally.add_grade(:failing)
  expect tally == Tally { trials: 5, failures: 1, over_limits: 2, peaks: none }
}
