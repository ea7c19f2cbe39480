import random
import /checks/inputs { read_study, study_trains }
import ./outcome { Outcome }
import ./reference { roll_for_reference }
import ./samples { small_study }
import ./ship
import ./study { Study }

// It starts far enough over that short trials can have any grade.
fn short_study(roll_period: Str, height: Str) -> Text {
  small_study
    .replace("roll_period=12", "roll_period={roll_period}")
    .replace("height=4", "height={height}")
    .replace("course_step=45", "course_step=180")
    .replace("from=90", "from=60")
    .replace("minutes=1", "minutes=0.2 start_tilt=8")
}

fn roll_every_trial(alone: Study, knots: F64, course: Int) -> List<Outcome> {
  run = alone.ship.plan_run(alone.sea, knots, alone.start_tilt, 60.0 * alone.minutes)
  roll_for_reference(alone.ship, study_trains(alone), knots, F64(course), run)
}

test "the chart is that of rolling every trial of every variant, and tallying them" (seed: u32) {
  set_time_limit(120s)
  var rng = random.new(seed)
  var periods = ["12", "9", "15", "4"], heights = ["0", "2", "4", "9"]
  rng.shuffle(edit periods)
  rng.shuffle(edit heights)
  entered = variants.parse(short_study(periods[..2].join(","), heights[..2].join(",")))
  rings = survey_variants(entered)
  expect rings.map(ring => ring.knots) == [0.0, 12.0]
  for ring in rings {
    expect ring.tallies.size == 2
    for i, tally in ring.tallies {
      var all = List<Outcome>(), grades = List<Grade>()
      for period in periods[..2] {
        for height in heights[..2] {
          alone = read_study(short_study(period, height))
          outcomes = roll_every_trial(alone, ring.knots, 180 * i)
          grades.push(Tally.of(outcomes, alone.limits).grade())
          all.append(outcomes)
        }
      }

      expect tally == Tally.of(all, entered.best_guess.limits)
      expect ring.by_variant.map(own => own[i]) == grades
    }
  }
}

test "adding a value anywhere in a list never makes a speed and course calmer" {
  set_time_limit(120s)
  fewer = survey_variants(variants.parse(short_study("12", "4,0")))
  more = survey_variants(variants.parse(short_study("12", each("1,4,0", "4,9,0", "4,0,5"))))
  for i, ring in more {
    for course, after in ring.tallies {
      before = fewer[i].tallies[course]
      expect not after.grade().is_calmer_than(before.grade())
      expect after.failures >= before.failures and after.over_limits >= before.over_limits
      if after.peaks is some(worst) {
        expect before.peaks is some(peaks) and peaks.tilt <= worst.tilt
      }
    }
  }
}

test "a variant that's too long is refused before the best guess is rolled" {
  // Rolling the best guess would take far longer than a test may.
  endless = small_study.replace("count=3 minutes=1", "count=1000000 minutes=1000")
  expect survey_variants(
    variants.parse(endless.replace("quadratic=0.2", "quadratic=0.2,1,1e6"))
  ) fails ship.TooManySteps {}
}
