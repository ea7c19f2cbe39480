// The chart as CSV, with a row for each speed and course. No field can need quotes.
import ./combined { Ring }
import ./selection { Selection }
import ./turn
import ./variants { Variants }

pub fn csv(variants: Variants, rings: [Ring], shown: Selection) -> Text {
  study = variants.best_guess
  var text =
    "knots,course,grade,trials,failures,over_limits,turn,turn_grade,turn_crosses_failures,tilt"
  for piece in shown.positions { text.add(",kn_on_{study.ship.cargo[piece].name}") }
  if variants.has_lists() { text.add(",best_guess,variants_not_calm") }
  text.add("\n")
  for ring in rings {
    grades = ring.grades()
    for i, tally in ring.tallies {
      text.add("{ring.knots},{study.course(i)},{grades[i].name},")
      text.add("{tally.trials},{tally.failures},{tally.over_limits},")
      if turn.best_turn(grades, i) is some(best) {
        text.add(
          "{best.intervals * study.course_step},{grades[best.to].name},{best.crosses_failures(grades, i)},"
        )
      } else {
        text.add(",,,")
      }

      if tally.peaks is some(peaks) {
        text.add(peaks.tilt.to_fixed(3))
        for piece in shown.positions { text.add(",{peaks.forces[piece].to_fixed(3)}") }
      } else {
        text.add(",".repeat(shown.positions.size))
      }

      if variants.has_lists() {
        text.add(",{ring.best_guess(i).name},{ring.variants_not_calm(i)}")
      }

      text.add("\n")
    }
  }

  text
}
