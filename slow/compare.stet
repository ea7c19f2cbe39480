// Compares sketches with exact rolls, on drawn studies of half-hour trials. It fails if a chart
// isn't the one that rolling every trial gives, or if an exact roll ever leaves its sketch's
// margins. test/compare.sh tries a few studies, and slow/compare.sh a great many.
import cli
import parallel
import ./drawn
import ./margins
import /checks/inputs { read_study, study_trains, whole_trials }
import /src/survey { Sweep }
import /src/lanes
import /src/sea { Train }
import /src/study { Study }
import /src/tally { Grade, Tally }

// Compares sketches with exact rolls.
data Options {
  first: Size = 0,     // the seed of the first study
  studies: Size = 12,  // how many of each kind to draw
}

Options is cli.Cli

fn roll_course(entered: Study, trains: [Train], sweep: Sweep, course: F64) -> Tally {
  trials = whole_trials(trains.size, sweep.knots, course, sweep.run)
  Tally.of(lanes.roll(entered.ship, trains, trials), entered.limits)
}

fn main() -> u8 {
  options = cli.read<Options>("compare") catch e { return cli.report(e) }
  var trials = 0, wrong = 0, worst_share = 0.0, grades = List<Grade>()
  var texts = List<(Int, Text)>()
  for seed in options.first..options.first + options.studies {
    texts.push((seed, drawn.study_text(seed)))
    texts.push((seed, drawn.sensitive_study_text(seed)))
  }

  for (seed, text) in texts {
    entered = read_study(text)
    trains = study_trains(entered)
    for sweep in survey.run_trials(entered) {
      found = parallel.filled_by(sweep.tallies.size, i => {
        course = F64(entered.course(i))
        (
          roll_course(entered, trains, sweep, course),
          margins.worst_share(entered.ship, trains, sweep.knots, course, sweep.run),
        )
      })

      for i, (tally, share) in found {
        (trials, worst_share) = (trials + tally.trials, max(worst_share, share))
        grades.push(tally.grade())
        if sweep.tallies[i] == tally and share <= 1.0 { continue }
        wrong += 1
        problem = if sweep.tallies[i] == tally {
          "an error is {share} of its margin"
        } else {
          "the tally differs"
        }

        Console.print(
          "# Study {seed}, {sweep.knots} knots, course {entered.course(i)}: {problem}\n{text}"
        )
      }
    }
  }

  counts = Grade.all.map(grade => "{grades.count(other => other == grade)} {grade.name}")
  Console.print(
    "{trials.with_commas()} trials. Speeds and courses: {counts.join(", ")}, of which {wrong} went wrong."
  )
  Console.print("The worst error was {worst_share.to_fixed(2)} of its margin.")
  if wrong == 0 { 0 } else { 1 }
}
