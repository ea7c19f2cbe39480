// Builds what the tests and slow/ give to the code that they check. The program doesn't use it.
import /src/lanes { Trial }
import /src/lines
import /src/sea { Sea, Train }
import /src/ship { Run }
import /src/study { Study }

// Reads a study that has one value for each field, without going through `variants.parse`, which
// is the program's way in.
pub fn read_study(text: Str) -> Study { study.from_lines(lines.parse(text)) }

// The sea's first trains from this seed.
pub fn first_trains(sea: Sea, seed: Int, count: Size) -> List<Train> {
  List.filled_by(count, number => sea.train(seed, number))
}

pub fn study_trains(entered: Study) -> List<Train> {
  first_trains(entered.sea, entered.seed, entered.trials)
}

// A trial that isn't cut short.
pub fn whole_trial(train: Size, knots: F64, course: F64, run: Run) -> Trial {
  Trial { train, knots, course, run, last_step: run.steps }
}

// One for each of the first `count` trains.
pub fn whole_trials(count: Size, knots: F64, course: F64, run: Run) -> List<Trial> {
  List.filled_by(count, train => whole_trial(train, knots, course, run))
}
