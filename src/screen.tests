import /checks/inputs { first_trains, read_study }
import ./encounter { wave_rows }
import ./outcome { Peaks }
import ./samples { box_ship, curve_of, sea_for, small_study }
import ./tally { Limits }

fn beam_sea_study() -> Study {
  ship = box_ship()
  Study {
    ..read_study(small_study),
    sea: sea_for(ship, 6.0),
    limits: Limits { tilt: 50.0, forces: [1e3, 1e3] },
    ship,
  }
}

fn verdicts(entered: Study, worst: Peaks?, start_tilt: F64 = 1.0) -> List<Verdict> {
  trains = first_trains(entered.sea, 1, 20).map(train => wave_rows(entered.ship, train))
  run = entered.ship.plan_run(entered.sea, 5.0, start_tilt, 60.0) catch _ { panic("it's short") }
  screen(entered, trains, 5.0, run, [Course { degrees: 90.0, worst }]).verdicts[0]
}

const high_peaks = Peaks { tilt: 45.0, forces: [900.0, 900.0] }

test "only the few trials that may hold a worst peak are left in doubt" {
  found = verdicts(beam_sea_study(), Peaks { tilt: 0.0, forces: [0.0, 0.0] })
  doubtful = found.count(verdict => verdict is :doubtful(_))
  expect 1 <= doubtful <= 4
  expect found.count(verdict => verdict == :sure(:calm)) == 20 - doubtful
}

test "none are, if earlier trials were worse or failed" {
  worst: Peaks? = each(some(high_peaks), none)
  expect verdicts(beam_sea_study(), worst) == List.filled(20, Verdict.sure(:calm))
}

test "a trial that's well past a limit, or the curve's end, needs no exact roll" {
  entered = beam_sea_study()
  limits = each(Limits { tilt: 0.5, forces: [1e3, 1e3] }, Limits { tilt: 50.0, forces: [1e3, 1.0] })
  expect verdicts(Study { ..entered, limits }, high_peaks) == List.filled(20, Verdict.sure(:rough))
  expect verdicts(entered, high_peaks, 61.0) == List.filled(20, Verdict.sure(:failing))
}

test "a trial that comes very near a limit, or the curve's end, does" {
  var entered = beam_sea_study()
  entered.sea.systems[0].height = 0.1
  entered.ship.curve = curve_of([(20.0, 0.7)])
  entered.limits.tilt = 10.0
  start_tilt = each(9.9999, 10.0001, 19.9999, 20.0001)
  expect verdicts(entered, high_peaks, start_tilt).all(verdict => verdict is :doubtful(_))
}

test "a load that isn't a number leaves its trial in doubt" {
  var entered = beam_sea_study()
  entered.ship.cargo[0].height = F64.nan()
  expect verdicts(entered, high_peaks).all(verdict => verdict is :doubtful(_))
}
