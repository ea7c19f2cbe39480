import /checks/inputs { read_study }
import ./samples { curve_of, large_ship_study, problem_with, small_study }

test "every field reaches its place" {
  ship = Ship {
    length: 100.0,
    beam: 16.0,
    draught: 6.0,
    roll_period: 12.0,
    linear_damping: 0.04,
    quadratic_damping: 0.2,
    gm_change: 0.3,
    curve: curve_of([(10.0, 0.2), (18.0, 0.3)]),
    cargo: [Cargo { name: "crane", tonnes: 20.0, height: 9.0, offset: -3.0 }],
  }

  waves = WaveSystem { height: 4.0, period: 11.0, from: 90.0, spread: 10.0, peakedness: 3.3 }
  expect read_study(small_study) == Study {
    ship,
    sea: Sea { systems: [waves], resonance: tau / 12.0 },
    limits: Limits { tilt: 12.0, forces: [60.0] },
    speeds: [0.0, 12.0],
    course_step: 45,
    trials: 3,
    minutes: 1.0,
    seed: 5,
    start_tilt: 1.0,
  }
}

test "waves and cargo may be repeated, and cargo may be left out" {
  more = read_study(
    small_study + "\nwaves height=1 period=9 from=0\ncargo name=b tonnes=1 height=0 limit=7"
  )
  expect more.sea.systems.map(system => system.spread) == [10.0, 20.0]
  expect more.limits.forces == [60.0, 7.0]
  expect read_study(small_study.replace("cargo", "#")).ship.cargo.is_empty()
}

fn steps_a_trial(text: Str) -> Int {
  entered = read_study(text)
  entered.ship.plan_run(entered.sea, 10.0, 1.0, 1800.0).steps
}

test "a sheer drop at the end of the large ship's curve adds no steps" {
  text = large_ship_study()
  expect steps_a_trial(text + "righting tilt=60.001 lever=0") == steps_a_trial(text)
}

// In ten-thousandths of a degree.
type Edge = Int where 180_001 <= it <= 1_700_000
type Gap = Int where 1 <= it <= 10_000

// The tilts are written as decimals, since those that are half a degree apart may not be as floats.
// Whatever follows the drop is past the curve's end.
test "a drop within half a degree leaves the study as it was, and a wider one ends at its zero" (
  drawn_edge: Edge,
  drawn_gap: Gap,
) {
  (edge, gap) = (each(drawn_edge, 318_000, 636_000, 1_277_000), each(drawn_gap, 4999, 5000))
  (lever, share) = each(("0", 1.0), ("-0.4", 0.5))
  without = "{small_study}\nrighting tilt={edge}e-4 lever=0.4"
  entered = read_study(
    "{without}\nrighting tilt={edge + gap}e-4 lever={lever}{each("", "\nrighting tilt=179 lever=1")}"
  )
  if gap < 5000 {
    expect entered == read_study(without)
  } else {
    expect entered.ship.curve.end().is_near((F64(edge) + share * F64(gap)) / 1e4, 1e-9)
  }
}

test "a mistake is named, with its line" {
  expect problem_with("damping", "dumping")
    .starts_with("2: a line can't begin with dumping, only with")
  expect problem_with("damping", "#") == "0: there's no damping line"
  expect problem_with("righting", "#") == "0: there's no righting line"
  expect problem_with("waves", "#") == "0: there's no waves line"
  expect problem_with("seed=5", "\nlimits tilt=9") == "10: there's already a limits line"
  expect problem_with("seed=5", "sead=5").starts_with("9: trials has no sead.")
  expect problem_with("gm_change=0.3", "") == "1: ship needs gm_change="
  expect problem_with("linear=0.04", "linear=-1") == "2: linear must be a number that's 0 or more"
  expect problem_with("lever=0.2", "lever=0")
    == "0: the first righting lever past upright must be above 0"
  expect problem_with("height=4", "height=28").starts_with("5: waves of this period would break")
  expect problem_with("height=4", "height=26") == "nothing"
  expect problem_with("from=90", "from=361") == "5: from must be a compass direction, from 0 to 360"
  expect problem_with("spread=10", "peakedness=0.5") == "5: peakedness must be 1 or more"
  expect problem_with("crane", each("", "a,b", "\"", "a\u{1b}[2J")).starts_with("6: a name must be")
  expect problem_with("limits", "cargo name=crane\nlimits")
    == "7: there's already a cargo named crane"
  expect problem_with("0,12", "12,12") == "8: speeds must rise"
  expect problem_with("=45", "=50") == "8: course_step must divide 360"
  expect problem_with("count=3", "count=0") == "9: count must be a whole number from 1 to 1000000"
  expect problem_with("seed=5", "start_tilt=0") == "9: start_tilt must be a number above 0"
  expect problem_with("seed=5", "start_tilt=18").starts_with("9: start_tilt must be before")
}
