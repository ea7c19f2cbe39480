// Ships, seas and studies for other modules' tests.
import random
import ./combined { Ring }
import ./curve { Curve, Point }
import ./outcome { Outcome, Peaks }
import ./sea { Sea, WaveSystem }
import ./selection { Selection }
import ./ship { Cargo, Ship }
import ./study { Study }
import ./tally { Limits, Tally }
import ./variants

pub fn curve_of(pairs: [(F64, F64)]) -> Curve {
  Curve.new(pairs.map(((tilt, lever)) => Point { tilt, lever })) catch e { panic("{e.message}") }
}

// Her GM is 2 metres, and her curve ends at 60 degrees.
pub fn box_ship() -> Ship {
  Ship {
    length: 260.0,
    beam: 40.0,
    draught: 12.0,
    roll_period: 24.0,
    linear_damping: 0.03,
    quadratic_damping: 0.3,
    gm_change: 0.5,
    curve: curve_of([(10.0, 0.34907), (20.0, 0.78), (35.0, 1.3), (50.0, 0.8), (60.0, 0.0)]),
    cargo: [
      Cargo { name: "top", tonnes: 10.0, height: 25.0, offset: 18.0 },
      Cargo { name: "hold", tonnes: 30.0, height: -8.0, offset: -5.0 },
    ],
  }
}

// Her curve has up to 70 points, which may be evenly spaced or crowded together.
pub fn any_ship(edit rng: random.Rng) -> Ship {
  (count, end, crowding) = (1 + rng.below(70), 15.0 + 70.0 * rng.float(), 1.0 + F64(rng.below(3)))
  (gm, stiffening) = (0.5 + 3.0 * rng.float(), 3.0 * rng.float())
  points = List.filled_by(count, i => {
    share = (F64(i + 1) / F64(count)).pow(crowding)
    (
      end * share,
      gm * (end * share).to_radians() * (1.0 + stiffening * share) * (1.1 - share * share),
    )
  })

  var cargo = List<Cargo>()
  for i in 0..rng.below(5) {
    (height, offset) = (45.0 * rng.float() - 15.0, 40.0 * rng.float() - 20.0)
    cargo.push(Cargo { name: "piece-{i}", tonnes: 1.0 + 30.0 * rng.float(), height, offset })
  }

  length = 60.0 + 340.0 * rng.float()
  Ship {
    length,
    beam: length / 7.0,
    draught: length / 22.0,
    roll_period: 8.0 + 22.0 * rng.float(),
    linear_damping: 0.08 * rng.float(),
    quadratic_damping: rng.float(),
    gm_change: 0.3 * gm * rng.float(),
    curve: curve_of(points),
    cargo,
  }
}

// It comes from the north.
pub fn sea_for(ship: Ship, height: F64, period: F64 = 12.0) -> Sea {
  Sea {
    systems: [WaveSystem { height, period, from: 0.0, spread: 20.0, peakedness: 3.3 }],
    resonance: ship.frequency(),
  }
}

// It has up to three systems, from any directions, which together are at most `height` high.
pub fn any_sea(ship: Ship, height: F64, edit rng: random.Rng) -> Sea {
  count = 1 + rng.below(3)
  var systems = List<WaveSystem>()
  for _ in 0..count {
    systems.push(WaveSystem {
      height: height * (0.1 + 0.9 * rng.float()) / F64(count).sqrt(),
      period: 8.0 + 10.0 * rng.float(),
      from: 360.0 * rng.float(),
      spread: 35.0 * rng.float(),
      peakedness: 1.0 + 6.0 * rng.float(),
    })
  }

  Sea { systems, resonance: ship.frequency() }
}

// It has a few short trials, which start far enough over that some reach a limit or fail.
pub fn any_study(edit rng: random.Rng) -> Study {
  ship = any_ship(edit rng)
  end = ship.curve.end()
  Study {
    sea: sea_for(ship, 14.0 * rng.float(), 9.0 + 7.0 * rng.float()),
    limits: Limits {
      tilt: end * rng.float(),
      forces: ship.cargo.map(cargo => cargo.tonnes * 9.0 * rng.float()),
    },
    speeds: [25.0 * rng.float()],
    course_step: 120,
    trials: 3 + rng.below(8),
    minutes: 0.3 + 0.3 * rng.float(),
    seed: rng.below(1000),
    start_tilt: 0.01 + 0.9 * end * rng.float().powi(2),
    ship,
  }
}

// A whole study that's quick to run, and has speeds and courses of every grade.
pub const small_study = """
  ship length=100 beam=16 draught=6 roll_period=12 gm_change=0.3
  damping linear=0.04 quadratic=0.2
  righting tilt=10 lever=0.2
  righting tilt=18 lever=0.3
  waves height=4 period=11 from=90 spread=10
  cargo name=crane tonnes=20 height=9 offset=-3 limit=60
  limits tilt=12
  chart speeds=0,12 course_step=45
  trials count=3 minutes=1 seed=5
  """

const large_ship_bytes: [u8] = embed "../studies/large-ship.txt"

pub fn large_ship_study() -> Text { large_ship_bytes.utf8_lossy() }

// What's wrong with a study, after its line's number or else 0.
pub fn problem(text: Str) -> Text {
  _ = variants.parse(text) catch e { return "{e.line else 0}: {e.message}" }
  "nothing"
}

// What's wrong with the small study after one replacement.
pub fn problem_with(before: Str, after: Str) -> Text { problem(small_study.replace(before, after)) }

// The small study's one piece of cargo, as it's shown when none is named.
pub const small_cargo = Selection { positions: [0], is_by_name: false }

// Made-up results under the small study's limits, with a mark for each course: `.` is calm, `#`
// tilts too far, `f` has too much force, and `X` has two failures.
pub fn small_ring(knots: F64, marks: Str) -> Ring {
  tallies = marks.bytes.map(mark => {
    outcome: Outcome = match mark {
      '.' => :finished(Peaks { tilt: 5.0, forces: [20.0] })
      '#' => :finished(Peaks { tilt: 12.0, forces: [50.0] })
      'f' => :finished(Peaks { tilt: 9.0, forces: [75.0] })
      else => :failed
    }

    quiet = Outcome.finished(Peaks { tilt: 1.0, forces: [1.0] })
    Tally.of([outcome, quiet, outcome], Limits { tilt: 12.0, forces: [60.0] })
  })

  Ring.new(knots, tallies)
}

// The same, with a row of marks for each variant.
pub fn ring_of_variants(knots: F64, rows: [Str]) -> Ring {
  var ring = small_ring(knots, rows[0])
  for marks in rows[1..] { ring.add_variant(small_ring(knots, marks).tallies) }
  ring
}
