// Everything that the officers enter, checked as it's read. README.md describes each line.
import math { tau }
import ./curve { Curve, Point }
import ./lines { Invalid, Line }
import ./sea { Sea, WaveSystem }
import ./ship { Cargo, Ship }
import ./tally { Limits }

const keywords = ["ship", "damping", "righting", "waves", "cargo", "limits", "chart", "trials"]

// No wave stands higher than this share of its length.
const breaking_steepness = 1.0 / 7.0

pub type CourseStep = Int where 1 <= it <= 360
pub type TrialCount = Int where 1 <= it <= 1_000_000

pub data Study {
  ship: Ship,
  sea: Sea,
  limits: Limits,
  speeds: List<F64>,        // in knots, rising
  course_step: CourseStep,  // in degrees, a divisor of 360
  trials: TrialCount,       // for each speed and course
  minutes: F64,             // of each trial
  seed: Int,
  start_tilt: F64,
}

pub fn Study.course_count(self) -> Size { 360 / @course_step }

// In compass degrees.
pub fn Study.course(self, index: Int) -> Int { index * @course_step }

// Reads one variant, which has one value for each field. The way in is `variants.parse`.
pub fn from_lines(all: [Line]) -> Study {
  claim if succeeds { can_roll(result.ship) }

  for line in all {
    if not keywords.has(line.keyword) {
      fail line.invalid("a line can't begin with {line.keyword}, only with {keywords.join(", ")}")
    }
  }

  (cargo, forces) = read_cargo(all)
  ship = read_ship(all, cargo)
  limits = the_line(all, "limits", ["tilt"])
  chart = the_line(all, "chart", ["speeds", "course_step"])
  trials = the_line(all, "trials", ["count", "minutes", "seed", "start_tilt"])
  Study {
    sea: Sea { systems: read_waves(all), resonance: ship.frequency() },
    limits: Limits { tilt: limits.float("tilt", :positive), forces },
    speeds: read_speeds(chart),
    course_step: read_course_step(chart),
    trials: trials.whole("count", 1, 1_000_000, 32),
    minutes: trials.float("minutes", :positive, 30.0),
    seed: trials.whole("seed", 0, Int.max_value(), 1),
    start_tilt: read_start_tilt(trials, ship.curve),
    ship,
  }
}

fn lines_of(all: [Line], keyword: Str, names: [Str]) -> List<Line> {
  found = all.filter(line => line.keyword == keyword)
  for line in found { line.allow_only(names) }
  found
}

fn missing(keyword: Str) -> Invalid { Invalid { line: none, message: "there's no {keyword} line" } }

fn the_line(all: [Line], keyword: Str, names: [Str]) -> Line {
  found = lines_of(all, keyword, names)
  if found.get(1) is some(second) { fail second.invalid("there's already a {keyword} line") }
  found.first() else fail missing(keyword)
}

// With critical damping or more she'd only creep upright, and every course would pass for calm.
spec fn can_roll(ship: Ship) -> Bool { ship.linear_damping < 1.0 }

fn read_ship(all: [Line], take cargo: List<Cargo>) -> Ship {
  claim if succeeds { can_roll(result) }

  hull = the_line(all, "ship", ["length", "beam", "draught", "roll_period", "gm_change"])
  damping = the_line(all, "damping", ["linear", "quadratic"])
  Ship {
    length: hull.float("length", :positive),
    beam: hull.float("beam", :positive),
    draught: hull.float("draught", :positive),
    roll_period: hull.float("roll_period", :positive),
    gm_change: hull.float("gm_change", :not_negative),
    linear_damping: read_linear_damping(damping),
    quadratic_damping: damping.float("quadratic", :not_negative, 0.0),
    curve: read_curve(all),
    cargo,
  }
}

// This limit is checked first, so that a huge value is told of it too.
fn read_linear_damping(damping: Line) -> F64 {
  claim if succeeds { result < 1.0 }

  if damping.text("linear").to_float() is some(share) and not (share < 1.0) {
    fail damping.invalid(
      "linear is a share of critical damping, so it must be under 1. Write 2.5% as 0.025"
    )
  }

  damping.float("linear", :not_negative)
}

fn read_curve(all: [Line]) -> Curve {
  points = lines_of(all, "righting", ["tilt", "lever"]).map(line => Point {
    tilt: line.float("tilt", :not_negative),
    lever: line.float("lever", :either),
  })

  if points.is_empty() { fail missing("righting") }
  Curve.new(points) catch problem { fail Invalid { line: none, message: problem.message } }
}

// Returns the cargo, and the limit on each one's sideways force.
fn read_cargo(all: [Line]) -> (List<Cargo>, List<F64>) {
  var cargo = List<Cargo>(), limits = List<F64>(), names = Set<Text>()
  for line in lines_of(all, "cargo", ["name", "tonnes", "height", "offset", "limit"]) {
    name = line.text("name")
    if not is_plain_name(name) {
      fail line.invalid("a name must be printable, with no comma or quote")
    }

    if names.has(name) { fail line.invalid("there's already a cargo named {name}") }
    names.add(name)
    limits.push(line.float("limit", :positive))
    cargo.push(Cargo {
      name,
      tonnes: line.float("tonnes", :positive),
      height: line.float("height", :either),
      offset: line.float("offset", :either, 0.0),
    })
  }

  (cargo, limits)
}

// Such a name is safe to print on a terminal, and in CSV.
fn is_plain_name(name: Str) -> Bool {
  not name.is_empty() and name.char_list().all(c => not (c.is_unsafe_to_print() or c is ',' | '"'))
}

fn read_waves(all: [Line]) -> List<WaveSystem> {
  found = lines_of(all, "waves", ["height", "period", "from", "spread", "peakedness"])
  if found.is_empty() { fail missing("waves") }
  found.map(read_wave_system)
}

fn read_wave_system(line: Line) -> WaveSystem {
  system = WaveSystem {
    height: line.float("height", :not_negative),
    period: line.float("period", :positive),
    from: line.float("from", :not_negative),
    spread: line.float("spread", :not_negative, 20.0),
    peakedness: line.float("peakedness", :positive, 3.3),
  }

  if system.from > 360.0 {
    fail line.invalid("from must be a compass direction, from 0 to 360")
  }

  if system.peakedness < 1.0 { fail line.invalid("peakedness must be 1 or more") }
  if system.height > breaking_steepness * tau / sea.wave_number(tau / system.period) {
    fail line.invalid("waves of this period would break before they were this high")
  }

  system
}

fn read_speeds(chart: Line) -> List<F64> {
  speeds = chart.floats("speeds", :not_negative)
  for i in 1..speeds.size {
    if speeds[i] <= speeds[i - 1] { fail chart.invalid("speeds must rise") }
  }

  speeds
}

fn read_course_step(chart: Line) -> CourseStep {
  step = chart.whole("course_step", 1, 360, 15)
  if 360 % step != 0 { fail chart.invalid("course_step must divide 360") }
  step
}

// It can't be 0. Weakening only builds on a roll that's there, so a perfectly upright ship in head
// seas would pass for calm.
fn read_start_tilt(trials: Line, curve: Curve) -> F64 {
  tilt = trials.float("start_tilt", :positive, 1.0)
  if tilt >= curve.end() {
    fail trials.invalid("start_tilt must be before the righting curve's end")
  }

  tilt
}
