// The training chart's tables, which have a row for each course and a column for each speed.
import unicode
import ./combined { Ring }
import ./outcome { Peaks }
import ./selection { Selection }
import ./study { Study }
import ./tally { Grade, Tally }
import ./turn
import ./variants { Field, Variants }

pub fn summary(variants: Variants, rings: [Ring], shown: Selection) -> Text {
  study = variants.best_guess
  ship = study.ship
  roll_period = values_of(variants, :roll_period, 0, ship.roll_period)
  var text =
    "GM is {ship.curve.metacentric_height().to_fixed(2)} m, and she rolls in {roll_period} s. "
  text.add("Her righting curve ends at {ship.curve.end().to_fixed(1)} degrees.\n")
  for i, system in study.sea.systems {
    height = values_of(variants, :height, i, system.height)
    period = values_of(variants, :period, i, system.period)
    from = values_of(variants, :from, i, system.from)
    text.add("Waves of {height} m and {period} s come from {from} degrees.\n")
  }

  tallies = rings.flat_map(ring => ring.tallies)
  calm = tallies.count(tally => tally.grade() == :calm)
  failures = tallies.sum(tally => tally.failures)
  trials = tallies.sum(tally => tally.trials)
  text.add(
    "Each speed and course had {study.trials.with_noun("trial", "trials")} of {study.minutes} min"
  )
  if variants.has_lists() {
    text.add(" in each of {variants.count().with_commas()} variants")
  }

  text.add(".\n")
  text.add("Calm: {calm.with_commas()} of {tallies.size.with_commas()} speeds and courses. ")
  text.add("Failed: {failures.with_commas()} of {trials.with_commas()} trials.\n")
  text + warnings(variants, shown)
}

// A crew that's briefed sees only the chart, so it has to say what it leaves out.
fn warnings(variants: Variants, shown: Selection) -> Text {
  var text =
    "Only these speeds and courses were tried, so a turn with no ! may still cross failures.\n"
  text.add("Calm means calm in these trials, and more trials may find worse.\n")
  if variants.has_lists() { text.add("Values between those listed were not tried.\n") }
  if shown.is_by_name {
    (count, total) = (shown.positions.size, variants.best_guess.ship.cargo.size)
    rest = if count < total { " The rest still counts toward calm." } else { "" }
    text.add("Cargo shown: {count.with_commas()} of {total.with_commas()}.{rest}\n")
  }

  text
}

// The field's list, or its only value. `nth` says which of its keyword's lines it's on.
fn values_of(variants: Variants, field: Field, nth: Size, only: F64) -> Text {
  listed =
    variants.lists.first_where(each => each.field == field and each.nth == nth) else return "{only}"
  variants.values(listed).map(value => "{value}").join(" or ")
}

// A table of tilts, and one of forces for each cargo that's shown.
pub fn peaks(study: Study, rings: [Ring], shown: Selection) -> Text {
  var text = "Peak tilt in degrees (limit {study.limits.tilt})\n"
  text.add("  # reaches the limit   X3: 3 trials passed the end of the righting curve\n")
  text.add(grid(study, rings, ring => peak_column(ring, study.limits.tilt, worst => worst.tilt)))
  for i in shown.positions {
    limit = study.limits.forces[i]
    text.add("\nPeak sideways force on {study.ship.cargo[i].name} in kN (limit {limit})\n")
    text.add(grid(study, rings, ring => peak_column(ring, limit, worst => worst.forces[i])))
  }

  text
}

fn peak_column(ring: Ring, limit: F64, pick: fn(Peaks) -> F64) -> List<Text> {
  ring.tallies.map(tally => peak_entry(tally, limit, pick))
}

fn peak_entry(tally: Tally, limit: F64, pick: fn(Peaks) -> F64) -> Text {
  claim if tally.failures > 0 { result == "X{tally.failures} " }
  claim if tally.failures == 0 {
    tally.peaks is some(worst) and result.ends_with("#") == not (pick(worst) < limit)
  }

  worst = tally.peaks else return "X{tally.failures} "
  peak = pick(worst)
  "{peak.to_fixed(1)}{if peak < limit { " " } else { "#" }}"
}

pub fn turns(study: Study, rings: [Ring]) -> Text {
  key = """
    Smallest turn to a calm course at the same speed
      S30: 30 degrees to starboard   P30: to port   . calm already
      ~ no course is calm, and the turn only gets clear of the failures
      ! she swings through courses where trials failed
      none: no course is calmer at this speed
    """

  key + "\n" + grid(study, rings, ring => turn_column(ring, study.course_step))
}

fn turn_column(ring: Ring, course_step: Int) -> List<Text> {
  grades = ring.grades()
  List.filled_by(grades.size, from => turn_entry(grades, from, course_step))
}

fn turn_entry(grades: [Grade], from: Size, course_step: Int) -> Text {
  require from < grades.size

  claim (result == ". ") == (grades[from] == :calm)

  // Neither mark ever hides the other.
  claim if turn.best_turn(grades, from) is some(best) {
    result.ends_with("!") == best.passes_failures(grades, from)
      and (result.ends_with("~!") or result.ends_with("~ ")) == (grades[best.to] != :calm)
  }

  best = turn.best_turn(grades, from) else return if grades[from] == :calm { ". " } else { "none " }
  side = if best.intervals > 0 { "S" } else { "P" }

  // Either all of a speed's turns end calm or none does, so the digits still line up.
  not_calm = if grades[best.to] != :calm { "~" } else { "" }
  warning = if best.crosses_failures(grades, from) { "!" } else { " " }
  "{side}{best.intervals.abs() * course_step}{not_calm}{warning}"
}

pub fn variants_not_calm(variants: Variants, rings: [Ring]) -> Text {
  var text = "Variants that aren't calm, of {variants.count().with_commas()}\n"
  text.add("  . all are calm   ? the best guess is calm, but others aren't\n")
  text + grid(variants.best_guess, rings, variants_column)
}

fn variants_column(ring: Ring) -> List<Text> {
  List.filled_by(ring.tallies.size, course => variants_entry(ring, course))
}

fn variants_entry(ring: Ring, course: Size) -> Text {
  claim (result == ". ") == (ring.tallies[course].grade() == :calm)
  claim result.ends_with("?")
    == (ring.alone[course][0].grade() == :calm and ring.tallies[course].grade() != :calm)

  count = ring.variants_not_calm(course)
  if count == 0 { return ". " }
  "{count}{if ring.best_guess(course) == :calm { "?" } else { " " }}"
}

pub fn calm_if_known(variants: Variants, rings: [Ring]) -> Text {
  var text = "Calm speeds and courses, if one value were known\n"
  for list, listed in variants.lists {
    var counts = List<Text>()
    for i, value in variants.values(listed) {
      numbers = variants.with_value(list, i)
      counts.push("{rings.sum(ring => ring.courses_calm_in(numbers)).with_commas()} if {value}")
    }

    text.add("  {listed.title()}: {counts.join(", ")}\n")
  }

  text
}

// Each entry of a column ends with a mark or a space, so that the digits line up.
fn grid(study: Study, rings: [Ring], column: fn(Ring) -> List<Text>) -> Text {
  var rows: List<List<Text>> = [["course"]]
  for i in 0..study.course_count() { rows.push([study.course(i).zero_pad(3)]) }
  for ring in rings {
    rows[0].push("{ring.knots} kn ")
    for i, entry in column(ring) { rows[i + 1].push(entry) }
  }

  table = unicode.format_table(rows, List.filled(rings.size + 1, unicode.Align.right))
  table.lines().map(line => "{line.trim_end()}\n").join("")
}
