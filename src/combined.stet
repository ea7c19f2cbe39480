// Surveys each variant as a study alone, and puts all their trials into one chart.
import ./chart
import ./tally { Grade, Tally }
import ./variants { Variants }

// One speed's results. Tally number `i` is for the course `i * course_step`.
pub type Ring {
  pub readonly knots: F64,
  pub readonly tallies: List<Tally>,           // of all the variants' trials together
  pub readonly by_variant: List<List<Grade>>,  // each one's own grades, with the best guess first
}

pub fn Ring.new(knots: F64, best_guess: [Tally]) -> Ring {
  Ring { knots, tallies: best_guess, by_variant: [best_guess.map(tally => tally.grade())] }
}

pub fn Ring.add_variant(edit self, tallies: [Tally]) {
  require tallies.size == @tallies.size

  for course, tally in tallies { @tallies[course].add(tally) }
  @by_variant.push(tallies.map(tally => tally.grade()))
}

pub fn Ring.grades(self) -> List<Grade> { @tallies.map(tally => tally.grade()) }

pub fn Ring.best_guess(self, course: Size) -> Grade { @by_variant[0][course] }

pub fn Ring.variants_not_calm(self, course: Size) -> Int {
  @by_variant.count(grades => grades[course] != :calm)
}

// How many courses are calm in every one of the variants that have these numbers.
pub fn Ring.courses_calm_in(self, numbers: [Size]) -> Int {
  var count = 0
  for course in 0..@tallies.size {
    if numbers.all(number => @by_variant[number][course] == :calm) { count += 1 }
  }

  count
}

// Returns a ring for each of the study's speeds.
pub fn survey(variants: Variants) -> List<Ring> {
  // A variant whose trials are too long is refused before any work. The best guess is planned by
  // its own survey, which comes first.
  for number in 1..variants.count() { _ = chart.plan_rings(variants.study(number)) }

  var rings = chart.survey(variants.best_guess).map(ring => Ring.new(ring.knots, ring.tallies))
  for number in 1..variants.count() {
    for i, ring in chart.survey(variants.study(number)) { rings[i].add_variant(ring.tallies) }
  }

  rings
}
