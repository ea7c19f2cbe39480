// Surveys each variant as a study alone, and puts all their trials into one chart.
import ./survey
import ./outcome { Outcome, is_worst_of }
import ./tally { Grade, Tally }
import ./variants { Variants }

// One speed's results, which are a ring of the rose and a column of each table. Tally number `i` is
// for the course `i * course_step`.
pub type Ring {
  pub readonly knots: F64,
  pub readonly tallies: List<Tally>,  // of all the variants' trials together
  pub readonly by_variant: List<List<Grade>>,  // each one's own grades, with the best guess first
  pub readonly alone: ProofOnly<List<List<Tally>>>,  // for each course, each variant's own tally
}
  claim @by_variant.size > 0 and @alone.size == @tallies.size
  claim every grades in @by_variant { grades.size == @tallies.size }
  claim every course, parts in @alone {
    parts.size == @by_variant.size
      and is_total_of(@tallies[course], parts)
      and every number, part in parts { @by_variant[number][course] == part.grade() }
  }

// Its counts are the sums of the parts' own, and its peaks are the worst of theirs.
spec fn is_total_of(total: Tally, parts: [Tally]) -> Bool {
  opaque

  total.trials == parts.sum(part => part.trials)
    and total.failures == parts.sum(part => part.failures)
    and total.over_limits == parts.sum(part => part.over_limits)
    and (total.grade() == :calm) == (every part in parts { part.grade() == :calm })
    and if total.peaks is some(worst) {
      is_worst_of(worst, parts.map(part => worst_outcome(part))) and every part in parts {
        part.peaks is some(own) and own.forces.size == worst.forces.size
      }
    } else {
      true
    }
}

spec fn worst_outcome(tally: Tally) -> Outcome {
  if tally.peaks is some(peaks) { :finished(peaks) } else { :failed }
}

pub fn Ring.new(knots: F64, best_guess: [Tally]) -> Ring {
  claim identical(result.knots, knots) and result.by_variant.size == 1
  claim result.has_variant(0, best_guess)

  Ring {
    knots,
    tallies: best_guess,
    by_variant: [best_guess.map(tally => tally.grade())],
    alone: proof_only(best_guess.map(tally => [tally])),
  }
}

pub fn Ring.add_variant(edit self, tallies: [Tally]) {
  require tallies.size == @tallies.size

  claim @has_added(tallies, old self)

  // Another variant never makes a course calmer.
  claim every course, tally in @tallies {
    not tally.grade().is_calmer_than((old @tallies)[course].grade())
  }

  for course, tally in tallies { @tallies[course].add(tally) }
  @alone = proof_only(range_list(0, tallies.size).map(course => @alone[course] + [tallies[course]]))
  @by_variant.push(tallies.map(tally => tally.grade()))
}

// It has one more variant, which brought these tallies.
spec fn Ring.has_added(self, tallies: [Tally], before: Ring) -> Bool {
  identical(@knots, before.knots)
    and @by_variant.size == before.by_variant.size + 1
    and @tallies.size == tallies.size
    and before.tallies.size == tallies.size
    and every course, tally in tallies { identical(@alone[course], before.alone[course] + [tally]) }
}

// These are the tallies that the variant with this number brought.
spec fn Ring.has_variant(self, number: Int, tallies: [Tally]) -> Bool {
  0 <= number < @by_variant.size
    and tallies.size == @tallies.size
    and every course, tally in tallies { identical(@alone[course][number], tally) }
}

pub fn Ring.grades(self) -> List<Grade> { @tallies.map(tally => tally.grade()) }

pub fn Ring.best_guess(self, course: Size) -> Grade {
  claim result == @alone[course][0].grade()

  @by_variant[0][course]
}

pub fn Ring.variants_not_calm(self, course: Size) -> Int {
  claim result == @alone[course].count(own => own.grade() != :calm)
  claim (result == 0) == (@tallies[course].grade() == :calm)

  @by_variant.count(grades => grades[course] != :calm)
}

// How many courses are calm in every one of the variants that have these numbers.
pub fn Ring.courses_calm_in(self, numbers: [Size]) -> Int {
  var count = 0
  for course in 0..@tallies.size {
    if numbers.all(number => @by_variant[number][course] == :calm) { count += 1 }
  }

  count
}

// Returns a ring for each of the study's speeds.
pub fn survey_variants(variants: Variants) -> List<Ring> {
  // Each ring is made of just what each variant's own survey gives.
  claim if succeeds {
    result.size == variants.best_guess.speeds.size and every i, ring in result {
      identical(ring.knots, variants.best_guess.speeds[i])
        and ring.by_variant.size == variants.count()
    }
  }

  claim if succeeds {
    every number in 0..variants.count() { have_surveyed(result, variants, number) }
  }

  // Nobody is told that a speed and course is calm when any variant, run alone, says that it isn't.
  claim if succeeds {
    every number in 0..variants.count() {
      survey.run_trials(variants.study(number)) returns own and every i, ring in result {
        every course, tally in ring.tallies {
          if tally.grade() == :calm { own[i].tallies[course].grade() == :calm }
        }
      }
    }
  }

  // A variant whose trials are too long is refused before any work. The best guess is planned by
  // its own survey, which comes first.
  for number in 1..variants.count() { _ = survey.plan_sweeps(variants.study(number)) }

  var rings =
    survey.run_trials(variants.study(0)).map(sweep => Ring.new(sweep.knots, sweep.tallies))
  for number in 1..variants.count() {
    invariant every ring in rings { ring.by_variant.size == number }
    invariant every done in 0..number { have_surveyed(rings, variants, done) }

    add_survey(edit rings, survey.run_trials(variants.study(number)))
  }

  rings
}

fn add_survey(edit rings: List<Ring>, own: [survey.Sweep]) {
  require own.size == rings.size

  claim rings.size == own.size
    and every i, ring in rings { ring.has_added(own[i].tallies, (old rings)[i]) }

  for i, sweep in own { rings[i].add_variant(sweep.tallies) }
}

spec fn have_surveyed(rings: [Ring], variants: Variants, number: Size) -> Bool {
  variants.study(number) returns _
    and survey.run_trials(variants.study(number)) returns own
    and own.size == rings.size
    and every i, ring in rings { ring.has_variant(number, own[i].tallies) }
}
