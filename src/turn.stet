// The smallest change of course into a calmer region.
import ./tally { Grade }

// Courses are numbered clockwise, at equal intervals all round the compass.
pub data Turn {
  to: Size,
  intervals: Int,  // positive to starboard
}

// The number of intervals between two courses, the short way round.
pub spec fn apart(a: Int, b: Int, count: Int) -> Int { min((a - b).abs(), count - (a - b).abs()) }

// The turn is to the nearest course that has the calmest of the grades.
pub spec fn is_best_turn(grades: [Grade], from: Int, turn: Turn) -> Bool {
  turn.to < grades.size
    and grades[turn.to].is_calmer_than(grades[from])
    and (from + turn.intervals - turn.to == 0
      or (from + turn.intervals - turn.to).abs() == grades.size)
    and turn.intervals.abs() == apart(from, turn.to, grades.size)
    and every other, grade in grades {
      grades[turn.to].is_calmer_than(grade)
        or (grade == grades[turn.to] and apart(from, other, grades.size) >= turn.intervals.abs())
    }
}

// Whether a turn passes over a course, which isn't the one that it starts or ends on.
pub spec fn Turn.passes(self, from: Int, course: Int, count: Int) -> Bool {
  (first, last) = (min(from, from + @intervals), max(from, from + @intervals))
  first < course < last or first < course + count < last or first < course - count < last
}

// She would swing through a course where trials failed.
pub spec fn Turn.passes_failures(self, grades: [Grade], from: Int) -> Bool {
  any course, grade in grades { grade == :failing and @passes(from, course, grades.size) }
}

// A tie goes to starboard, unless that swings her through failures and port doesn't.
pub fn best_turn(grades: [Grade], from: Size) -> Turn? {
  require from < grades.size

  claim (result is none) == every grade in grades { not grade.is_calmer_than(grades[from]) }
  claim if result is some(turn) { is_best_turn(grades, from, turn) }

  // Nobody is sent to a course where trials failed, or left on a bad one when a calm one exists.
  claim if result is some(turn) { grades[turn.to] != :failing }
  claim if grades[from] != :calm and grades.has(:calm) {
    result is some(turn) and grades[turn.to] == :calm
  }

  // Nobody is sent through failures when as good a turn would miss them.
  claim if result is some(turn) and turn.passes_failures(grades, from) {
    every other: Turn {
      if is_best_turn(grades, from, other) { other.passes_failures(grades, from) }
    }
  }

  var best = Turn { to: from, intervals: 0 }
  for to, grade in grades {
    // It only turns to port if the same turn to starboard is worse.
    invariant every other in 0..to {
      if best.intervals < 0 and grades[other] == grades[best.to] {
        short_way(from, other, grades.size) != -best.intervals
      }
    }

    intervals = short_way(from, to, grades.size)
    is_nearer =
      intervals.abs() < best.intervals.abs() or (intervals > 0 and intervals == -best.intervals)
    if grade.is_calmer_than(grades[best.to]) or (grade == grades[best.to] and is_nearer) {
      best = Turn { to, intervals }
    }
  }

  if best.to == from { return none }
  if best.intervals > 0 and best.crosses_failures(grades, from) {
    to = if from >= best.intervals {
      from - best.intervals
    } else {
      from - best.intervals + grades.size
    }

    to_port = Turn { to, intervals: -best.intervals }
    if grades[to] == grades[best.to] and not to_port.crosses_failures(grades, from) {
      return to_port
    }
  }

  best
}

// A half turn counts as one to starboard.
fn short_way(from: Size, to: Size, count: Size) -> Int {
  clockwise = if to >= from { to - from } else { to - from + count }
  if 2 * clockwise <= count { clockwise } else { clockwise - count }
}

// The course that she starts on doesn't count, but the rest of its patch of failures does.
pub fn Turn.crosses_failures(self, grades: [Grade], from: Size) -> Bool {
  require from < grades.size, -grades.size <= @intervals <= grades.size

  claim result == @passes_failures(grades, from)

  for passed in 1..@intervals.abs() {
    invariant every course, grade in grades {
      if Turn { to: 0, intervals: passed * @intervals.sign() }.passes(from, course, grades.size) {
        grade != :failing
      }
    }

    course = (from + passed * @intervals.sign()).floor_mod(grades.size)
    if grades[course] == :failing { return true }
  }

  false
}
