// The chart as a compass rose of characters, with courses around it and speeds rising outward.
import math { tau }
import ./combined { Ring }
import ./tally { Grade }

// In rows. A character is about half as wide as it's tall, so there are twice as many columns.
const radius = 15
const hub_radius = 2.5
const rim_radius = F64(radius) + 0.5
const height = 2 * radius + 1
const width = 2 * height + 1
const least_margin = 9

table mark(grade: Grade) -> Str {
  :calm    => "."
  :rough   => "#"
  :failing => "X"
}

// Black on green, black on yellow and white on red.
table colour(grade: Grade) -> Str {
  :calm    => "\u{1b}[30;42m"
  :rough   => "\u{1b}[30;43m"
  :failing => "\u{1b}[97;41m"
}

pub fn draw(rings: [Ring], in_colour: Bool) -> Text {
  require rings.size > 0

  var labels = List<Text>.filled(height, "")
  for i, ring in rings {
    labels[place(ring_distance(i, rings.size), 0.0).0] = "{ring.knots} kn"
  }

  labels[radius] = "270"
  var margin = least_margin
  for label in labels { margin = max(margin, label.size + 1) }

  key = [(Grade.calm, "calm"), (:rough, "over a limit"), (:failing, "trials failed")]
  var text = "Courses run around the rose, and speed rises outward\n"
  for (grade, meaning) in key { text.add("  {paint([grade], in_colour)} {meaning} ") }
  text = "{text.trim_end()}\n{" ".repeat(margin + width / 2 - 1)}000\n"
  for row, grades in plot(rings.map(ring => ring.grades())) {
    right = if row == radius { " 090" } else { "" }
    line = "{labels[row].pad_start(margin - 1)} {paint(grades, in_colour)}{right}"
    text.add("{line.trim_end()}\n")
  }

  text + "{" ".repeat(margin + width / 2 - 1)}180\n"
}

// Returns the grade of each character, row by row. `rings` has each speed's grades.
fn plot(rings: [List<Grade>]) -> List<List<Grade?>> {
  var rows =
    List.filled_by(height, row => List.filled_by(width, column => grade_at(rings, row, column)))

  // Where several speeds or courses share a character, the worst of them has to show.
  for i, grades in rings {
    for course, grade in grades {
      (row, column) = place(ring_distance(i, rings.size), tau * F64(course) / F64(grades.size))
      if rows[row][column] is some(shown) and not shown.is_calmer_than(grade) { continue }
      rows[row][column] = grade
    }
  }

  rows
}

// The grade of the speed and course that's under the middle of a character.
fn grade_at(rings: [List<Grade>], row: Int, column: Int) -> Grade? {
  (east, north) = (F64(column - width / 2) / 2.0, F64(radius - row))
  outward = (east.hypot(north) - hub_radius) / (rim_radius - hub_radius)
  grades = try rings.get(nearest(outward * F64(rings.size) - 0.5))
  grades[nearest(east.atan2(north) / tau * F64(grades.size)).floor_mod(grades.size)]
}

// How far the middle of a ring is from the centre, in rows.
fn ring_distance(ring: Int, count: Int) -> F64 {
  hub_radius + (rim_radius - hub_radius) * (F64(ring) + 0.5) / F64(count)
}

// The row and the column at a distance from the centre, on a course in radians.
fn place(distance: F64, course: F64) -> (Int, Int) {
  (radius - nearest(distance * course.cos()), width / 2 + nearest(2.0 * distance * course.sin()))
}

fn nearest(x: F64) -> Int { (x + 0.5).floor().to_int() else panic("the rose is small") }

fn paint(grades: [Grade?], in_colour: Bool) -> Text {
  var text = ""
  for run in grades.chunks_by(grade => grade) {
    if run[0] is some(grade) {
      marks = mark(grade).repeat(run.size)
      text.add(if in_colour { "{colour(grade)}{marks}\u{1b}[0m" } else { marks })
    } else {
      text.add(" ".repeat(run.size))
    }
  }

  text
}
